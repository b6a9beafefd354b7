// The saved format. Each number is an unsigned LEB128 varint.
//
//   5 bytes    "PEAL", and the format's version, 1
//   3 numbers  how many strokes, rules and top-level symbols there are
//   each rule  its left symbol, its right symbol and its length
//   the top    each top-level symbol
//   4 bytes    the CRC-32 of all the above, lowest byte first
//
// Symbols 0 to 255 are bells, and the rules are numbered from 256. A rule may only use earlier
// ones, which rules out circles without a search.

part of peal

import crc
import leb128
import ./varints { encodings, group_size }

const header: [u8] = "PEAL\x01"

// A case that holds a number has the offset of the rule or number that's at fault.
pub type Damaged =
  | not_a_grammar
  | truncated
  | number_too_large(Int)
  | unknown_symbol(Int)
  | circular_rule(Int)
  | wrong_length(Int)
  | wrong_total
  | wrong_checksum
  | trailing_bytes(Int)

Damaged is Shown {
  fn text(self) -> Text {
    match self {
      :not_a_grammar => "this isn't a saved grammar, or it's from another version"
      :truncated => "the grammar is cut short"
      :number_too_large(at) => "the number at byte {at} is too large"
      :unknown_symbol(at) => "the symbol at byte {at} is neither a bell nor a rule"
      :circular_rule(at) => "the rule at byte {at} uses itself or a later rule"
      :wrong_length(at) => "the length of the rule at byte {at} isn't the sum of its halves"
      :wrong_total => "the top level's lengths don't add up to the number of strokes"
      :wrong_checksum => "the checksum doesn't match"
      :trailing_bytes(at) => "there's more data after the grammar, at byte {at}"
    }
  }
}

// The numbers that a grammar is saved as.
pub spec fn Grammar.numbers(self) -> [Int] {
  [@size, @symbols.words.size - first_rule, @top.items().size]
    + @rule_numbers()
    + @top.items().map(symbol => Int(symbol))
}

spec fn Grammar.rule_numbers(self) -> [Int] {
  range_list(0, 3 * (@symbols.words.size - first_rule))
    .map(at => @rule_number(first_rule + at / 3, at % 3))
}

spec fn Grammar.rule_number(self, rule: Int, field: Int) -> Int {
  match field {
    0 => left_of(@symbols.halves.items(), rule)
    1 => right_of(@symbols.halves.items(), rule)
    else => if 0 <= rule < @symbols.words.size { length(@symbols.words[rule]) } else { 0 }
  }
}

pub fn Grammar.save(self) -> List<u8> {
  claim result.size >= 4 and result[..result.size - 4] == header + encodings(@numbers())
  claim result.le32(result.size - 4) == crc.crc32_of(0, result[..result.size - 4])

  var bytes = header.list()
  bytes.reserve(6 * @rule_count() + 3 * @top.size())
  varints.put_group(edit bytes, [u64(@size), u64(@rule_count()), u64(@top.size())])
  prove bytes == header + encodings([@size, @symbols.words.size - first_rule, @top.items().size])
  @put_rules(edit bytes)
  @put_top(edit bytes)
  prove bytes == header + encodings(@numbers())
  bytes.put_le32(crc.crc32(0, bytes))
  bytes
}

fn Grammar.put_rules(self, edit bytes: List<u8>) {
  spec all = @rule_numbers()

  claim bytes == old bytes + encodings(all)

  var group = [u64(0); group_size], done = 0
  while done < @rule_count() {
    invariant 0 <= 3 * done <= all.size and bytes == old bytes + encodings(all[..3 * done])

    count = min(group_size / 3, @rule_count() - done)
    for index in 0..count {
      invariant every at in 0..3 * index { group[at] == all[3 * done + at] }

      rule = Symbol(first_rule + done + index)
      (left, right) = @symbols.halves_of(rule)
      group[3 * index] = left
      group[3 * index + 1] = right
      group[3 * index + 2] = u64(length(@symbols.words[rule]))
    }

    prove all[..3 * (done + count)]
      == all[..3 * done] + group[..3 * count].map(number => Int(number))
    varints.put_group(edit bytes, group[..3 * count])
    done += count
  }
}

fn Grammar.put_top(self, edit bytes: List<u8>) {
  spec all = @top.items().map(symbol => Int(symbol))

  claim bytes == old bytes + encodings(all)

  var group = [u64(0); group_size], done: Size = 0
  while done < @top.size() {
    invariant done <= all.size and bytes == old bytes + encodings(all[..done])

    count = min(group_size, @top.size() - done)
    @top.copy_to(done, edit group[..count])
    prove all[..done + count] == all[..done] + group[..count].map(number => Int(number))
    varints.put_group(edit bytes, group[..count])
    done += count
  }
}

// Reads what `save` wrote. Nothing is expanded, and nothing is allocated on a count's word, so it
// takes time and memory in proportion to the bytes.
pub fn load(bytes: [u8]) -> Grammar fails Damaged {
  claim never panics
  claim terminates

  load_small(bytes) else load_any(bytes)
}

// Decodes all the numbers at once. Returns none if anything is wrong, or a number is too large for
// that, which takes a peal of 2^28 strokes.
fn load_small(bytes: [u8]) -> Grammar? {
  end = bytes.size - 4
  if end <= header.size or not bytes.starts_with(header) { return none }
  if bytes.load_le32(end) != crc.crc32(0, bytes[..end]) { return none }
  numbers = try varints.read_small(bytes, header.size, end)
  [size, rule_count, top_size, ..] = numbers else return none
  top_start = 3 + 3 * Int(rule_count)
  if rule_count > max_symbols - first_rule or numbers.size != top_start + top_size { return none }

  var rules = Rules.new()
  rules.reserve(rule_count)
  for rule in 0..Int(rule_count) {
    at = 3 + 3 * rule
    (left, right) = (numbers[at], numbers[at + 1])
    if max(left, right) >= rules.entries.size { return none }
    if rules.length(left).checked_add(rules.length(right)) != numbers[at + 2] { return none }
    _ = rules.add(left, right)
  }

  top = numbers[top_start..]
  if top.max() is some(highest) and highest >= rules.entries.size { return none }
  Grammar.assemble(rules, top, size)
}

// Reads one number at a time, and says what's wrong with a file.
fn load_any(bytes: [u8]) -> Grammar fails Damaged {
  if header.starts_with(bytes) { fail :truncated }
  if not bytes.starts_with(header) { fail :not_a_grammar }

  var at = header.size
  size = read_number(bytes, edit at)
  rule_count = read_number(bytes, edit at, limit: max_symbols - first_rule)
  top_size = read_number(bytes, edit at)
  symbol_count = first_rule + rule_count

  var rules = Rules.new()
  while rules.entries.size < symbol_count {
    start = at
    left = read_symbol(bytes, edit at, symbol_count)
    right = read_symbol(bytes, edit at, symbol_count)
    stated = read_number(bytes, edit at)
    if max(left, right) >= rules.entries.size { fail :circular_rule(start) }
    if rules.length(left).checked_add(rules.length(right)) != stated { fail :wrong_length(start) }
    _ = rules.add(left, right)
  }

  var top = List<Symbol>()
  for _ in 0..top_size { top.push(read_symbol(bytes, edit at, symbol_count)) }
  grammar = Grammar.assemble(rules, top, size) else fail :wrong_total

  // Lengths can't show that one bell has become another. This comes last so that the faults above
  // are reported by name.
  checksum = bytes.le32(at) else fail :truncated
  if checksum != crc.crc32(0, bytes[..at]) { fail :wrong_checksum }
  if at + 4 < bytes.size { fail :trailing_bytes(at + 4) }
  grammar
}

fn read_symbol(bytes: [u8], edit at: Int, symbol_count: Int) -> Symbol fails Damaged {
  start = at
  symbol = read_number(bytes, edit at)
  if symbol >= symbol_count { fail :unknown_symbol(start) }
  Symbol(symbol)
}

fn read_number(bytes: [u8], edit at: Int, limit: Int = Int.max_value()) -> Int fails Damaged {
  start = at
  number = leb128.read(bytes, edit at) else {
    fail if bytes.size - start < leb128.max_size { :truncated } else { :number_too_large(start) }
  }

  if number > limit { fail :number_too_large(start) }
  Int(number)
}
