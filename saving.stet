// The saved format. Each number is an unsigned LEB128 varint.
//
//   5 bytes    "PEAL", and the format's version, which is 1 for bare strokes and "T" for a touch
//   3 numbers  how many strokes, rules and top-level symbols there are
//   each rule  its left symbol, its right symbol and its length
//   the top    each top-level symbol
//   a touch    how many numbers follow; its bells, rows, changes in a lead and leads; and for each
//              call, 0 for a bob or 1 for a single, and the row before its first change
//   4 bytes    the CRC-32 of all the above, lowest byte first
//
// Symbols 0 to 255 are bells, and the rules are numbered from 256. A rule may only use earlier
// ones, which rules out circles without a search.

part of peal

import crc
import leb128
import ./format {
  header, is_saved, is_sound, is_sound_call, is_sound_outline, is_sound_rule, is_sound_touch,
  is_top_within, is_touch, is_whole, is_within, nth, numbers_of, rule_at, stated_length, top_end,
  touch_header,
}
import ./varints { encodings, group_size, is_start, numbers_in }

// A case that holds a number has the offset of the rule or number that's at fault.
pub type Damaged =
  | not_a_grammar
  | truncated
  | number_too_large(Int)
  | unknown_symbol(Int)
  | circular_rule(Int)
  | wrong_length(Int)
  | wrong_total
  | wrong_checksum
  | trailing_bytes(Int)
  | wrong_outline
  | no_such_bell

Damaged is Shown {
  fn text(self) -> Text {
    match self {
      :not_a_grammar => "this isn't a saved grammar, or it's from another version"
      :truncated => "the grammar is cut short"
      :number_too_large(at) => "the number at byte {at} is too large"
      :unknown_symbol(at) => "the symbol at byte {at} is neither a bell nor a rule"
      :circular_rule(at) => "the rule at byte {at} uses itself or a later rule"
      :wrong_length(at) => "the length of the rule at byte {at} isn't the sum of its halves"
      :wrong_total => "the top level's lengths don't add up to the number of strokes"
      :wrong_checksum => "the checksum doesn't match"
      :trailing_bytes(at) => "there's more data after the grammar, at byte {at}"
      :wrong_outline => "the rows, leads and calls don't fit the number of strokes"
      :no_such_bell => "the touch rings a bell that it doesn't have"
    }
  }
}

// The numbers that a grammar is saved as.
pub spec fn Grammar.numbers(self) -> [Int] { @stroke_numbers() + @outline_numbers() }

spec fn Grammar.outline_numbers(self) -> [Int] {
  outline = @outline() else return []
  [outline.numbers().size] + outline.numbers()
}

spec fn Grammar.stroke_numbers(self) -> [Int] {
  [@size, @symbols.words.size - first_rule, @top.items().size]
    + @rule_numbers()
    + @top.items().map(symbol => Int(symbol))
}

spec fn Grammar.rule_numbers(self) -> [Int] {
  range_list(0, 3 * (@symbols.words.size - first_rule))
    .map(at => @rule_number(first_rule + at / 3, at % 3))
}

spec fn Grammar.rule_number(self, rule: Int, field: Int) -> Int {
  match field {
    0 => left_of(@symbols.halves.items(), rule)
    1 => right_of(@symbols.halves.items(), rule)
    else => if 0 <= rule < @symbols.words.size { length(@symbols.words[rule]) } else { 0 }
  }
}

fn Grammar.header(self) -> [u8] {
  if @outline() is none { header } else { touch_header }
}

pub fn Grammar.save(self) -> List<u8> {
  claim is_whole(result) and numbers_of(result) == @numbers()
  claim result[..result.size - 4] == @header() + encodings(@numbers())
  claim never panics
  claim terminates

  var bytes = @header().list()
  bytes.reserve(6 * @rule_count() + 3 * @top.size())
  varints.put_group(edit bytes, [u64(@size), u64(@rule_count()), u64(@top.size())])
  prove bytes == @header() + encodings([@size, @symbols.words.size - first_rule, @top.items().size])
  @put_rules(edit bytes)
  @put_top(edit bytes)
  prove bytes == @header() + encodings(@stroke_numbers())
  @put_outline(edit bytes)
  prove bytes == @header() + encodings(@numbers())
  bytes.put_le32(crc.crc32(0, bytes))
  prove bytes[header.size..bytes.size - 4] == encodings(@numbers())
  proof varints.encodings_read_back(bytes, header.size, @numbers())
  bytes
}

fn Grammar.put_rules(self, edit bytes: List<u8>) {
  spec all = @rule_numbers()

  claim bytes == old bytes + encodings(all)

  var group = [u64(0); group_size], done = 0
  while done < @rule_count() {
    invariant 0 <= 3 * done <= all.size and bytes == old bytes + encodings(all[..3 * done])

    count = min(group_size / 3, @rule_count() - done)
    for index in 0..count {
      invariant every at in 0..3 * index { group[at] == all[3 * done + at] }

      rule = Symbol(first_rule + done + index)
      (left, right) = @symbols.halves_of(rule)
      group[3 * index] = left
      group[3 * index + 1] = right
      group[3 * index + 2] = u64(length(@symbols.words[rule]))
    }

    prove all[..3 * (done + count)]
      == all[..3 * done] + group[..3 * count].map(number => Int(number))
    varints.put_group(edit bytes, group[..3 * count])
    done += count
  }
}

fn Grammar.put_top(self, edit bytes: List<u8>) {
  spec all = @top.items().map(symbol => Int(symbol))

  claim bytes == old bytes + encodings(all)

  var group = [u64(0); group_size], done: Size = 0
  while done < @top.size() {
    count = min(group_size, @top.size() - done)
    @top.copy_to(done, edit group[..count])
    prove all[..done + count] == all[..done] + group[..count].map(number => Int(number))
    varints.put_group(edit bytes, group[..count])
    done += count
  }
}

fn Grammar.put_outline(self, edit bytes: List<u8>) {
  claim bytes == old bytes + encodings(@outline_numbers())
  claim every number in @outline_numbers() { 0 <= number <= Int.max_value() }

  numbers = @outline()?.to_numbers() else return
  for number in [numbers.size] + numbers { leb128.put(edit bytes, u64(number)) }
}

// Reads what `save` wrote. Nothing is expanded, and nothing is allocated on a count's word, so it
// takes time and memory in proportion to the bytes.
pub fn load(bytes: [u8]) -> Grammar fails Damaged {
  claim succeeds == is_saved(bytes)
  claim if succeeds { result.numbers() == numbers_of(bytes) }
  claim never panics
  claim terminates

  load_small(bytes) else load_any(bytes)
}

// Decodes all the numbers at once. Returns none for a touch, or if anything is wrong, or a number
// is too large for that, which takes a peal of 2^28 strokes.
fn load_small(bytes: [u8]) -> Grammar? {
  claim if result is some(grammar) { is_saved(bytes) and grammar.numbers() == numbers_of(bytes) }

  end = bytes.size - 4
  if end <= header.size or not bytes.starts_with(header) { return none }
  if bytes.load_le32(end) != crc.crc32(0, bytes[..end]) { return none }
  numbers = try varints.read_small(bytes, header.size, end)
  [size, rule_count, top_size, ..] = numbers else return none
  top_start = 3 + 3 * Int(rule_count)
  if rule_count > max_symbols - first_rule or numbers.size != top_start + top_size { return none }

  var rules = Rules.new()
  rules.reserve(rule_count)
  for rule in 0..Int(rule_count) {
    invariant rules.entries.size == first_rule + rule and states_rules(numbers_of(bytes), rules)

    at = 3 + 3 * rule
    (left, right) = (numbers[at], numbers[at + 1])
    if max(left, right) >= rules.entries.size { return none }
    if rules.length(left).checked_add(rules.length(right)) != numbers[at + 2] { return none }
    _ = rules.add(left, right)
  }

  top = numbers[top_start..]
  if top.max() is some(highest) and highest >= rules.entries.size { return none }
  proof stated_total(numbers_of(bytes), rules, top, size)
  grammar = try Grammar.assemble(rules, top, size)
  proof made_as_stated(grammar, numbers_of(bytes), rules, top)
  grammar
}

// Reads one number at a time, and says what's wrong with a file.
fn load_any(bytes: [u8]) -> Grammar fails Damaged {
  spec is_good = is_saved(bytes)

  claim succeeds == is_good
  claim if succeeds { result.numbers() == numbers_of(bytes) }

  if header.starts_with(bytes) { fail :truncated }
  has_outline = bytes.starts_with(touch_header)
  if not (has_outline or bytes.starts_with(header)) { fail :not_a_grammar }

  proof if is_good { saved_in_order(bytes) }

  var at = header.size
  var grammar = read_strokes(bytes, edit at)
  proof numbers_come_first(bytes, at)
  outline = if has_outline { some(read_outline(bytes, edit at, grammar.size)) } else { none }

  proof numbers_come_first(bytes, at)
  proof if is_good { varints.more_numbers(bytes, header.size, at, bytes.size - 4) }

  prove if is_good { at == bytes.size - 4 }
  check_end(bytes, at)

  // A strange bell is only blamed once it's known not to be damage on the way.
  if take outline is some(stated) {
    proof top_is_within(grammar, stated.bells)
    grammar = touch_of_loaded(grammar, stated) else fail :no_such_bell
  }

  prove grammar.numbers() == numbers_in(bytes, header.size, at)
  proof numbers_are_sound(grammar)
  grammar
}

// Reads the counts, the rules and the top level, which make a grammar of bare strokes.
fn read_strokes(bytes: [u8], edit at: Int) -> Grammar fails Damaged {
  spec all = all_numbers(bytes)
  spec is_good = 3 <= top_end(all) <= all.size and is_sound(all[..top_end(all)])

  proved require at == header.size <= bytes.size, has_read(bytes, at, 0)
  claim if is_good { succeeds }
  claim if succeeds {
    has_read(bytes, at, top_end(all))
      and result.stroke_numbers() == numbers_in(bytes, header.size, at)
      and result.outline() is none
  }

  size = read_number(bytes, edit at)
  rule_count = read_number(bytes, edit at, limit: max_symbols - first_rule)
  top_size = read_number(bytes, edit at)
  symbol_count = first_rule + rule_count
  rules = read_rules(bytes, edit at, symbol_count)
  top = read_top(bytes, edit at, symbol_count, top_size)

  spec numbers = numbers_in(bytes, header.size, at)
  proof numbers_come_first(bytes, at)
  proof stated_total(numbers, rules, top, size)
  grammar = Grammar.assemble(rules, top, size) else fail :wrong_total
  proof made_as_stated(grammar, numbers, rules, top)
  grammar
}

// Checks that the rest of a file is just its checksum. Lengths can't show that one bell has become
// another, and this can. It comes after the numbers are read, so that their faults are named.
fn check_end(bytes: [u8], at: Int) fails Damaged {
  checksum = bytes.le32(at) else fail :truncated
  if checksum != crc.crc32(0, bytes[..at]) { fail :wrong_checksum }
  if at + 4 < bytes.size { fail :trailing_bytes(at + 4) }
}

fn read_rules(bytes: [u8], edit at: Int, symbol_count: Int) -> Rules fails Damaged {
  spec all = all_numbers(bytes)

  proved require has_read(bytes, at, 3), first_rule <= symbol_count <= max_symbols
  claim if every rule in first_rule..symbol_count { is_sound_rule(all, rule) } { succeeds }
  claim if succeeds {
    result.entries.size == symbol_count
      and states_rules(all, result)
      and has_read(bytes, at, rule_at(symbol_count))
  }

  var rules = Rules.new()
  while rules.entries.size < symbol_count {
    invariant rules.entries.size <= symbol_count and states_rules(all, rules)
    invariant has_read(bytes, at, rule_at(rules.entries.size))

    start = at
    left = read_symbol(bytes, edit at, symbol_count)
    right = read_symbol(bytes, edit at, symbol_count)
    stated = read_number(bytes, edit at)
    if max(left, right) >= rules.entries.size { fail :circular_rule(start) }
    if rules.length(left).checked_add(rules.length(right)) != stated { fail :wrong_length(start) }
    _ = rules.add(left, right)
  }

  rules
}

fn read_top(bytes: [u8], edit at: Int, symbol_count: Int, top_size: Int) -> List<Symbol>
    fails Damaged {
  spec all = all_numbers(bytes)
  spec first = rule_at(symbol_count)

  proved require has_read(bytes, at, first), symbol_count <= max_symbols, top_size >= 0
  claim if every index in first..first + top_size { 0 <= nth(all, index) < symbol_count } {
    succeeds
  }

  claim if succeeds {
    result.size == top_size and has_read(bytes, at, first + top_size)
  }

  claim if succeeds {
    every index, symbol in result { symbol == nth(all, first + index) and symbol < symbol_count }
  }

  var top = List<Symbol>()
  for count in 0..top_size {
    invariant top.size == count and has_read(bytes, at, first + count)

    top.push(read_symbol(bytes, edit at, symbol_count))
  }

  top
}

fn read_outline(bytes: [u8], edit at: Int, size: Int) -> Outline fails Damaged {
  spec all = all_numbers(bytes)
  spec first = numbers_in(bytes, header.size, old at).size

  proved require has_read(bytes, at, first)
  claim if has_outline_at(all, first, size) { succeeds }
  claim if succeeds {
    end = first + 1 + result.numbers().size
    result.rows * result.bells == size
      and has_read(bytes, at, end)
      and end <= all.size
      and all[first..end] == [result.numbers().size] + result.numbers()
  }

  proof if has_outline_at(all, first, size) {
    outline_is_readable(all[first + 1..first + 1 + all[first]], size)
  }

  var numbers = List<Int>()
  for count in 0..read_number(bytes, edit at) {
    invariant numbers.size == count and has_read(bytes, at, first + 1 + count)
    invariant first + count < all.size and numbers == all[first + 1..first + 1 + count]

    numbers.push(read_number(bytes, edit at))
  }

  Outline.from_numbers(numbers, size) else fail :wrong_outline
}

fn read_symbol(bytes: [u8], edit at: Int, symbol_count: Int) -> Symbol fails Damaged {
  proved require at >= header.size, is_start(bytes, at)

  start = at
  symbol = read_number(bytes, edit at)
  if symbol >= symbol_count { fail :unknown_symbol(start) }
  Symbol(symbol)
}

fn read_number(bytes: [u8], edit at: Int, limit: Int = Int.max_value()) -> Int fails Damaged {
  spec count = numbers_in(bytes, header.size, old at).size

  proved require has_read(bytes, at, count)
  claim succeeds == (0 <= nth(all_numbers(bytes), count) <= limit)
  claim if succeeds {
    result == nth(all_numbers(bytes), count) and has_read(bytes, at, count + 1)
  }

  proof next_number(bytes, at)
  start = at
  number = leb128.read(bytes, edit at) else {
    fail if bytes.size - start < leb128.max_size { :truncated } else { :number_too_large(start) }
  }

  proof varints.one_more_number(bytes, header.size, start)
  if number > limit { fail :number_too_large(start) }
  Int(number)
}
