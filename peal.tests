import random
import ./ringing
import ./test/support/files { bare_file, with_checksum, without_checksum }
import ./test/support/sample_rules { doublings }

// Makes a grammar from the halves of its rules, whose symbols count up from 256.
pub fn written(halves: [(Symbol, Symbol)], top: [Symbol]) -> Grammar {
  var table = Rules.new()
  for (left, right) in halves { _ = table.add(left, right) }
  Grammar.assemble(table, top, top.sum(symbol => table.length(symbol))) else panic("a wrong total")
}

// Compares every way of reading, from every position, with the original.
pub fn expect_plays(grammar: Grammar, original: [u8]) {
  expect grammar.size == original.size
  for position in 0..=original.size {
    expect grammar.stroke_at(position) == original.get(position)
    expect grammar.play_from(position)?.list() == original[position..].list()
    count = min(5, original.size - position)
    expect grammar.strokes(position, count) == original[position..position + count].list()
  }
}

test "a grammar worked by hand" {
  grammar = written([(1, 2), (256, 3), (4, 257)], [257, 5, 258, 256])
  expect_plays(grammar, [1, 2, 3, 5, 4, 1, 2, 3, 1, 2])
  expect grammar.rule_count() == 3 and grammar.top_size() == 4
}

test "top levels that end at and around the edge of a block" {
  size = each(0, 1, 15, 16, 17, 32, 33)
  var top = List<Symbol>(), original = List<u8>()
  for i in 0..size {
    top.push(if i % 3 == 0 { 256 } else { Symbol(i) })
    if i % 3 == 0 { original.extend([0, 255]) } else { original.push(u8(i)) }
  }

  expect_plays(written([(0, 255)], top), original)
}

test "nothing is read outside the peal" {
  grammar = written([(1, 2)], [256, 3])
  outside = each(-1, 4, Int.min_value(), Int.max_value())
  expect grammar.stroke_at(outside) is none and grammar.play_from(outside) is none
  expect grammar.strokes(outside, 0) is none and grammar.strokes(0, outside) is none
  expect grammar.strokes(2, 2) is none
}

test "a finished player stays finished" {
  grammar = written([(1, 2)], [256])
  var player = try grammar.play_from(1)
  expect player.next() == 2
  expect player.next() is none
  expect player.next() is none
}

test "a seek works in a peal that no memory could hold unpacked" {
  grammar = written(doublings(62), [317, 7])
  expect grammar.size == (1 << 62) + 1
  expect grammar.strokes((1 << 62) - 3, 4) == [2, 1, 2, 7]
  expect grammar.stroke_at(1 << 61) == 1
  expect grammar.play_from((1 << 62) - 3)?.list() == [2, 1, 2, 7]
}

test "rules can nest deeper than the call stack could" {
  depth = 200_000
  chain =
    List.filled_by(depth, i => (if i == 0 { Symbol(9) } else { Symbol(255 + i) }, Symbol(i % 7)))
  grammar = written(chain, [Symbol(255 + depth)])
  expect grammar.strokes(0, depth + 1) == [u8(9)] + List.filled_by(depth, i => u8(i % 7))
}

test "a deep grammar plays from its twin, but counts and saves its own rules" {
  lowest = each(0, 1)
  chain = List.filled_by(300, i => {
    (last, bell) = (Symbol(if i == 0 { 9 } else { 255 + i }), Symbol(lowest + i % 16))
    if i % 5 < 2 { (bell, last) } else { (last, bell) }
  })

  top: List<Symbol> = [555, 3, 400, 257, 555]
  grammar = load(written(chain, top).save())
  expect grammar.twin is not none
  expect grammar.rule_count() == 300 and grammar.top_size() == 5
  expect_passages(grammar, expanded(chain, top), 40)
}

test "a deep grammar can have as many strokes as an Int counts" {
  halves = doublings(62)
    + List.filled_by(62, i => (Symbol(317 + i), if i == 61 { Symbol(7) } else { Symbol(316 - i) }))
  grammar = load(written(halves, [379]).save())
  expect grammar.twin is not none and grammar.size == Int.max_value()
  expect grammar.strokes(Int.max_value() - 4, 4) == [2, 1, 2, 7]
}

test "a built grammar plays the original from every position" (strokes: List<u8>, copies: u8) {
  original = strokes.first_items(40).map(bell => bell % 4).repeat(copies % 5) + strokes
  expect_plays(build(original), original)
}

test "the check in build notices any other strokes, even in a later piece" {
  grammar = written(doublings(15), [270, 3])
  var strokes = [u8(1), 2].repeat(1 << 14) + [3]
  expect grammar.plays(strokes) and not grammar.plays(strokes[..strokes.size - 1])
  strokes[each(0, 1 << 14, 1 << 15)] = 9
  expect not grammar.plays(strokes)
}

test "the shortest peals build" {
  original = [u8(255), 255, 0].first_items(each(0..=3))
  expect_plays(build(original), original)
}

test "saved ringing plays the original from every position" {
  original = ringing.Method.invent(8, 1).ring(64, 1)
  expect_plays(load(build(original).save()), original)
}

// The plain way to play a grammar, which unpacks all of it.
fn expanded(halves: [(Symbol, Symbol)], top: [Symbol]) -> List<u8> {
  var expansions: List<List<u8>> = List.filled_by(first_rule, bell => [u8(bell)])
  for (left, right) in halves { expansions.push(expansions[left] + expansions[right]) }
  top.map(symbol => expansions[symbol]).flatten()
}

// Checks a few strokes from each position, which is quick enough for a long original.
fn expect_passages(grammar: Grammar, original: [u8], count: Size) {
  expect grammar.play_from(0)?.list() == original.list()
  expect grammar.strokes(0, original.size) == original.list()
  for position, bell in original {
    passage = original[position..].first_items(count)
    expect grammar.stroke_at(position) == bell
    expect grammar.strokes(position, passage.size) == passage.list()
  }
}

// Bells from 1 to 16 are spelled in four bits, so a 0 or a 17 has to be noticed wherever it is.
test "any mix of short and long rules plays as it expands" (seed: u32) {
  var rng = random.new(seed), halves = List<(Symbol, Symbol)>()
  var symbols: List<Symbol> = [1, 16, Symbol(1 + rng.below(16))]
  stranger = [Symbol(2), 2, 0, 17, 255][rng.below(5)]
  if rng.chance(0.5) { symbols.push(stranger) }
  for rule in 0..rng.below(12) {
    left = symbols[symbols.size - 1 - rng.below(3)]
    right = symbols[rng.below(symbols.size)]
    halves.push(if rng.chance(0.5) { (left, right) } else { (right, left) })
    symbols.push(Symbol(first_rule + rule))
  }

  symbols.push(stranger)
  top = List.filled_by(rng.below(40), _ => symbols[rng.below(symbols.size)])
  expect_passages(written(halves, top), expanded(halves, top), rng.below(50))
}

test "a batch can be all of the longest spelled symbols, or all of the next length" {
  length = each(7, 8, 14, 15)
  first = each(Symbol(16), 200)
  chain =
    List.filled_by(length - 1, i => (if i == 0 { first } else { Symbol(255 + i) }, Symbol(15 - i)))
  top = List.filled(2 * batch_size + 1, Symbol(254 + length))
  expect_passages(written(chain, top), expanded(chain, top), 20)
}

test "a long symbol among short ones is found, wherever its mark is" {
  top = List.filled(each(0, 1, 63, 64, 127, 128), Symbol(3))
    + [263, 4, 262, 261, 5, 6]
    + List.filled(20, Symbol(7))
  expect_passages(written(doublings(8), top), expanded(doublings(8), top), 3)
}

test "the last symbol of 16 bits and the first of 17 both play" {
  last = each(Symbol(65_535), 65_536)
  halves =
    List.filled_by(Int(last) - first_rule, i => (Symbol(i % 251), Symbol(i % 7))) + [(last - 1, 9)]
  top = [last, last - 1, 256, last]
  expect_plays(load(written(halves, top).save()), expanded(halves, top))
}

fn plain_numbers(strokes: [u8]) -> List<u64> {
  (table, top) = pairing.find_rules(strokes)
  entries = table.entries[first_rule..]
  var numbers: List<u64> = [u64(strokes.size), u64(entries.size), u64(top.size)]
  for rule in entries {
    numbers.extend([u64(rule.left), u64(rule.right), u64(rule.length)])
  }

  numbers + top.map(symbol => u64(symbol))
}

test "a full peal is saved as the plain version would, and takes the quick way back" {
  original = ringing.Method.invent(each(8, 12), 1).ring(5040, 1)
  saved = build(original).save()
  expect saved == bare_file(plain_numbers(original))
  expect load_small(saved)?.strokes(0, original.size) == original
  expect load_any(saved).save() == saved
}

// Each file has a true checksum, so it's the other checks that have to agree.
test "the quick loader takes just the files that the plain one does" (seed: u32) {
  var rng = random.new(seed)
  strokes = List.filled_by(rng.below(80), _ => u8(rng.below(4)))
  var bytes = without_checksum(bare_file(plain_numbers(strokes)))
  for _ in 0..rng.below(3) {
    at = header.size + rng.below(bytes.size - header.size)
    match rng.below(4) {
      0 => bytes[at] = u8(rng.below(5))
      1 => bytes[at] ^= u8(1) << rng.below(8)
      2 => bytes.insert(at, u8(rng.below(256)))
      // This pads a number with a zero digit, which leaves it the same.
      else => if bytes[at] < 0x80 { bytes.replace_range(at, at + 1, [bytes[at] | 0x80, 0]) }
    }
  }

  bytes = with_checksum(bytes)
  plain = load_any(bytes) catch _ {
    expect load_small(bytes) is none
    return
  }

  expect load_small(bytes)?.save() == plain.save()
}

test "lengths of every size are saved" {
  grammar = written(doublings(62), [317, 7])
  expect load(grammar.save()).strokes((1 << 62) - 3, 4) == [2, 1, 2, 7]
}
