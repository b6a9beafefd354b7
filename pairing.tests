import random
import ./plain_pairing
import ./ringing

// A plain version, which recounts the whole sequence for each rule. It leaves ties to the builder.

fn replaced(symbols: [Symbol], left: Symbol, right: Symbol, by: Symbol) -> List<Symbol> {
  var result = List<Symbol>(), at = 0
  while at < symbols.size {
    is_match = symbols[at] == left and symbols.get(at + 1) == right
    result.push(if is_match { by } else { symbols[at] })
    at += if is_match { 2 } else { 1 }
  }

  result
}

// The most occurrences, without overlap, that any one pair has.
fn highest_count(symbols: [Symbol]) -> Int {
  var counts = Map<(Symbol, Symbol), Int>(), last_counted = Map<(Symbol, Symbol), Int>()
  for at in 1..symbols.size {
    pair = (symbols[at - 1], symbols[at])
    if last_counted.get(pair) == at - 1 { continue }
    last_counted[pair] = at
    counts.increment(pair)
  }

  counts.values().max() else 0
}

// The simple builder in plain_pairing.tests fixes how ties are broken. Unlike the plain version,
// it's quick enough for a whole peal.
fn expect_simple_builders_result(strokes: [u8]) {
  (table, top) = find_rules(strokes)
  (plain_table, plain_top) = plain_pairing.find_rules(strokes)
  expect table.entries == plain_table.entries
  expect top == plain_top
}

fn expect_plain_result(strokes: [u8]) {
  expect_simple_builders_result(strokes)
  (table, top) = find_rules(strokes)
  var symbols = strokes.map(bell => Symbol(bell))
  for symbol in first_rule..table.entries.size {
    rule = table.entries[symbol]
    shorter = replaced(symbols, rule.left, rule.right, Symbol(symbol))
    expect 2 <= symbols.size - shorter.size == highest_count(symbols)
    symbols = shorter
  }

  expect top == symbols
  expect highest_count(top) < 2
}

fn depth(table: Rules) -> Int {
  var depths = List.filled(first_rule, 0)
  for rule in table.entries[first_rule..] {
    depths.push(1 + max(depths[rule.left], depths[rule.right]))
  }

  depths.max() else 0
}

test "rules worked by hand" {
  (table, top) = find_rules([1, 2, 3, 1, 2, 3, 1, 2])
  expect table.entries[first_rule..]
    == [rules.Rule { left: 1, right: 2, length: 2 }, rules.Rule { left: 256, right: 3, length: 3 }]
  expect top == [257, 257, 256]
}

test "pairs that overlap count once" {
  expect find_rules([7, 7, 7]).1 == [7, 7, 7]
  expect find_rules([7, 7, 7, 7, 7]).1 == [256, 256, 7]
}

test "any bytes get the plain version's result" (strokes: List<u8>) { expect_plain_result(strokes) }

test "so does every sequence of up to 12 strokes on two bells" {
  for size in 0..=12 {
    for bits in 0..1 << size {
      expect_plain_result(List.filled_by(size, i => u8((bits >> i) & 1)))
    }
  }
}

// Runs that lose their ends, and runs of rules, are where the counts are hardest to keep.
test "so do runs of a few short figures" (seed: u32) {
  var rng = random.new(seed), strokes = List<u8>()
  figures = List.filled_by(4, _ => List.filled_by(1 + rng.below(3), _ => u8(rng.below(3))))
  for _ in 0..rng.below(60) {
    strokes.append(figures[rng.below(4)].repeat(1 + rng.below(7)))
  }

  expect_plain_result(strokes)
}

test "a long passage that's rung twice gives shallow rules" {
  var rng = random.new(1)
  (table, top) = find_rules(rng.bytes(10_000).repeat(2))
  expect top.size == 2
  expect depth(table) <= 30
}

test "ringing gets the plain version's result" {
  expect_plain_result(ringing.Method.invent(each(6, 7, 12), 1).ring(120, 1))
}

test "a full peal gets the simple builder's result" {
  bells = each(8, 12, 16)
  expect_simple_builders_result(ringing.Method.invent(bells, 2).ring(5040, 2))
}

// No bell comes twice in a row, so these are scanned until two occurrences touch, no pair is common
// or the codes run out.
test "so do bells that never repeat at once" (seed: u32) {
  var rng = random.new(seed), bell = 0
  bells = 2 + rng.below(9)
  lowest = [0, 1, 240, 255 - bells, 256 - bells][rng.below(5)]
  strokes = List.filled_by(rng.below(1500), _ => {
    bell = (bell + 1 + rng.below(bells - 1)) % bells
    u8(lowest + bell)
  })

  expect_simple_builders_result(strokes)
}

test "and a passage that's repeated, ending anywhere in a block" {
  passage = ringing.Method.invent(6, 3).ring(each(1, 2, 9), 3)
  for size in 500..=500 + block_size {
    expect_simple_builders_result(passage.repeat(100).first_items(size))
  }
}

test "bell 255 isn't taken for a blank" { expect find_rules([255, 0]).1 == [255, 0] }

test "a long length, whose pairs are prefetched, gets the simple builder's result" {
  set_time_limit(120s)
  expect_simple_builders_result(ringing.Method.invent(12, 4).ring(18_000, 4))
}

test "so does a long length with runs in it" {
  set_time_limit(120s)
  var rng = random.new(1)
  expect_simple_builders_result(List.filled_by(prefetched_size + 1000, _ => u8(rng.below(3))))
}

test "a scan is undone if two occurrences touch, even across chunks" {
  before = each(3, chunk_size - 4, chunk_size - 3, chunk_size - 2, chunk_size - 1, chunk_size + 50)
  var rng = random.new(before), strokes = List<u8>()
  while strokes.size < before { strokes.extend([1, 2, u8(3 + rng.below(9))]) }
  strokes.truncate(before - 1)
  expect_simple_builders_result(strokes + [20, 1, 2, 1, 2, 21, 1, 2])
}

// ## Ties

type Neighbors = (Symbol, Symbol)

fn count_of(symbols: [Symbol], pair: Neighbors) -> Int {
  symbols.size - replaced(symbols, pair.0, pair.1, 0).size
}

// The pairs that a new symbol makes, from left to right, but with a run's own pair first.
fn pairs_with(symbols: [Symbol], new: Symbol) -> List<Neighbors> {
  var pairs = List<Neighbors>()
  for at, symbol in symbols {
    if symbol != new { continue }
    if symbols.get(at + 1) == new { pairs.push_unique((new, new)) }
    if symbols.get(at - 1) is some(before) { pairs.push_unique((before, new)) }
    if symbols.get(at + 1) is some(after) { pairs.push_unique((new, after)) }
  }

  pairs
}

// The order of ties just as NOTES.md words it, with every count made afresh.
fn pairs_in_noted_order(strokes: [u8]) -> List<Neighbors> {
  var symbols = strokes.map(bell => Symbol(bell)), taken = List<Neighbors>()
  var queues = List.filled(strokes.size + 1, List<Neighbors>())
  for at in 1..symbols.size {
    pair = (symbols[at - 1], symbols[at])
    queues[count_of(symbols, pair)].push_unique(pair)
  }

  for count in reverse 2..queues.size {
    while not queues[count].is_empty() {
      pair = queues[count].remove(0)
      if count_of(symbols, pair) < count {
        queues[count_of(symbols, pair)].push(pair)
        continue
      }

      new = Symbol(first_rule + taken.size)
      taken.push(pair)
      symbols = replaced(symbols, pair.0, pair.1, new)
      for made in pairs_with(symbols, new) { queues[count_of(symbols, made)].push(made) }
    }
  }

  taken
}

fn pairs_taken(strokes: [u8]) -> List<Neighbors> {
  find_rules(strokes).0.entries[first_rule..].map(rule => (rule.left, rule.right))
}

// "0 0" falls from 3 to 2 in the first round, but only moves once the second has queued "257 257".
test "a pair whose count has fallen waits behind a newer one" {
  strokes = [u8(0)].repeat(6) + [u8(2), 0].repeat(8)
  expect pairs_taken(strokes) == [(0, 2), (256, 256), (257, 257), (0, 0)]
}

test "ties are broken as the notes say" (seed: u32) {
  var rng = random.new(seed), strokes = List<u8>()
  figures = List.filled_by(4, _ => List.filled_by(1 + rng.below(3), _ => u8(rng.below(4))))
  for _ in 0..rng.below(30) {
    strokes.append(figures[rng.below(4)].repeat(1 + rng.below(5)))
  }

  expect pairs_taken(strokes) == pairs_in_noted_order(strokes)
}

test "and so they are in ringing, which is scanned" {
  strokes = ringing.Method.invent(each(6, 8), 1).ring(100, 1)
  expect pairs_taken(strokes) == pairs_in_noted_order(strokes)
}
