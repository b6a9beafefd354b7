// Asks for as many strokes as one request may give, and for more. It needs just over 1 GB.

import crc
import peal
import ../ringing { BellCount, Method }
import ./support/files { bare_file }
import ./support/sample_rules { doubled, last_symbol, rule_numbers }

const limit = 1 << 30

fn main() {
  expect_refusal(16, 67_108_865, "{peal.TooLong { strokes: 1_073_741_840 }}")
  expect_refusal(16, 30_000_000_000_000, "{peal.TooLong { strokes: 1_073_741_840 }}")
  expect_refusal(12, 479_001_601, "{peal.TooLong { strokes: 1_073_741_832 }}")
  expect_refusal(8, 30_000_000_000_000, "{ringing.TooManyRows { found: 31_136 }}")
  expect_refusal(11, 39_916_801, "{ringing.TooManyRows { found: 30_508_148 }}")
  ring_the_most()
  read_the_most()
}

// Bare strokes and a touch have to be refused alike.
fn expect_refusal(bells: BellCount, rows: Size, expected: Str) {
  method = Method.invent(bells, seed: 1)
  bare = method.ring(rows, seed: 1).size.text() catch e { "{e}" }
  if bare != expected { panic("bare strokes weren't refused as they should be") }
  touch = peal.ring_invented(method, rows, seed: 1).size.text() catch e { "{e}" }
  if touch != expected { panic("a touch wasn't refused as it should be") }
  Console.print("{rows} rows on {bells} bells: {expected}")
}

// The checksum is of the strokes that were rung before `ring` had a limit.
fn ring_the_most() {
  strokes = Method.invent(16, seed: 1).ring(67_108_864, seed: 1)
  if strokes.size != limit or crc.crc32(0, strokes) != 2_136_697_901 {
    panic("the strokes have changed")
  }
}

fn read_the_most() {
  size = 1 << 62
  file = vast_file()
  grammar = peal.load(file)
  if file.size != 582 or grammar.size != size { panic("this isn't the vast file") }
  for count in [limit + 1, 1 << 33, size] {
    if grammar.strokes(0, count) is not none { panic("a passage was over the limit") }
  }

  for position in [0, size - limit] {
    passage = grammar.strokes(position, limit) else panic("the longest passage wasn't given")
    if passage.size != limit or passage.any(bell => bell != 1) { panic("the passage is wrong") }
  }

  var player = grammar.play_from(0) else panic("there's no player at the start")
  for _ in 0..=limit {
    if player.next() != 1 { panic("playing on went wrong") }
  }

  if grammar.play_from(size - 3)?.list() != [1, 1, 1] { panic("playing to the end went wrong") }
}

// The first rule is 1 1, and each of the others is the one before it twice.
fn vast_file() -> List<u8> {
  rules = doubled([(1, 1)], times: 61)
  bare_file([1 << 62, 62, 1] + rule_numbers(rules) + [last_symbol(rules)])
}
