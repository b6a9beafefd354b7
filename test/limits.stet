// Asks for as many strokes as one request may give, and for more. It needs about 1.5 GB.

import crc
import peal
import ../ringing { BellCount, Method }

const limit = 1 << 30

fn main() {
  expect_refusal(16, 67_108_865, "{peal.TooLong { strokes: 1_073_741_840 }}")
  expect_refusal(16, 30_000_000_000_000, "{peal.TooLong { strokes: 1_073_741_840 }}")
  expect_refusal(12, 479_001_601, "{peal.TooLong { strokes: 1_073_741_832 }}")
  expect_refusal(8, 30_000_000_000_000, "{ringing.TooManyRows { found: 31_136 }}")
  expect_refusal(11, 39_916_801, "{ringing.TooManyRows { found: 30_508_148 }}")
  ring_the_most()
}

// Bare strokes and a touch have to be refused alike.
fn expect_refusal(bells: BellCount, rows: Size, expected: Str) {
  method = Method.invent(bells, seed: 1)
  bare = method.ring(rows, seed: 1).size.text() catch e { "{e}" }
  if bare != expected { panic("bare strokes weren't refused as they should be") }
  touch = peal.ring_invented(method, rows, seed: 1).size.text() catch e { "{e}" }
  if touch != expected { panic("a touch wasn't refused as it should be") }
  Console.print("{rows} rows on {bells} bells: {expected}")
}

// The checksum is of the strokes that were rung before `ring` had a limit.
fn ring_the_most() {
  strokes = Method.invent(16, seed: 1).ring(67_108_864, seed: 1)
  if strokes.size != limit or crc.crc32(0, strokes) != 2_136_697_901 {
    panic("the strokes have changed")
  }
}
