// Times building, loading, seeking and playing, on ringing and on some awkward sequences, and
// checks every stroke that it reads. The argument is the number of strokes, a million by default.

import peal
import random
import ../ringing

const seeks = 100_000
const strokes_per_seek = 24

// The spec gives the seeks about a second. Building takes a tenth of a second or less for each
// million strokes, and would take many minutes if it were quadratic.
const seek_limit = 2s
const build_limit_per_million = 5s

fn main() {
  size = match Env.args() {
    [] => 1_000_000
    [arg] if arg.to_int() is some(n) and n >= 1000 => n
    else => fail BadArguments {}
  }

  var rng = random.new(1)
  for bells in [12, 16] {
    strokes = ringing.Method.invent(bells, 1).ring(size.ceil_div(bells), 1)
    measure("{bells} bells", strokes[..size])
  }

  measure("one bell", List.filled(size, u8(1)))
  measure("two at random", List.filled_by(size, _ => u8(rng.below(2))))
  measure("random bytes", rng.bytes(size))
  measure("noise twice", rng.bytes(size / 2).repeat(2))
  measure("prefixes", prefixes(rng.bytes(size), size))
}

data BadArguments {}

BadArguments is Shown {
  fn text(self) -> Text {
    "give a number of strokes, at least 1000, or nothing for a million"
  }
}

// Longer and longer starts of one passage, which make for deep rules.
fn prefixes(passage: [u8], size: Int) -> List<u8> {
  var strokes = List<u8>(), length = 1
  while strokes.size < size {
    strokes.extend(passage[..min(length, size - strokes.size)])
    length += 1
  }

  strokes
}

fn measure(name: Str, strokes: [u8]) {
  var rng = random.new(2), lap = Clock.monotonic()
  built = peal.build(strokes)
  building = next_lap(edit lap)
  if building > build_limit_per_million * strokes.size.ceil_div(1_000_000) { panic("slow build") }
  saved = built.save()
  grammar = peal.load(saved)
  reloading = next_lap(edit lap)

  for _ in 0..seeks {
    at = rng.below(strokes.size - strokes_per_seek)
    heard = grammar.strokes(at, strokes_per_seek) else panic("a seek found nothing")
    if heard != strokes[at..at + strokes_per_seek] { panic("a seek gave the wrong strokes") }
  }

  seeking = next_lap(edit lap)
  if seeking > seek_limit { panic("slow seeks") }
  all = grammar.strokes(0, strokes.size) else panic("the peal is too short")
  if all != strokes { panic("playback gave the wrong strokes") }
  playing = next_lap(edit lap)

  Console.print(
    "{name}: {grammar.rule_count()} rules, {grammar.top_size()} on top, {saved.size} bytes"
  )
  Console.print(
    "  build {ms(building)}, reload {ms(reloading)}, seeks {ms(seeking)}, play {ms(playing)}"
  )
}

fn next_lap(edit lap: MonotonicTime) -> Duration {
  start = replace(edit lap, Clock.monotonic())
  lap - start
}

fn ms(time: Duration) -> Text { "{(time.float_seconds() * 1000.0).to_fixed(1)} ms" }
