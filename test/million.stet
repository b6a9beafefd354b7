// Times building, loading, seeking and playing, on ringing and on some awkward sequences, and
// checks the rules and every stroke that it reads. It also times seeks in loaded grammars of any
// depth. The argument is the number of strokes, a million by default.

import peal
import random
import ../ringing
import ./support/files { bare_file, numbers_in }
import ./support/timing { requests, time_requests }

const strokes_per_seek = 24

// Building takes a tenth of a second or less for each million strokes, and would take many minutes
// if it were quadratic.
const build_limit_per_million = 5s

fn main() {
  size = match Env.args() {
    [] => 1_000_000
    [arg] if arg.to_int() is some(n) and n >= 1000 => n
    else => fail BadArguments {}
  }

  var rng = random.new(1)
  for bells in [12, 16] {
    strokes = ringing.Method.invent(bells, 1).ring(size.ceil_div(bells), 1)
    measure("{bells} bells", strokes[..size])
  }

  measure("one bell", List.filled(size, u8(1)))
  measure("two at random", List.filled_by(size, _ => u8(rng.below(2))))
  measure("random bytes", rng.bytes(size))
  measure("noise twice", rng.bytes(size / 2).repeat(2))
  measure("prefixes", prefixes(rng.bytes(size), size))
  measure("nested", nested(size), least_depth: if size == 1_000_000 { 1950 } else { 0 })
  measure_meeting(size)
  for _ in 0..12 { measure_loaded(deep_numbers(size, edit rng)) }
}

data BadArguments {}

BadArguments is Shown {
  fn text(self) -> Text {
    "give a number of strokes, at least 1000, or nothing for a million"
  }
}

// Longer and longer starts of one passage, which make for deep rules.
fn prefixes(passage: [u8], size: Int) -> List<u8> {
  var strokes = List<u8>(), length = 1
  while strokes.size < size {
    strokes.extend(passage[..min(length, size - strokes.size)])
    length += 1
  }

  strokes
}

// Passages that each add a stroke to both ends of the last. That makes two levels of rules for each
// passage, so a million strokes go nearly 2,000 deep.
fn nested(size: Int) -> List<u8> {
  middle = size.isqrt() + 1
  longest = varied(2 * middle + 1)
  var strokes = List<u8>()
  for reach in 0..=middle { strokes.extend(longest[middle - reach..=middle + reach]) }
  strokes.truncate(size)
  strokes
}

// No pair comes twice in this, for as long as bytes allow.
fn varied(size: Int) -> List<u8> {
  List.filled_by(size, at => u8.wrap(at * (2 * (at / 256) + 1)))
}

// Longer and longer ends of one passage, and shorter and shorter starts of another. Both are
// deepest where they meet, so a jump to there makes two long descents.
fn meeting(size: Int) -> (List<u8>, List<u8>) {
  // Growing by 3, 7 or 15 strokes adds 2, 3 or 4 levels. These steps were the best of a search.
  var lengths = List<Int>(), length = 2, total = 0
  while total + length <= size / 2 {
    lengths.push(length)
    total += length
    length += match lengths.size {
      0..=299 => 1
      300..=499 => 3
      500..=599 => 7
      else => 15
    }
  }

  both = varied(2 * length)
  ends = lengths.flat_map(count => both[length - count..length].list())
  starts = lengths.reversed().flat_map(count => both[length..length + count].list())
  (ends, starts)
}

// The numbers of a file that `build` would never write. Each rule adds to the one before it, on
// either side. It mostly adds a bell, and now and then an earlier rule.
fn deep_numbers(size: Int, edit rng: random.Rng) -> List<Int> {
  on_left = [0.0, 0.5, 1.0][rng.below(3)]
  bells_per_rule = 1 << (4 + rng.below(14))
  var lengths = List.filled(256, 1), rules = List<Int>()
  while lengths.size < 256 + size / 5 {
    last = lengths.size - 1
    added = if rng.below(bells_per_rule) == 0 { last - rng.below(256) } else { rng.below(256) }
    length = lengths[last] + lengths[added]
    if length > size { break }
    rules.extend(if rng.chance(on_left) { [added, last, length] } else { [last, added, length] })
    lengths.push(length)
  }

  [lengths[lengths.size - 1], lengths.size - 256, 1] + rules + [lengths.size - 1]
}

fn expanded(numbers: [Int]) -> List<u8> {
  var strokes = List<u8>(), pending = numbers[3 + 3 * numbers[1]..].reversed()
  while pending.pop() is some(symbol) {
    at = 3 + 3 * (symbol - 256)
    if symbol < 256 {
      strokes.push(u8(symbol))
    } else {
      pending.extend([numbers[at + 1], numbers[at]])
    }
  }

  strokes
}

// A symbol's length, and the stroke in it that's under the most rules.
data Deepest { length: Int = 1, position: Int = 0, depth: Int = 0 }

fn Deepest.then(self, right: Deepest) -> Deepest {
  length = @length + right.length
  if @depth >= right.depth { return Deepest { ..self, length } }
  Deepest { length, position: @length + right.position, depth: right.depth }
}

fn numbers_of(saved: [u8]) -> List<Int> { numbers_in(saved).map(number => Int(number)) }

// Recounting for each rule would take hours. But if each pair was the commonest, then no rule is
// used more often than the one before it, and each is used twice or more.
fn check_pairs(numbers: [Int]) {
  top = numbers[3 + 3 * numbers[1]..]
  var times = List.filled(256 + numbers[1], 0), least = 2
  for symbol in top { times[symbol] += 1 }
  for rule in reverse 0..numbers[1] {
    used = times[256 + rule]
    if used < least { panic("a pair was replaced ahead of a commoner one") }
    least = used
    for half in numbers[3 + 3 * rule..5 + 3 * rule] { times[half] += used }
  }

  var first_at = Map<(Int, Int), Int>()
  for at in 1..top.size {
    first = first_at.get_or_insert((top[at - 1], top[at]), at)
    if at - first >= 2 { panic("a pair still repeats") }
  }
}

fn find_deepest(numbers: [Int]) -> Deepest {
  top_start = 3 + 3 * numbers[1]
  var symbols = List.filled(256, Deepest {}), whole = Deepest { length: 0 }
  for rule in numbers[3..top_start].chunks(3) {
    halves = symbols[rule[0]].then(symbols[rule[1]])
    symbols.push(Deepest { ..halves, depth: halves.depth + 1 })
  }

  for symbol in numbers[top_start..] { whole = whole.then(symbols[symbol]) }
  whole
}

type Reader = stroke_at | strokes | play_from

fn reads_truly(grammar: peal.Grammar, reader: Reader, original: [u8], at: Int) -> Bool {
  passage = original[at..].first_items(strokes_per_seek)
  match reader {
    :stroke_at => grammar.stroke_at(at) == passage[0]
    :strokes => grammar.strokes(at, passage.size) is some(heard) and heard == passage
    :play_from => {
      var player = grammar.play_from(at) else return false
      for bell in passage {
        if player.next() != bell { return false }
      }

      true
    }
  }
}

fn time_seeks(grammar: peal.Grammar, reader: Reader, original: [u8], positions: [Int]) -> Duration {
  time_requests("seeks", has_limit: original.size <= 1_000_000, _ => {
    for at in positions {
      if not reads_truly(grammar, reader, original, at) { panic("a seek gave the wrong strokes") }
    }
  })
}

fn measure(name: Str, strokes: [u8], least_depth: Int = 0) {
  var lap = Clock.monotonic()
  built = peal.build(strokes)
  building = next_lap(edit lap)
  if building > build_limit_per_million * strokes.size.ceil_div(1_000_000) { panic("slow build") }
  saved = built.save()
  grammar = peal.load(saved)
  reloading = next_lap(edit lap)

  all = grammar.strokes(0, strokes.size) else panic("the peal is too short")
  if all != strokes { panic("playback gave the wrong strokes") }
  playing = next_lap(edit lap)

  numbers = numbers_of(saved)
  check_pairs(numbers)
  deepest = find_deepest(numbers)
  if deepest.depth < least_depth { panic("these rules no longer test deep seeks") }
  Console.print(
    "{name}: {grammar.rule_count()} rules, {deepest.depth} deep, {grammar.top_size()} on top"
  )
  Console.print(
    "  build {ms(building)}, reload {ms(reloading)}, play {ms(playing)}, {saved.size} bytes"
  )

  measure_seeks(grammar, strokes, deepest)
}

fn measure_seeks(grammar: peal.Grammar, strokes: [u8], deepest: Deepest) {
  var rng = random.new(2)
  anywhere = List.filled_by(requests, _ => rng.below(strokes.size))
  for reader in Reader.all {
    usual = time_seeks(grammar, reader, strokes, anywhere)
    worst = time_seeks(grammar, reader, strokes, List.filled(requests, deepest.position))
    Console.print("  {reader}: {ms(usual)} anywhere, {ms(worst)} to the deepest stroke")
  }
}

fn measure_loaded(numbers: [Int]) {
  file = bare_file(numbers.map(number => u64(number)))
  var lap = Clock.monotonic()
  grammar = peal.load(file)
  loading = next_lap(edit lap)
  if grammar.save() != file { panic("the grammar was saved with other rules") }

  deepest = find_deepest(numbers)
  Console.print("loaded: {grammar.size} strokes, {deepest.depth} deep, in {ms(loading)}")
  measure_seeks(grammar, expanded(numbers), deepest)
}

fn measure_meeting(size: Int) {
  (ends, starts) = meeting(size)
  depth = [ends, starts].sum(half => find_deepest(numbers_of(peal.build(half).save())).depth)
  if size == 1_000_000 and depth < 2650 { panic("these rules no longer test deep seeks") }
  Console.print("meeting: {depth} deep in two descents")

  strokes = ends + starts
  grammar = peal.build(strokes)
  for reader in Reader.all {
    time = time_seeks(grammar, reader, strokes, List.filled(requests, ends.size - 1))
    Console.print("  {reader}: {ms(time)} to where they meet")
  }
}

fn next_lap(edit lap: MonotonicTime) -> Duration {
  start = replace(edit lap, Clock.monotonic())
  lap - start
}

fn ms(time: Duration) -> Text { "{(time.float_seconds() * 1000.0).to_fixed(1)} ms" }
