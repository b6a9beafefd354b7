// Times making touches, and lookups that are each followed by a jump. The argument is the number of
// strokes, a million by default.

import peal { FoundRow, Grammar }
import random
import ../ringing { BellCount, Method }
import ./support/files { one_lead_file, touch_file }
import ./support/sample_rules { chain_of, last_symbol, rule_numbers }
import ./support/timing { requests, time_requests }

const bell_letters = "1234567890ETABCD"

// Making a touch takes under a tenth of a second for each million strokes.
const making_limit_per_million = 3s

data BadArguments {}

BadArguments is Shown {
  fn text(self) -> Text {
    "give a number of strokes, at least 100000, or nothing for a million"
  }
}

fn main() {
  size = match Env.args() {
    [] => 1_000_000
    [arg] if arg.to_int() is some(n) and n >= 100_000 => n
    else => fail BadArguments {}
  }

  method = Method.invent(16, 1)
  rows = size.ceil_div(16)
  measure("invented", method.ring(rows, 1), () => peal.ring_invented(method, rows, 1))

  // The same rows are written at both extremes: with the most leads and calls, and with the fewest.
  (choices, strokes) = wander(size)
  calling = choices.map(choice => ["p", "b", "s"][choice]).join("")
  measure("a lead to each change", strokes, () => {
    peal.ring_composition(bells, changes[0], changes[1], changes[2], calling)
  })

  lead = choices.map(choice => changes[choice]).join(".")
  measure("one long lead", strokes, () => peal.ring_composition(bells, lead, lead, "1", "b"))

  // Only a hand-made file can be this deep.
  measure("a loaded chain", strokes, () => peal.load(chained_file(strokes)))

  measure_false_touches()
  var rng = random.new(3)
  for row_size in 4..=16 {
    for variety in [1, 30, 30_000] { measure_near_misses(row_size, variety, edit rng) }
  }
}

// Each of these repeats one row for a million strokes. If a lookup had to pass over the repeats, to
// reach the last row or to rule out a missing one, it would take minutes.
fn measure_false_touches() {
  (common, last) = ("365B7AE802TD94C1", "TB857CADE3241960")
  touch = peal.load(unruled_file(16, common.repeat(62_499) + last))
  time_finding(touch, common, FoundRow { row: 0, position: 0 })
  time_finding(touch, last, FoundRow { row: 62_499, position: 999_984 })
  time_finding(peal.load(unruled_file(12, "9052T734E861".repeat(83_333))), "80962E5713T4", none)
}

// Draws a million strokes from `variety` rows that are each a swap or a slip away from one row.
// That row is sought where it's missing, and where it's last, and so is a row that may repeat.
fn measure_near_misses(row_size: Int, variety: Int, edit rng: random.Rng) {
  var sought = copy bell_letters.bytes[..row_size]
  rng.shuffle(edit sought)
  misses = List.filled_by(variety, _ => {
    var row = copy sought
    place = rng.below(row_size)
    other = (place + 1 + rng.below(row_size - 1)) % row_size
    if variety == 1 or rng.chance(0.5) { row.swap(place, other) } else { row[place] = row[other] }
    row.utf8_lossy()
  })

  text = sought.utf8_lossy()
  var rows = List.filled_by(1_000_000 / row_size - 1, _ => copy misses[rng.below(variety)])
  time_finding(peal.load(unruled_file(row_size, rows.join(""))), text, none)

  rows.push(text)
  touch = peal.load(unruled_file(row_size, rows.join("")))
  common = rows.first_where(row => Set.of(row.bytes).size == row_size) else panic("one is whole")
  for wanted in [text, common] {
    first = rows.find(wanted).map(row => FoundRow { row, position: row * row_size })
    time_finding(touch, wanted, first)
  }
}

fn time_finding(touch: Grammar, text: Str, expected: FoundRow?) {
  time = time_requests("lookups of {text}", has_limit: true, deadline => {
    for _ in 0..requests {
      if Clock.monotonic() > deadline { return }
      if touch.find_row(text) != expected { panic("the wrong row was found") }
    }
  })

  Console.print("{text} in a false touch: {time.ms()} ms")
}

// A touch's file with no rules, one lead and no calls.
fn unruled_file(row_size: Int, written: Str) -> List<u8> {
  strokes = written.bytes.map(letter => 1 + (bell_letters.find(letter) else panic("it's a bell")))
  one_lead_file(row_size, strokes.size / row_size, top: strokes.map(bell => u64(bell)))
}

// A touch's file with a chain of rules that each add a stroke, and the other strokes on top. It has
// one lead, with a bob.
fn chained_file(strokes: [u8]) -> List<u8> {
  rules = chain_of(strokes[..=strokes.size / 5])
  top = [u64(last_symbol(rules))] + strokes[rules.size + 1..].map(bell => u64(bell))
  rows = u64(strokes.size / bells)
  counts = [u64(strokes.size), u64(rules.size), u64(top.size)]
  touch_file(counts + rule_numbers(rules) + top + [6, bells, rows, rows, 1, 0, 0])
}

const bells = 15
const changes: List<Text> = ["C", "1", "3"]
const staying = [14, 0, 2]

// Finds true ringing by choosing among the changes at random, and going back from a dead end.
// Returns the choices and the strokes.
fn wander(size: Int) -> (List<Int>, List<u8>) {
  var rng = random.new(1), choices = List<Int>(), order = [0, 1, 2]
  var rows: List<List<u8>> = [List.filled_by(bells, place => u8(place + 1))]
  var tried = Set.of(rows)
  while rows.size * bells < size {
    rng.shuffle(edit order)
    last = rows[rows.size - 1]
    if order.first_where(choice => not tried.has(after(last, choice))) is some(choice) {
      next = after(last, choice)
      tried.add(next)
      rows.push(next)
      choices.push(choice)
    } else {
      rows.pop()
      choices.pop()
    }
  }

  (choices, rows.flatten())
}

fn after(row: [u8], choice: Int) -> List<u8> {
  var next = copy row
  for place in 0..staying[choice] by 2 { next.swap(place, place + 1) }
  for place in staying[choice] + 1..bells by 2 { next.swap(place, place + 1) }
  next
}

fn measure<E>(name: Str, strokes: [u8], make: fn() -> Grammar fails E) {
  start = Clock.monotonic()
  made = make()
  making = Clock.monotonic() - start
  if making > making_limit_per_million * max(strokes.size / 1_000_000, 1) { panic("slow making") }
  touch = peal.load(made.save())
  reloading = Clock.monotonic() - start - making
  if touch.play_from(0)?.list() != strokes.list() { panic("the touch has the wrong strokes") }

  Console.print("{name}: made in {making.ms()} ms, reloaded in {reloading.ms()} ms")
  for lookup in Lookup.all {
    Console.print("  {lookup}: {time_lookups(touch, lookup, strokes).ms()} ms")
  }
}

type Lookup = row | lead | call | position | bells

fn time_lookups(touch: Grammar, lookup: Lookup, strokes: [u8]) -> Duration {
  time_requests("lookups", has_limit: strokes.size < 2_000_000, _ => {
    var rng = random.new(2)
    for _ in 0..requests {
      at = look_up(touch, lookup, strokes, edit rng) else panic("a lookup found nothing")
      passage = strokes[at..].first_items(24)
      if touch.strokes(at, passage.size) != passage.list() { panic("a jump went wrong") }
    }
  })
}

// Looks something up at random, and returns the position to jump to.
fn look_up(touch: Grammar, lookup: Lookup, strokes: [u8], edit rng: random.Rng) -> Int? {
  match lookup {
    :row => touch.row_start(rng.below(try touch.row_count()))
    :lead => touch.lead_start(rng.below(try touch.lead_count()))
    :call => touch.call(rng.below(try touch.call_count()))?.position
    :position => touch.row_start(try touch.locate(rng.below(touch.size))?.row)
    :bells => {
      position = try touch.row_start(rng.below(try touch.row_count()))
      row = strokes[position..].first_items(try touch.bell_count())
      text = try row.map(bell => bell_letters[bell - 1]).into_text()
      if touch.find_row(text)?.position != position { panic("the wrong row was found") }
      position
    }
  }
}
