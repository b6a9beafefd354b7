import random

const no_limit = Int.max_value()

fn plain_bob(calling: Str) -> Composition { parse(6, "x16x16x16,12", "14", "1234", calling) }

fn grandsire(calling: Str, single: Str = "3.123") -> Composition {
  parse(5, "3,1.5.1.5.1", "3.1", single, calling)
}

fn Composition.written(self) -> List<Text> {
  @ring(no_limit).chunks(@bells).map(row => row.map(bell => "{bell}").join(""))
}

test "Plain Bob Minor comes round after five plain leads, and needn't after others" {
  course = plain_bob("ppppp").written()
  expect course.size == 61 and course[..3] == ["123456", "214365", "241635"]
  expect course[12] == "135264" and course[60] == "123456"
  expect plain_bob(" p  b ").written().size == 25 and plain_bob("pb").written()[24] == "135642"
}

test "rounds ends the last lead early" {
  rows = grandsire("pbpp").written()
  expect rows.size == 40 and rows[39] == "12345"
  expect grandsire("pbps", single: "123").written() == rows
}

test "a false touch names the first repeating row, and the row that it repeats" {
  expect plain_bob("pppppp").written() fails FalseTouch { row: 60, repeats: 0 }
  expect plain_bob("pbbbp").written() fails FalseTouch { row: 48, repeats: 12 }
  expect plain_bob("bppppp").written() fails FalseTouch { row: 72, repeats: 12 }
  expect grandsire("pbppp").written() fails FalseTouch { row: 39, repeats: 0 }
}

test "a change that moves nothing is false, unless it's closing rounds" {
  expect parse(4, "1234.x", "14", "14", "p").written() == ["1234", "1234"]
  expect parse(4, "1234.x", "14", "14", "pp").written() fails FalseTouch { row: 1, repeats: 0 }
  expect parse(4, "x.1234", "14", "14", "p").written() fails FalseTouch { row: 2, repeats: 1 }
}

test "a refusal names the first bad input" {
  expect parse(6, "x1", "13", "13", "q") fails :lead
  expect parse(6, "x16x16x16,12", "13", "13", "q") fails :bob
  expect parse(6, "x16x16x16,12", "14", "13", "q") fails :single
  expect plain_bob(each("ppq", "", " ", "P", "p\tp", "p\n")) fails :calling
}

test "a call can be as long as the lead but no longer, even if it's never called" {
  expect parse(6, "x16", "14.x", "1234", "b").written() == ["123456", "132465", "314256"]
  too_long = each("14.x.14", "14.x,14")
  expect parse(6, "x16", too_long, "1234", "p") fails :bob
  expect parse(6, "x16", "14", too_long, "p") fails :single
}

test "the limit is on the strokes that are rung, and a repeat before it is still false" {
  expect grandsire("pbpp").ring(200).size == 200
  expect grandsire("pbpp").ring(199) fails TooLong { strokes: 200 }
  expect plain_bob("pppppp").ring(100) fails TooLong { strokes: 102 }
  expect plain_bob("p".repeat(1000)).ring(360) fails FalseTouch { row: 60, repeats: 0 }
}

// A change as a ringer writes it.
fn random_places(bells: Int, edit rng: random.Rng) -> Text {
  var places = "", at = 0
  while at < bells {
    stays = at + 1 == bells or rng.chance(0.3)
    if stays { places.add("1234567890ETABCD"[at..at + 1]) }
    at += if stays { 1 } else { 2 }
  }

  if places.is_empty() { "x" } else { places }
}

// The plain version, which follows README.md's rules for a composition. It rings every lead in
// full, whatever comes up.
fn plain_rows(bells: Int, notations: [List<Text>], calling: [Int]) -> List<List<u8>> {
  var rows: List<List<u8>> = [List.filled_by(bells, place => u8(place + 1))]
  for call in calling {
    var changes = copy notations[0]
    for _ in notations[call] { changes.pop() }
    for places in changes + notations[call] {
      var row = copy rows[rows.size - 1]
      moving = List.filled_by(bells, at => at).filter(at => not places.has("1234567890ETABCD"[at]))
      for pair in moving.chunks(2) { row.swap(pair[0], pair[1]) }
      rows.push(row)
    }
  }

  rows
}

test "any composition is rung or refused as the plain version has it" (seed: Int) {
  var rng = random.new(seed)
  bells = BellCount(each(4, 5, 6, 9, 16))
  lead_size = 1 + rng.below(6)
  notations = [lead_size, 1 + rng.below(lead_size), 1 + rng.below(lead_size)].map(
    size => List.filled_by(size, _ => random_places(bells, edit rng))
  )
  calling = List.filled_by(1 + rng.below(6), _ => rng.below(3))
  texts = notations.map(changes => changes.join("."))
  letters = calling.map(call => ["p", "b", "s"][call]).join("")
  composition = parse(bells, texts[0], texts[1], texts[2], letters)

  var rows = plain_rows(bells, notations, calling)
  last_lead = rows.size - lead_size
  if rows[last_lead..].find(rows[0]) is some(step) { rows.truncate(last_lead + step + 1) }
  for number, row in rows {
    first = try rows.find(row)
    if first < number and not (first == 0 and number >= last_lead) {
      _ = composition.ring(no_limit) catch FalseTouch(e) {
        expect e == FalseTouch { row: number, repeats: first }
        return
      }

      panic("a false touch was rung")
    }
  }

  expect composition.ring(no_limit) == rows.flatten()
}
