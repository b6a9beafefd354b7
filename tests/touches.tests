import crc
import peal { Call, Grammar, Location }
import ../ringing { Method }

fn cambridge() -> Grammar {
  calling = "ppbpppp ppbbppp pppbppb ppppppb ppppppb".repeat(5)
  peal.ring_composition(8, "x38x14x1258x36x14x58x16x78,12", "14", "1234", calling)
}

fn grandsire(calling: Str, single: Str = "3.123") -> Grammar {
  peal.ring_composition(5, "3,1.5.1.5.1", "3.1", single, calling)
}

fn plain_bob(calling: Str, lead: Str = "x16x16x16,12") -> Grammar {
  peal.ring_composition(6, lead, "14", "1234", calling)
}

fn invented(rows: Size) -> Grammar { peal.ring_invented(Method.invent(8, 1), rows, seed: 1) }

// What a simulator would play from a position, with a space between rows.
fn heard(touch: Grammar, position: Int, rows: Size) -> Text? {
  bells = try touch.bell_count()
  var player = try touch.play_from(position), text = ""
  for row in 0..rows {
    if row > 0 { text.add(" ") }
    for _ in 0..bells { text.add("{try player.next()}") }
  }

  text
}

fn expect_counts(touch: Grammar, bells: Int, rows: Int, leads: Int, calls: Int, came_round: Bool) {
  expect try touch.bell_count() == bells and touch.row_count() == rows
  expect touch.lead_count() == leads and touch.call_count() == calls
  expect touch.came_round() == came_round and touch.size == rows * bells
}

// Walks through every stroke, counting the starts of rows, leads and calls as it passes them.
fn expect_lookups_agree(touch: Grammar) {
  var row = -1, lead = -1, place = 0, calls = 0
  for position in 0..touch.size {
    if touch.row_start(row + 1) == position { (row, place) = (row + 1, 0) }
    if touch.lead_start(lead + 1) == position { lead += 1 }
    next_call = touch.call(calls).map(_ => calls)
    expect touch.locate(position) == Location { lead, row, place, next_call }
    if touch.call(calls) is some(call) and call.position == position {
      expect call.lead == lead and place == 0
      calls += 1
    }

    place += 1
  }

  expect touch.row_count() == row + 1 and touch.row_start(row + 1) is none
  expect touch.lead_count() == lead + 1 and touch.lead_start(lead + 1) is none
  expect touch.call_count() == calls and touch.locate(touch.size) is none
}

test "a peal of Cambridge Surprise Major" {
  touch = cambridge()
  expect_counts(touch, bells: 8, rows: 5601, leads: 175, calls: 35, came_round: true)
  expect touch.call(2) == Call { kind: :bob, lead: 10, position: 2808 }
  expect heard(touch, 2808, 3) == "13652748 16357284 61532748"
  expect touch.lead_start(100) == 25_600 and touch.row_start(3200) == 25_600
  expect heard(touch, 25_600, 1) == "18376245"
  expect touch.locate(25_603) == Location { lead: 100, row: 3200, place: 3, next_call: 20 }
  expect touch.locate(44_807) == Location { lead: 174, row: 5600, place: 7, next_call: none }
  expect touch.lead_start(175) is none and touch.row_start(5601) is none and touch.call(35) is none
  expect touch.locate(-1) is none and touch.locate(44_808) is none
  expect_lookups_agree(touch)
}

test "Grandsire Doubles, whose calls have two changes" {
  touch = grandsire("pbpbps pbpbps")
  expect_counts(touch, bells: 5, rows: 121, leads: 12, calls: 6, came_round: true)
  expect touch.call(0) == Call { kind: :bob, lead: 1, position: 90 }
  expect heard(touch, 90, 3) == "41325 14352 13425"
  expect touch.call(2) == Call { kind: :single, lead: 5, position: 290 }
  expect touch.locate(90)?.next_call == 0 and touch.locate(91)?.next_call == 1
  expect_lookups_agree(touch)
}

test "rounds inside the last lead ends it, and a call that's never reached doesn't count" {
  touch = grandsire(each("pbpp", "pbps"), single: "123")
  expect_counts(touch, bells: 5, rows: 40, leads: 4, calls: 1, came_round: true)
  expect touch.strokes(0, 200) == grandsire("pbpp").strokes(0, 200)
  expect touch.call(0) == Call { kind: :bob, lead: 1, position: 90 }
  expect_lookups_agree(touch)
}

test "a call counts if only its first change is rung, even if that's the plain lead's own" {
  touch = grandsire("pbps", single: "5.123")
  expect_counts(touch, bells: 5, rows: 40, leads: 4, calls: 2, came_round: true)
  expect touch.call(1) == Call { kind: :single, lead: 3, position: 190 }
  expect_lookups_agree(touch)
}

test "a call that's as long as its lead starts where the lead does" {
  touch = peal.ring_composition(4, "x", "14", "12", "bpsp")
  expect_counts(touch, bells: 4, rows: 5, leads: 4, calls: 2, came_round: false)
  expect heard(touch, 0, 5) == "1234 1324 3142 3124 1342"
  expect touch.call(0) == Call { kind: :bob, lead: 0, position: 0 }
  expect touch.call(1) == Call { kind: :single, lead: 2, position: 8 }
  expect_lookups_agree(touch)
}

test "Plain Bob Minor, however it's written" {
  lead = each("x16x16x16,12", "-16-16-16,12", "x.16.x.16.x.16.x.16.x.16.x.12")
  expect_counts(plain_bob("ppppp", lead), bells: 6, rows: 61, leads: 5, calls: 0, came_round: true)
  touch = plain_bob("pb", lead)
  expect_counts(touch, bells: 6, rows: 25, leads: 2, calls: 1, came_round: false)
  expect heard(touch, 144, 1) == "135642"
  expect_lookups_agree(touch)
}

test "an invented touch has the strokes that it always had, and the calls that it chose" {
  touch = invented(5040)
  strokes = try touch.strokes(0, touch.size)
  expect strokes == Method.invent(8, 1).ring(5040, 1) and crc.crc32(0, strokes) == 133973207
  expect_counts(touch, bells: 8, rows: 5040, leads: 315, calls: 99, came_round: false)
  kinds = List.filled_by(99, number => touch.call(number)?.kind)
  expect kinds.count(kind => kind == :bob) == 69 and kinds.count(kind => kind == :single) == 30
  expect touch.call(0) == Call { kind: :bob, lead: 5, position: 760 }
  expect touch.call(1) == Call { kind: :single, lead: 6, position: 888 }
  expect heard(touch, try touch.lead_start(200), 1) == "16437258"
  expect_lookups_agree(touch)
}

test "an invented touch has each lead that it has a row of" {
  (rows, leads) = each((0, 0), (1, 1), (16, 1), (17, 2))
  touch = invented(rows)
  expect touch.row_count() == rows and touch.lead_count() == leads and touch.came_round() == false
  expect_lookups_agree(touch)
}

test "an invented touch fails as its ringing does" {
  method = Method.invent(6, 1)
  rows = each(721, 1 << 56)
  found = peal.ring_invented(method, rows, 1).size catch ringing.TooManyRows(e) { -e.found }
  expect found < 0 and found == (method.ring(rows, 1).size catch e { -e.found })
}

fn refusal(lead: Str, single: Str, calling: Str) -> Text {
  _ = peal.ring_composition(6, lead, "14", single, calling) catch e { return "{e}" }
  "it was rung"
}

test "a refusal says what's wrong" {
  expect plain_bob("pbbbp") fails peal.FalseTouch { row: 48, repeats: 12 }
  expect plain_bob("ppq") fails peal.BadInput(:calling)
  lead = "x16x16x16,12"
  expect refusal(lead, "1234", "pppppp") == "the touch is false, as row 60 repeats row 0"
  expect refusal("x1", "13", "q").starts_with("the lead ")
  expect refusal(lead, "13", "q").starts_with("the single ")
  expect refusal(lead, "1234", "q").starts_with("the calling ")
}

test "nothing is found far outside a touch" {
  touch = plain_bob("pb")
  outside = each(-1, Int.min_value(), 1 << 62, Int.max_value())
  expect touch.row_start(outside) is none and touch.lead_start(outside) is none
  expect touch.call(outside) is none and touch.locate(outside) is none
}

test "bare strokes have no rows, leads or calls" {
  bare = peal.build(try grandsire("pbpbps pbpbps").strokes(0, 605))
  expect bare.row_start(0) is none and bare.lead_start(0) is none and bare.call(0) is none
  expect bare.locate(0) is none and bare.came_round() is none and bare.bell_count() is none
  expect bare.row_count() is none and bare.lead_count() is none and bare.call_count() is none
}
