import codec
import crc
import peal { Call, Grammar, Location }
import ../ringing { Method }
import ./samples { cambridge, grandsire, heard, invented, made_or_loaded, plain_bob, stedman }

fn expect_counts(touch: Grammar, bells: Int, rows: Int, leads: Int, calls: Int, came_round: Bool) {
  expect try touch.bell_count() == bells and touch.row_count() == rows
  expect touch.lead_count() == leads and touch.call_count() == calls
  expect touch.came_round() == came_round and touch.size == rows * bells
}

// Walks through every stroke, counting the starts of rows, leads and calls as it passes them.
fn expect_lookups_agree(touch: Grammar) {
  var row = -1, lead = -1, place = 0, calls = 0
  for position in 0..touch.size {
    if touch.row_start(row + 1) == position { (row, place) = (row + 1, 0) }
    if touch.lead_start(lead + 1) == position { lead += 1 }
    next_call = touch.call(calls).map(_ => calls)
    expect touch.locate(position) == Location { lead, row, place, next_call }
    if touch.call(calls) is some(call) and call.position == position {
      expect call.lead == lead and place == 0
      calls += 1
    }

    place += 1
  }

  expect touch.row_count() == row + 1 and touch.row_start(row + 1) is none
  expect touch.lead_count() == lead + 1 and touch.lead_start(lead + 1) is none
  expect touch.call_count() == calls and touch.locate(touch.size) is none
}

test "a peal of Cambridge Surprise Major" {
  touch = made_or_loaded(cambridge())
  expect_counts(touch, bells: 8, rows: 5601, leads: 175, calls: 35, came_round: true)
  expect touch.call(2) == Call { kind: :bob, lead: 10, position: 2808 }
  expect heard(touch, 2808, 3) == "13652748 16357284 61532748"
  expect touch.lead_start(100) == 25_600 and touch.row_start(3200) == 25_600
  expect heard(touch, 25_600, 1) == "18376245"
  expect touch.locate(25_603) == Location { lead: 100, row: 3200, place: 3, next_call: 20 }
  expect touch.locate(44_807) == Location { lead: 174, row: 5600, place: 7, next_call: none }
  expect touch.lead_start(175) is none and touch.row_start(5601) is none and touch.call(35) is none
  expect touch.locate(-1) is none and touch.locate(44_808) is none
  expect_lookups_agree(touch)
}

test "Grandsire Doubles, whose calls have two changes" {
  touch = made_or_loaded(grandsire("pbpbps pbpbps"))
  expect_counts(touch, bells: 5, rows: 121, leads: 12, calls: 6, came_round: true)
  expect touch.call(0) == Call { kind: :bob, lead: 1, position: 90 }
  expect heard(touch, 90, 3) == "41325 14352 13425"
  expect touch.call(2) == Call { kind: :single, lead: 5, position: 290 }
  expect touch.locate(90)?.next_call == 0 and touch.locate(91)?.next_call == 1
  expect_lookups_agree(touch)
}

test "a plain course of Stedman Triples" {
  touch = made_or_loaded(stedman("ppppppp"))
  expect_counts(touch, bells: 7, rows: 85, leads: 7, calls: 0, came_round: true)
  expect_lookups_agree(touch)
}

test "Stedman Triples, whose calls start early in the lead" {
  singles = made_or_loaded(stedman("spppppp spppppp"))
  expect_counts(singles, bells: 7, rows: 169, leads: 14, calls: 2, came_round: true)
  expect singles.call(0) == Call { kind: :single, lead: 0, position: 14 }
  expect singles.call(1) == Call { kind: :single, lead: 7, position: 602 }
  expect_lookups_agree(singles)

  short = made_or_loaded(stedman("pbs"))
  expect_counts(short, bells: 7, rows: 37, leads: 3, calls: 2, came_round: false)
  expect heard(short, try short.row_start(36), 1) == "3756412"
  expect short.call(0) == Call { kind: :bob, lead: 1, position: 98 }
  expect short.call(1) == Call { kind: :single, lead: 2, position: 182 }
  expect_lookups_agree(short)
}

test "two players at once each keep their own place" {
  touch = made_or_loaded(stedman("ppppppp"))
  var first = try touch.play_from(0), second = try touch.play_from(84)
  var first_heard = "", second_heard = ""
  for _ in 0..14 {
    first_heard.add("{try first.next()}")
    second_heard.add("{try second.next()}")
  }

  expect first_heard == "1234567" + "2135476"
  expect second_heard == "6347251" + "3642715"
}

test "a call that's written with a comma is as long as it is when written out" {
  calling = "pbpbps pbpbps"
  with_commas = peal.ring_composition(5, "3,1.5.1.5.1", "3,1", "3,123", calling)
  expect with_commas.save() == grandsire(calling).save()

  touch = made_or_loaded(peal.ring_composition(6, "x16x16x16,12", "x16,14", "1234", "b"))
  expect_counts(touch, bells: 6, rows: 13, leads: 1, calls: 1, came_round: false)
  expect heard(touch, try touch.row_start(12), 1) == "123564"
  expect touch.call(0) == Call { kind: :bob, lead: 0, position: 48 }
}

test "rounds inside the last lead ends it, and a call that's never reached doesn't count" {
  touch = made_or_loaded(grandsire(each("pbpp", "pbps"), single: "123"))
  expect_counts(touch, bells: 5, rows: 40, leads: 4, calls: 1, came_round: true)
  expect touch.strokes(0, 200) == grandsire("pbpp").strokes(0, 200)
  expect touch.call(0) == Call { kind: :bob, lead: 1, position: 90 }
  expect_lookups_agree(touch)
}

test "a call counts if only its first change is rung, even if that's the plain lead's own" {
  touch = made_or_loaded(grandsire("pbps", single: "5.123"))
  expect_counts(touch, bells: 5, rows: 40, leads: 4, calls: 2, came_round: true)
  expect touch.call(1) == Call { kind: :single, lead: 3, position: 190 }
  expect_lookups_agree(touch)
}

test "a call that's as long as its lead starts where the lead does" {
  touch = made_or_loaded(peal.ring_composition(4, "x", "14", "12", "bpsp"))
  expect_counts(touch, bells: 4, rows: 5, leads: 4, calls: 2, came_round: false)
  expect heard(touch, 0, 5) == "1234 1324 3142 3124 1342"
  expect touch.call(0) == Call { kind: :bob, lead: 0, position: 0 }
  expect touch.call(1) == Call { kind: :single, lead: 2, position: 8 }
  expect_lookups_agree(touch)
}

test "Plain Bob Minor, however it's written" {
  lead = each("x16x16x16,12", "-16-16-16,12", "x.16.x.16.x.16.x.16.x.16.x.12")
  expect_counts(plain_bob("ppppp", lead), bells: 6, rows: 61, leads: 5, calls: 0, came_round: true)
  touch = made_or_loaded(plain_bob("pb", lead))
  expect_counts(touch, bells: 6, rows: 25, leads: 2, calls: 1, came_round: false)
  expect heard(touch, 144, 1) == "135642"
  expect_lookups_agree(touch)
}

test "an invented touch has the strokes that it always had, and the calls that it chose" {
  touch = made_or_loaded(invented(5040))
  strokes = try touch.strokes(0, touch.size)
  expect strokes == Method.invent(8, 1).ring(5040, 1) and crc.crc32(0, strokes) == 133973207
  expect_counts(touch, bells: 8, rows: 5040, leads: 315, calls: 99, came_round: false)
  kinds = List.filled_by(99, number => touch.call(number)?.kind)
  expect kinds.count(kind => kind == :bob) == 69 and kinds.count(kind => kind == :single) == 30
  expect touch.call(0) == Call { kind: :bob, lead: 5, position: 760 }
  expect touch.call(1) == Call { kind: :single, lead: 6, position: 888 }
  expect heard(touch, try touch.lead_start(200), 1) == "16437258"
  expect_lookups_agree(touch)
}

test "an invented touch on an odd number of bells" {
  method = Method.invent(7, 1)
  expect method.notation() == "7.1.127.3.7.5.7.5.7.3.127.1.7.127"
  touch = made_or_loaded(peal.ring_invented(method, rows: 100, seed: 1))
  expect_counts(touch, bells: 7, rows: 100, leads: 8, calls: 2, came_round: false)
  expect touch.call(0) == Call { kind: :bob, lead: 5, position: 581 }
  expect touch.call(1) == Call { kind: :single, lead: 6, position: 679 }
  expect_lookups_agree(touch)
}

test "an invented touch has each lead that it has a row of" {
  (rows, leads) = each((0, 0), (1, 1), (16, 1), (17, 2))
  touch = made_or_loaded(invented(rows))
  expect touch.row_count() == rows and touch.lead_count() == leads and touch.came_round() == false
  expect_lookups_agree(touch)
}

test "an invented touch fails as its ringing does" {
  method = Method.invent(6, 1)
  rows = each(721, 1 << 56)
  found = peal.ring_invented(method, rows, 1).size catch ringing.TooManyRows(e) { -e.found }
  expect found < 0
    and found == (method.ring(rows, 1).size catch ringing.TooManyRows(e) { -e.found })
}

test "asking for too many rows says how many were found" {
  said = peal.ring_invented(Method.invent(4, 1), 25, seed: 1).size.text() catch e { "{e}" }
  expect said == "only 24 rows were found before one would repeat"
}

fn refusal(lead: Str, single: Str, calling: Str) -> Text {
  _ = peal.ring_composition(6, lead, "14", single, calling) catch e { return "{e}" }
  "it was rung"
}

test "a refusal says what's wrong" {
  expect plain_bob("pbbbp") fails peal.FalseTouch { row: 48, repeats: 12 }
  expect plain_bob("ppq") fails peal.BadInput(:calling)
  lead = "x16x16x16,12"
  expect refusal(lead, "1234", "pppppp") == "the touch is false, as row 60 repeats row 0"
  expect refusal("x1", "13", "q").starts_with("the lead ")
  expect refusal(lead, "13", "q").starts_with("the single ")
  expect refusal(lead, "1234", "q").starts_with("the calling ")
}

// The name of the input that's refused, for a number of bells as a ringer typed it.
fn bad_input(bells: Int, lead: Str, calling: Str) -> Text? {
  _ = peal.ring_composition(bells, lead, "x", "x", calling) catch peal.BadInput(input) {
    return input.name
  }

  none
}

test "a number of bells outside 4 to 16 is refused, ahead of the other inputs" {
  expect bad_input(each(3, 17, 0, -1), "x", "p") == "bells"
  expect bad_input(3, "q", "") == "bells"
  expect "{peal.BadInput.bells}" == "the number of bells has to be from 4 to 16"
}

test "any number of bells is either rung or refused" (bells: Int) {
  expect bad_input(bells, "x", "p")
    == if not 4 <= bells <= 16 {
      some("bells")
    } else if bells % 2 == 1 {
      some("lead")
    } else {
      none
    }
}

test "compositions are rung on as few as 4 bells, and as many as 16" {
  sixteen = peal.ring_composition(16, "x", "x", "x", "p")
  expect sixteen.row_count() == 2 and sixteen.size == 32
  four = peal.ring_composition(4, "x14x14,12", "14", "1234", "ppp")
  expect four.row_count() == 25 and four.came_round() == true
}

test "nothing is found far outside a touch" {
  touch = plain_bob("pb")
  outside = each(-1, Int.min_value(), 1 << 62, Int.max_value())
  expect touch.row_start(outside) is none and touch.lead_start(outside) is none
  expect touch.call(outside) is none and touch.locate(outside) is none
}

test "bare strokes have no rows, leads or calls" {
  bare = made_or_loaded(peal.build(try grandsire("pbpbps pbpbps").strokes(0, 605)))
  expect bare.row_start(0) is none and bare.lead_start(0) is none and bare.call(0) is none
  expect bare.locate(0) is none and bare.came_round() is none and bare.bell_count() is none
  expect bare.row_count() is none and bare.lead_count() is none and bare.call_count() is none
}

test "a touch's file is refused if it's cut anywhere, has any bit flipped or has a byte added" {
  var saved = grandsire("pbpbps pbpbps").save()
  for size in 0..saved.size { expect peal.load(saved[..size]) fails :truncated }
  for byte in 0..256 {
    expect peal.load(saved + [u8(byte)]) fails :trailing_bytes(_)
  }

  for bit in 0..8 * saved.size {
    saved[bit / 8] ^= u8(1) << (bit % 8)
    expect peal.load(saved) fails _
    saved[bit / 8] ^= u8(1) << (bit % 8)
  }
}

// The bare strokes of the Grandsire, as the package saved them before it had touches.
const old_file = """
  5045414c01dd044f7b010202040502010302050402020302030202010402010502018102030305020205020304020204
  02038002030282020301830203860289020486028a020481028002048102820204830282020483028002048402040385
  020403058b0203058c02038402880205850288020587028b020487028c0204820283020480028302048d029802068e02
  990206860284020486028502040288020403880204800281020482028102048a0290020689029102068e029202079302
  0205870285020487028402049a029702089b02960208840205038502050380028b020482028c02040381020304020204
  03028d029402078e02950207039502059e028402069f02850206a0020207a10203078a02a202068902a302069c02a802
  0a9d02a9020aab029402098d02930207ac029202088f02b002068f02b102069002b202089102b30208aa02b602099702
  ba02099602bb0209c302b50209c502a6020ac602a7020a8002b4028e028302ae02c002a402b702be029d02bc02ce02ae
  029e02c9029d028202a8028e02048a02a502cb02cd02b7020502c7028702ca02c1028b029f029b028402c802ac029002
  a60203a20295029802bd02ad02c20205a402cc028f02af02c402038302a102a0028002bf028f028d02c2020281028d02
  8302af02c102a502b802bf029c02bd02cd02af029f02cc029c028002a9028d02048902a402ca02ce02b8020503c80287
  02cb02c0028c029e029a028502c702ad029102a70202a30294029902bc02c402b90205a502c9028f02ae02ad02ab0283
  02a002a1028202be028f02aa02b902b4021dc52646
  """

test "an old file loads, and its strokes still save as the same bytes" {
  saved = try codec.from_hex(old_file.replace("\n", ""))
  strokes = try grandsire("pbpbps pbpbps").strokes(0, 605)
  expect peal.build(strokes).save() == saved
  expect peal.load(saved).play_from(0)?.list() == strokes and peal.load(saved).row_start(0) is none
}
