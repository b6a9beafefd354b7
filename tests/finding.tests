// Finding a row by its bells.

import codec
import peal { BadRow, FoundRow, Grammar, Location }
import random
import ../ringing { Method }
import ../test/support/files { numbers_in, touch_file }
import ../test/support/sample_rules { doublings, rule_numbers }
import ./samples {
  cambridge, deep_touch_file, grandsire, heard, invented, made_or_loaded, plain_bob, stedman,
  vast_touch_file,
}

test "Cambridge's course ends are found" {
  touch = made_or_loaded(cambridge())
  expect touch.find_row("14365278") == FoundRow { row: 224, position: 1792 }
  expect touch.find_row("15623478") == FoundRow { row: 448, position: 3584 }
  expect heard(touch, 3584, 3) == "15623478 51264387 15246837"
  expect touch.locate(3584) == Location { lead: 14, row: 448, place: 0, next_call: 3 }
}

test "rounds is the first row, and a row that's never rung gives none" {
  touch = made_or_loaded(cambridge())
  expect touch.find_row("12345678") == FoundRow { row: 0, position: 0 }
  expect touch.find_row("13246587") == FoundRow { row: 5599, position: 44_792 }
  expect touch.find_row("15263748") == FoundRow { row: 1117, position: 8936 }
  expect touch.find_row("13572468") is none and touch.find_row("87654321") is none
}

test "rows are found on seven bells" {
  expect made_or_loaded(stedman("ppppppp")).find_row("6347251")
    == FoundRow { row: 12, position: 84 }
  touch = made_or_loaded(peal.ring_invented(Method.invent(7, 1), rows: 100, seed: 1))
  expect touch.find_row("3145276") == FoundRow { row: 99, position: 693 }
}

test "only a whole row is found" {
  touch = made_or_loaded(plain_bob("ppppp"))
  expect heard(touch, 2, 1) == "345621" and touch.find_row("345621") is none
  expect heard(touch, 67, 1) == "325461"
  expect touch.find_row("325461") == FoundRow { row: 42, position: 252 }
  expect plain_bob("pb").find_row("135642") == FoundRow { row: 24, position: 144 }
}

test "a row has to have each of the touch's bells just once, and nothing else" {
  touch = cambridge()
  for text in ["", "1234567", "123456789", "12345679", "12345677", "1234 5678", "1234567x"] {
    expect touch.find_row(text) fails BadRow {}
  }
}

test "a bad row's refusal says what a row needs" {
  touch = stedman("ppppppp")
  said = touch.find_row("123").map(_ => "it was found") catch e { some("{e}") }
  expect said == "a row needs each of the touch's bells just once, and nothing else"
}

test "a row of more than nine bells is written with 0 and capitals" {
  maximus = peal.ring_composition(12, "x1Tx1Tx1Tx1Tx1Tx1T,12", "14", "1234", "p".repeat(11))
  expect maximus.find_row("13527496E8T0") == FoundRow { row: 24, position: 288 }
  expect maximus.find_row("13527496e8t0") fails BadRow {}
  sixteen = peal.ring_invented(Method.invent(16, 1), rows: 100, seed: 1)
  expect sixteen.find_row("DE01T98A574C236B") == FoundRow { row: 99, position: 1584 }
}

test "an invented touch's rows are found, however few it has" {
  touch = made_or_loaded(invented(5040))
  expect touch.find_row("16437258") == FoundRow { row: 3200, position: 25_600 }
  expect touch.find_row("14283657") == FoundRow { row: 5039, position: 40_312 }
  expect made_or_loaded(invented(1)).find_row("12345678") == FoundRow { row: 0, position: 0 }
  empty = made_or_loaded(invented(0))
  expect empty.find_row("12345678") is none
  expect empty.find_row("1234") fails BadRow {}
}

// The Grandsire, as the package saved it before it could find a row by its bells.
const old_touch_file = """
  5045414c54dd044f7b010202040502010302050402020302030202010402010502018102030305020205020304020204
  02038002030282020301830203860289020486028a020481028002048102820204830282020483028002048402040385
  020403058b0203058c02038402880205850288020587028b020487028c0204820283020480028302048d029802068e02
  990206860284020486028502040288020403880204800281020482028102048a0290020689029102068e029202079302
  0205870285020487028402049a029702089b02960208840205038502050380028b020482028c02040381020304020204
  03028d029402078e02950207039502059e028402069f02850206a0020207a10203078a02a202068902a302069c02a802
  0a9d02a9020aab029402098d02930207ac029202088f02b002068f02b102069002b202089102b30208aa02b602099702
  ba02099602bb0209c302b50209c502a6020ac602a7020a8002b4028e028302ae02c002a402b702be029d02bc02ce02ae
  029e02c9029d028202a8028e02048a02a502cb02cd02b7020502c7028702ca02c1028b029f029b028402c802ac029002
  a60203a20295029802bd02ad02c20205a402cc028f02af02c402038302a102a0028002bf028f028d02c2020281028d02
  8302af02c102a502b802bf029c02bd02cd02af029f02cc029c028002a9028d02048902a402ca02ce02b8020503c80287
  02cb02c0028c029e029a028502c702ad029102a70202a30294029902bc02c402b90205a502c9028f02ae02ad02ab0283
  02a002a1028202be028f02aa02b902b4021005790a0c00120026013a004e006201761a7bb41f
  """

fn orders_of(bells: Str) -> List<Text> {
  if bells.is_empty() { return [""] }
  bells.char_list().flat_map(first => {
    orders_of(bells.replace("{first}", "")).map(rest => "{first}{rest}")
  })
}

test "every order of five bells is found in an extent, even from an old file" {
  saved = try codec.from_hex(old_touch_file.replace("\n", ""))
  touch = if each(false, true) {
    peal.load(saved)
  } else {
    made_or_loaded(grandsire("pbpbps pbpbps"))
  }

  expect touch.save() == saved
  expect touch.find_row("13524") == FoundRow { row: 70, position: 350 }
  expect touch.find_row("54321") == FoundRow { row: 34, position: 170 }

  var rows = Set<Int>()
  for text in orders_of("12345") {
    FoundRow { row, position } = try touch.find_row(text)
    here = try touch.locate(position)
    expect heard(touch, position, 1) == text and here.row == row and here.place == 0
    rows.add(row)
  }

  expect rows.size == 120
}

test "no row is found in bare strokes, whatever the text" {
  bare = made_or_loaded(peal.build(try grandsire("pbpbps pbpbps").strokes(0, 605)))
  expect bare.find_row(each("12345", "q", "")) is none
}

// ## Hand-made touches

test "rows are found in a deep touch" {
  touch = peal.load(deep_touch_file(1))
  expect touch.find_row("1234") == FoundRow { row: 0, position: 0 }
  expect touch.find_row("4321") == FoundRow { row: 49, position: 196 }
  expect touch.find_row("2143") is none
}

test "a row is found after 2^59 rows of rounds" {
  touch = peal.load(vast_touch_file(8))
  expect touch.find_row("13572468") == FoundRow { row: 1 << 59, position: 1 << 62 }
}

test "a row is found at the far end of a touch that no memory could hold unpacked" {
  // Its rows are 1212 over and over, then 3412, then 1212 as many times again, and then 1243.
  outline: List<u64> = [4, (1 << 60) + 1, 1, 1 << 60]
  top: List<u64> = [316, 3, 4, 316, 4, 3]
  rules = rule_numbers(doublings(61))
  touch = peal.load(touch_file([(1 << 62) + 4, 61, 6] + rules + top + [4] + outline))
  expect touch.find_row("3412") == FoundRow { row: 1 << 59, position: 1 << 61 }
  expect touch.find_row("1243") == FoundRow { row: 1 << 60, position: 1 << 62 }
  expect touch.find_row("1234") is none
  expect touch.find_row("1212") fails BadRow {}
}

// Gives any strokes the outline of a touch, as only a hand-made file can.
fn hand_made(strokes: [u8], bells: Int) -> Grammar {
  rows = u64(strokes.size / bells)
  peal.load(touch_file(numbers_in(peal.build(strokes).save()) + [4, u64(bells), rows, 1, rows]))
}

test "in a false touch, the row that's found is the first that a plain search meets" {
  bells = each(4..=16)
  var rng = random.new(each(0..8)), strokes = List<u8>()
  rounds = List.filled_by(bells, place => u8(place + 1))
  var shuffled = copy rounds

  // Passages come back at any place in a row, so the rules are long and straddle rows.
  while strokes.size < 300 * bells {
    rng.shuffle(edit shuffled)
    strokes.extend(shuffled)
    passage = strokes[rng.below(strokes.size)..].first_items(rng.below(20 * bells)).list()
    strokes.extend(passage)
  }

  strokes.truncate(300 * bells)
  touch = hand_made(strokes, bells)
  rows = strokes.chunks(bells).map(row => row.list())
  for at in 0..=strokes.size - bells {
    wanted = strokes[at..at + bells].list()
    if wanted.sorted() != rounds { continue }
    text = try wanted.map(bell => "1234567890ETABCD"[bell - 1]).into_text()
    first = rows.find(wanted).map(row => FoundRow { row, position: row * bells })
    expect touch.find_row(text) == first
  }
}
