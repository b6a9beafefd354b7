import peal
import random
import ../ringing
import ../test/support/files {
  bare_file, one_lead_file, touch_file, with_checksum, without_checksum,
}
import ../test/support/sample_rules { doublings, rule_numbers }
import ./samples { deep_touch_file, vast_touch_file }

fn sample() -> List<u8> { peal.build(ringing.Method.invent(6, 1).ring(60, 1)).save() }

test "the format, worked by hand" {
  saved = peal.build([1, 2, 3, 1, 2]).save()
  expect saved[..saved.size - 4] == ['P', 'E', 'A', 'L', 1, 5, 1, 3, 1, 2, 2, 0x80, 2, 3, 0x80, 2]
  expect saved == bare_file([5, 1, 3, 1, 2, 2, 256, 3, 256])
  expect peal.load(saved).strokes(0, 5) == [1, 2, 3, 1, 2]
  expect peal.build([]).save() == bare_file([0, 0, 0]) and peal.load(bare_file([0, 0, 0])).size == 0
}

test "a saved grammar loads as the same sequence" (strokes: List<u8>, copies: u8) {
  original = strokes.map(bell => bell % 4).repeat(copies % 5) + strokes
  saved = peal.build(original).save()
  loaded = peal.load(saved)
  expect loaded.play_from(0)?.list() == original
  for position, bell in original { expect loaded.stroke_at(position) == bell }
  expect loaded.save() == saved
}

test "a file that's cut short anywhere is refused" {
  saved = sample()
  for size in 0..saved.size { expect peal.load(saved[..size]) fails :truncated }
}

test "a file with any one bit flipped is refused" {
  var saved = sample()
  expect peal.load(saved).size == 360
  for bit in 0..8 * saved.size {
    saved[bit / 8] ^= u8(1) << (bit % 8)
    expect peal.load(saved) fails _
    saved[bit / 8] ^= u8(1) << (bit % 8)
  }
}

test "a bell that has become another is caught by the checksum" {
  var saved = bare_file([5, 1, 3, 1, 2, 2, 256, 3, 256])
  saved[8] = 4
  expect peal.load(saved) fails :wrong_checksum
}

test "circular rules are refused, even if nothing uses them" {
  expect peal.load(bare_file([2, 1, 1, 256, 1, 2, 256])) fails :circular_rule(8)
  expect peal.load(bare_file([2, 1, 1, 1, 256, 2, 256])) fails :circular_rule(8)
  expect peal.load(bare_file([3, 2, 1, 257, 1, 3, 256, 1, 2, 256])) fails :circular_rule(8)
  expect peal.load(bare_file([0, 1, 0, 256, 256, 0])) fails :circular_rule(8)
}

test "lengths that don't add up are refused" {
  wrong = each(u64(0), 1, 3)
  expect peal.load(bare_file([wrong, 1, 1, 1, 2, wrong, 256])) fails :wrong_length(8)
  expect peal.load(bare_file([wrong, 1, 1, 1, 2, 2, 256])) fails :wrong_total
}

test "a huge peal loads without being unpacked, but lengths can't wrap around" {
  rules = rule_numbers(doublings(62))
  expect peal.load(bare_file([1 << 62, 62, 1] + rules + [317])).stroke_at((1 << 62) - 1) == 2
  expect peal.load(bare_file([0, 62, 4] + rules + [317, 317, 317, 317])) fails :wrong_total
  expect peal.load(bare_file([0, 63, 0] + rules + [317, 317, 0])) fails :wrong_length(_)
  expect peal.load(bare_file([0, 63, 0] + rule_numbers(doublings(63)))) fails :number_too_large(_)
}

test "a huge peal can't be had as one passage, but can be read anywhere" {
  huge = peal.load(bare_file([1 << 62, 62, 1] + rule_numbers(doublings(62)) + [317]))
  count = each((1 << 30) + 1, 1 << 33, 1 << 62)
  expect huge.strokes(each(0, huge.size - count), count) is none
  expect huge.strokes(huge.size - 3, 3) == [2, 1, 2]
}

test "a symbol has to be a bell or a rule" {
  expect peal.load(bare_file([1, 0, 1, 256])) fails :unknown_symbol(8)
  expect peal.load(bare_file([2, 1, 1, 1, 257, 2, 256])) fails :unknown_symbol(9)
  expect peal.load(bare_file([1, 0, 1, 1 << 32])) fails :unknown_symbol(8)
}

test "a file with a true checksum but too few or too many numbers is refused" {
  numbers: List<u64> = [5, 1, 3, 1, 2, 2, 256, 3, 256, 1]
  for count in 0..=numbers.size {
    if count == 9 { continue }
    expect peal.load(bare_file(numbers[..count])) fails _
  }
}

test "counts aren't trusted" {
  expect peal.load(bare_file([0, 1 << 32, 0])) fails :number_too_large(6)
  expect peal.load(bare_file([0, 1 << 31, 0]).first_items(12)) fails :truncated
  expect peal.load(bare_file([0, 0, 1 << 62]).first_items(16)) fails :truncated
  expect peal.load(
    bare_file([]).first_items(5) + List.filled(10, u8(0xff))
  ) fails :number_too_large(5)
}

test "other files are refused" {
  expect peal.load("12345678") fails :not_a_grammar
  expect peal.load("PEAL\x02") fails :not_a_grammar
  expect peal.load(bare_file([0, 0, 0]) + [0]) fails :trailing_bytes(12)
}

fn refusal(saved: [u8]) -> Text {
  _ = peal.load(saved) catch e { return "{e}" }
  "it loaded"
}

test "a refused file says what's wrong, and where" {
  expect refusal("PEAL") == "the grammar is cut short"
  expect refusal("12345678") == "this isn't a saved grammar, or it's from another version"
  expect refusal(bare_file([1, 0, 1, 256])) == "the symbol at byte 8 is neither a bell nor a rule"
  expect refusal(bare_file([2, 1, 1, 256, 1, 2, 256]))
    == "the rule at byte 8 uses itself or a later rule"
  expect refusal(bare_file([3, 1, 1, 1, 2, 3, 256]))
    == "the length of the rule at byte 8 isn't the sum of its halves"
  expect refusal(bare_file([3, 1, 1, 1, 2, 2, 256]))
    == "the top level's lengths don't add up to the number of strokes"
  expect refusal(bare_file([0, 0, 0]) + [0]) == "there's more data after the grammar, at byte 12"
}

// The rows 1234 2143 2413 4231 4321, with any numbers for an outline.
fn five_row_file(outline: [u64]) -> List<u8> {
  strokes = "12342143241342314321".bytes.map(digit => u64(digit - '0'))
  touch_file([20, 0, 20] + strokes + [u64(outline.size)] + outline)
}

test "a touch's format, worked by hand" {
  expect peal.ring_composition(4, "14", "12", "x", "s").save()
    == touch_file([8, 0, 8, 1, 2, 3, 4, 2, 1, 4, 3, 6, 4, 2, 1, 1, 1, 0])
  saved = five_row_file([4, 5, 2, 2, 0, 1, 1, 3])
  expect peal.load(saved).call(1) == peal.Call { kind: :single, lead: 1, position: 12 }
  expect peal.load(saved).save() == saved
}

// The rows 1234 2143, with the number of bells padded with zero digits to `width` bytes.
fn padded_file(width: Size) -> List<u8> {
  before = without_checksum(touch_file([8, 0, 8, 1, 2, 3, 4, 2, 1, 4, 3, 4]))
  with_checksum(before + [0x84] + List.filled(width - 2, u8(0x80)) + [0, 2, 1, 1])
}

test "a number in a touch's file may be padded to ten bytes, and is saved without that" {
  plain = touch_file([8, 0, 8, 1, 2, 3, 4, 2, 1, 4, 3, 4, 4, 2, 1, 1])
  expect plain.size == 25
  expect peal.load(padded_file(each(2, 10))).save() == plain
  expect refusal(padded_file(11)) == "the number at byte 17 is too large"
}

test "a touch's bells and rows have to make up its strokes" {
  (bells, rows) = each((u64(4), u64(4)), (4, 6), (2, 10), (20, 1), (0, 5), (4, (1 << 62) + 5))
  expect peal.load(five_row_file([bells, rows, rows, 1])) fails :wrong_outline
}

test "a touch's leads have to fit its rows" {
  huge = u64(Int.max_value())
  fitting: List<(u64, u64)> = [
    (1, 4),
    (1, 5),
    (2, 2),
    (2, 3),
    (3, 2),
    (4, 1),
    (4, 2),
    (5, 1),
    (6, 1),
    (huge, 1),
  ]
  counts: List<u64> = [0, 1, 2, 3, 4, 5, 6, huge]
  for lead_size in counts {
    for leads in counts {
      saved = five_row_file([4, 5, lead_size, leads])
      if fitting.has((lead_size, leads)) {
        expect peal.load(saved).locate(19)?.lead == Int(leads) - 1
      } else {
        expect peal.load(saved) fails :wrong_outline
      }
    }
  }
}

test "a touch's calls have to be bobs or singles that are rung, in order and one to a lead" {
  cases: List<List<u64>> = [[2, 1], [0, 4], [0, 1 << 62], [0, 3, 0, 1], [0, 2, 1, 3], [0, 1, 0]]
  for calls in cases {
    expect peal.load(five_row_file([4, 5, 2, 2] + calls)) fails :wrong_outline
  }
}

test "a touch needs a whole outline, and bare strokes can't have one" {
  expect peal.load(touch_file([0, 0, 0, 4, 4, 0, 8, 0])).row_count() == 0
  expect peal.load(bare_file([0, 0, 0, 4, 4, 0, 8, 0])) fails :wrong_checksum
  expect peal.load(touch_file([0, 0, 0])) fails :truncated
  expect peal.load(touch_file([0, 0, 0, 3, 4, 0, 8])) fails :wrong_outline
  expect peal.load(touch_file([0, 0, 0, 4, 4, 0, 8, 1])) fails :wrong_outline
  expect peal.load(touch_file([0, 0, 0, 1 << 62, 4, 0, 8, 0])) fails :truncated
}

test "lookups work in a touch that no memory could hold unpacked" {
  outline: List<u64> = [4, 1 << 60, 8, 1 << 57, 0, (1 << 60) - 9]
  touch = peal.load(touch_file([1 << 62, 62, 1] + rule_numbers(doublings(62)) + [317, 6] + outline))
  call = try touch.call(0)
  expect call == peal.Call { kind: :bob, lead: (1 << 57) - 2, position: (1 << 62) - 36 }
  expect touch.strokes(call.position, 2) == [1, 2] and touch.came_round() == false
  expect touch.lead_start((1 << 57) - 1) == (1 << 62) - 32
  expect touch.locate((1 << 62) - 1)
    == peal.Location { lead: (1 << 57) - 1, row: (1 << 60) - 1, place: 3, next_call: none }
}

// ## A touch's own bells

const strange_rows: List<u64> = [1, 2, 3, 4, 0, 200, 9, 9, 1, 2, 3, 4]

test "a touch that rings a bell that it doesn't have is refused" {
  expect peal.load(one_lead_file(4, 3, strange_rows)) fails :no_such_bell
  expect peal.load(one_lead_file(4, 2, [1, 2, 3, 4, 2, 1, 4, 5])) fails :no_such_bell
  expect peal.load(one_lead_file(4, 2, [1, 2, 3, 4, 2, 1, 4, 0])) fails :no_such_bell
  expect peal.load(one_lead_file(4, 2, [1, 2, 3, 4, 2, 1, 256], [4, 9, 2])) fails :no_such_bell
  expect peal.load(
    one_lead_file(16, 1, List.filled_by(15, i => u64(i + 1)) + [17])
  ) fails :no_such_bell
  expect "{peal.Damaged.no_such_bell}" == "the touch rings a bell that it doesn't have"
}

test "any other fault in a file is reported ahead of a bell that it doesn't have" {
  var saved = one_lead_file(4, 3, strange_rows)
  for size in 0..saved.size { expect peal.load(saved[..size]) fails :truncated }
  expect peal.load(saved + [0]) fails :trailing_bytes(_)
  expect peal.load(touch_file([12, 0, 12] + strange_rows + [4, 4, 3, 1, 9])) fails :wrong_outline
  expect peal.load(one_lead_file(4, 2, strange_rows)) fails :wrong_total
  saved[saved.size - 1] ^= 1
  expect peal.load(saved) fails :wrong_checksum
}

test "a row may have a bell twice, and unplayed rules and bare strokes may have any byte" {
  expect peal.load(one_lead_file(4, 2, [1, 2, 3, 4, 4, 4, 1, 1])).strokes(4, 4) == [4, 4, 1, 1]
  unplayed = peal.load(one_lead_file(4, 2, [1, 2, 3, 4, 2, 1, 4, 3], [200, 9, 2]))
  expect unplayed.strokes(0, 8) == [1, 2, 3, 4, 2, 1, 4, 3]
  strokes = strange_rows.map(bell => u8(bell))
  expect peal.load(peal.build(strokes).save()).strokes(0, 12) == strokes
}

test "a deep touch loads and saves its own rules, unless its deepest stroke is a strange bell" {
  expect peal.load(deep_touch_file(1)).save() == deep_touch_file(1)
  expect peal.load(deep_touch_file(5)) fails :no_such_bell
}

test "a vast touch's bells are checked without unpacking it" {
  expect peal.load(vast_touch_file(9)) fails :no_such_bell
  expect peal.load(vast_touch_file(8)).row_count() == (1 << 59) + 1
}

// A strange bell may be on top, at any depth in a rule, or in a rule that's never played.
test "a hand-made touch loads just when it only plays its own bells" (seed: Int) {
  var rng = random.new(seed)
  bells = each(4..=16)
  var played = List.filled_by(256, bell => [u8(bell)].list()), rules = List<u64>()
  var symbols = List.filled_by(bells, place => place + 1)
  symbols.push([0, bells + 1, 17, 255, rng.below(256)][rng.below(5)])
  for _ in 0..rng.below(12) {
    (left, right) = (try rng.choice(symbols), try rng.choice(symbols.last_items(3)))
    halves = if rng.chance(0.5) { [left, right] } else { [right, left] }
    symbols.push(played.size)
    played.push(played[halves[0]] + played[halves[1]])
    rules.extend([u64(halves[0]), u64(halves[1]), u64(played[played.size - 1].size)])
  }

  var top = List<u64>(), strokes = List<u8>()
  drawn = List.filled_by(rng.below(6), _ => symbols[rng.below(symbols.size)])
  while top.size < drawn.size or strokes.size % bells != 0 {
    symbol = drawn.get(top.size) else bells
    top.push(u64(symbol))
    strokes.extend(played[symbol])
  }

  saved = one_lead_file(bells, strokes.size / bells, top, rules)
  if strokes.all(bell => 1 <= bell <= bells) {
    expect peal.load(saved).strokes(0, strokes.size) == strokes
  } else {
    expect peal.load(saved) fails :no_such_bell
  }
}
