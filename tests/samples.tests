// The touches that the tests in this folder share.

import peal { Grammar }
import ../ringing { Method }
import ../test/support/files { one_lead_file }
import ../test/support/sample_rules { chain_of, doubled, last_symbol, rule_numbers }

// Runs a test on a touch as it was made, and again once it's been saved and loaded.
pub fn made_or_loaded(take touch: Grammar) -> Grammar {
  if each(false, true) { peal.load(touch.save()) } else { touch }
}

pub fn cambridge() -> Grammar {
  calling = "ppbpppp ppbbppp pppbppb ppppppb ppppppb".repeat(5)
  peal.ring_composition(8, "x38x14x1258x36x14x58x16x78,12", "14", "1234", calling)
}

pub fn grandsire(calling: Str, single: Str = "3.123") -> Grammar {
  peal.ring_composition(5, "3,1.5.1.5.1", "3.1", single, calling)
}

pub fn plain_bob(calling: Str, lead: Str = "x16x16x16,12") -> Grammar {
  peal.ring_composition(6, lead, "14", "1234", calling)
}

pub fn stedman(calling: Str) -> Grammar {
  bob = "5.3.1.3.1.3.7.1.3.1"
  single = "567.3.1.3.1.3.7.1.3.1"
  peal.ring_composition(7, "3.1.7.3.1.3,1", bob, single, calling)
}

pub fn invented(rows: Size) -> Grammar { peal.ring_invented(Method.invent(8, 1), rows, seed: 1) }

// What a simulator would play from a position, with a space between rows.
pub fn heard(touch: Grammar, position: Int, rows: Size) -> Text? {
  bells = try touch.bell_count()
  var player = try touch.play_from(position), text = ""
  for row in 0..rows {
    if row > 0 { text.add(" ") }
    for _ in 0..bells { text.add("{try player.next()}") }
  }

  text
}

// 1234 49 times and then 4321, but with any first stroke, as one chain of rules.
pub fn deep_touch_file(first: u8) -> List<u8> {
  rules = chain_of([first, 2, 3, 4] + [u8(1), 2, 3, 4].repeat(48) + [4, 3, 2, 1])
  one_lead_file(4, 50, [last_symbol(rules)], rule_numbers(rules))
}

// Rounds on 8 bells, doubled to 2^62 strokes, and then 1 3 5 7 2 4 6 and one more.
pub fn vast_touch_file(last: u64) -> List<u8> {
  rules = doubled(chain_of([1, 2, 3, 4, 5, 6, 7, 8]), times: 59)
  top: List<u64> = [last_symbol(rules), 1, 3, 5, 7, 2, 4, 6, last]
  one_lead_file(8, (1 << 59) + 1, top, rule_numbers(rules))
}
