// Which files are saved grammars, said without any of the code that reads or writes them. The
// layout is at the top of saving.stet.

import crc
import ./basics { max_bells, min_bells }
import ./rules { first_rule, max_symbols }
import ./varints { is_start, numbers_in }

pub const header: [u8] = "PEAL\x01"
pub const touch_header: [u8] = "PEALT"

// The numbers between the header and the checksum.
pub spec fn numbers_of(file: [u8]) -> [Int] { numbers_in(file, header.size, file.size - 4) }

pub spec fn is_touch(file: [u8]) -> Bool { touch_header.is_prefix_of(file) }

// Whether a file is a header, whole numbers, and a true checksum.
pub spec fn is_whole(file: [u8]) -> Bool {
  end = file.size - 4
  end >= header.size
    and (file[..header.size] == header or is_touch(file))
    and is_start(file, end)
    and little_endian(file[end..]) == crc.crc32_of(0, file[..end])
}

// A missing number is -1, as a malformed one is.
pub spec fn nth(numbers: [Int], index: Int) -> Int { numbers.get(index) else -1 }

// Where a rule's left half is among the numbers. Its right half and its length come next.
pub spec fn rule_at(rule: Int) -> Int { 3 + 3 * (rule - first_rule) }

pub spec fn stated_length(numbers: [Int], symbol: Int) -> Int {
  if symbol < first_rule { 1 } else { nth(numbers, rule_at(symbol) + 2) }
}

// Whether a rule only uses earlier symbols, and its length is the sum of theirs.
pub spec fn is_sound_rule(numbers: [Int], rule: Int) -> Bool {
  (left, right) = (nth(numbers, rule_at(rule)), nth(numbers, rule_at(rule) + 1))
  0 <= left < rule
    and 0 <= right < rule
    and stated_length(numbers, rule) == stated_length(numbers, left) + stated_length(numbers, right)
    and 0 <= stated_length(numbers, rule) <= Int.max_value()
}

// Whether the counts are true, no rule is circular, and all the lengths add up.
pub spec fn is_sound(numbers: [Int]) -> Bool {
  (size, rule_count, top_size) = (nth(numbers, 0), nth(numbers, 1), nth(numbers, 2))
  symbol_count = first_rule + rule_count
  0 <= size <= Int.max_value()
    and first_rule <= symbol_count <= max_symbols
    and top_size >= 0
    and numbers.size == rule_at(symbol_count) + top_size
    and (every rule in first_rule..symbol_count { is_sound_rule(numbers, rule) })
    and (every symbol in numbers[rule_at(symbol_count)..] { 0 <= symbol < symbol_count })
    and size == numbers[rule_at(symbol_count)..].sum(symbol => stated_length(numbers, symbol))
}

// Whether every lead has a row, and every row has a lead. The last lead may have one row extra.
pub spec fn are_leads(leads: Int, lead_size: Int, rows: Int) -> Bool {
  lead_size >= 1
    and if leads > 0 {
      (leads - 1) * lead_size < rows <= leads * lead_size + 1
    } else {
      leads == 0 and rows == 0
    }
}

// Whether a touch's rows, leads and calls fit its number of strokes.
pub spec fn is_sound_outline(numbers: [Int], strokes: Int) -> Bool {
  (bells, rows, lead_size, leads) =
    (nth(numbers, 0), nth(numbers, 1), nth(numbers, 2), nth(numbers, 3))
  numbers.size % 2 == 0
    and min_bells <= bells <= max_bells
    and rows * bells == strokes
    and max(lead_size, leads) <= Int.max_value()
    and are_leads(leads, lead_size, rows)
    and every call in 0..(numbers.size - 4) / 2 { is_sound_call(numbers, call) }
}

// Whether a call is a bob or a single, its first change is rung, and it's in a later lead than the
// call before it.
pub spec fn is_sound_call(numbers: [Int], call: Int) -> Bool {
  (rows, lead_size, at) = (nth(numbers, 1), nth(numbers, 2), 4 + 2 * call)
  (previous_row, kind, row) = (nth(numbers, at - 1), nth(numbers, at), nth(numbers, at + 1))
  0 <= kind <= 1
    and 0 <= row < rows - 1
    and lead_size >= 1
    and (call == 0 or previous_row / lead_size < row / lead_size)
}

// How many numbers there are as far as the end of the top level.
pub spec fn top_end(numbers: [Int]) -> Int {
  rule_at(first_rule + nth(numbers, 1)) + nth(numbers, 2)
}

// Whether a symbol only plays the bells from 1 up to `bells`.
pub spec fn is_within(numbers: [Int], symbol: Int, bells: Int) -> Bool {
  decreases max(symbol, 0)

  if symbol < first_rule { return 1 <= symbol <= bells }
  (left, right) = (nth(numbers, rule_at(symbol)), nth(numbers, rule_at(symbol) + 1))
  left < symbol
    and right < symbol
    and is_within(numbers, left, bells)
    and is_within(numbers, right, bells)
}

// Whether each top-level symbol does. A rule that's never played makes no difference.
pub spec fn is_top_within(numbers: [Int], bells: Int) -> Bool {
  every index in rule_at(first_rule + nth(numbers, 1))..numbers.size {
    is_within(numbers, nth(numbers, index), bells)
  }
}

pub spec fn is_sound_touch(numbers: [Int]) -> Bool {
  end = top_end(numbers)
  0 <= end < numbers.size
    and is_sound(numbers[..end])
    and numbers[end] == numbers[end + 1..].size
    and is_sound_outline(numbers[end + 1..], numbers[0])
    and is_top_within(numbers[..end], nth(numbers, end + 1))
}

// Whether a file is a saved grammar, of either kind.
pub spec fn is_saved(file: [u8]) -> Bool {
  is_whole(file)
    and if is_touch(file) { is_sound_touch(numbers_of(file)) } else { is_sound(numbers_of(file)) }
}
