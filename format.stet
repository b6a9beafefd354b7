// Which files are saved grammars, said without any of the code that reads or writes them. The
// layout is at the top of saving.stet.

import crc
import ./rules { first_rule, max_symbols }
import ./varints { is_start, numbers_in }

pub const header: [u8] = "PEAL\x01"
pub const touch_header: [u8] = "PEALT"

// The numbers between the header and the checksum.
pub spec fn numbers_of(file: [u8]) -> [Int] { numbers_in(file, header.size, file.size - 4) }

// Whether a file is the header, whole numbers, and a true checksum.
pub spec fn is_whole(file: [u8]) -> Bool {
  end = file.size - 4
  end >= header.size
    and file[..header.size] == header
    and is_start(file, end)
    and little_endian(file[end..]) == crc.crc32_of(0, file[..end])
}

// A missing number is -1, as a malformed one is.
pub spec fn nth(numbers: [Int], index: Int) -> Int { numbers.get(index) else -1 }

// Where a rule's left half is among the numbers. Its right half and its length come next.
pub spec fn rule_at(rule: Int) -> Int { 3 + 3 * (rule - first_rule) }

pub spec fn stated_length(numbers: [Int], symbol: Int) -> Int {
  if symbol < first_rule { 1 } else { nth(numbers, rule_at(symbol) + 2) }
}

// Whether a rule only uses earlier symbols, and its length is the sum of theirs.
pub spec fn is_sound_rule(numbers: [Int], rule: Int) -> Bool {
  (left, right) = (nth(numbers, rule_at(rule)), nth(numbers, rule_at(rule) + 1))
  0 <= left < rule
    and 0 <= right < rule
    and stated_length(numbers, rule) == stated_length(numbers, left) + stated_length(numbers, right)
    and 0 <= stated_length(numbers, rule) <= Int.max_value()
}

// Whether the counts are true, no rule is circular, and all the lengths add up.
pub spec fn is_sound(numbers: [Int]) -> Bool {
  (size, rule_count, top_size) = (nth(numbers, 0), nth(numbers, 1), nth(numbers, 2))
  symbol_count = first_rule + rule_count
  0 <= size <= Int.max_value()
    and first_rule <= symbol_count <= max_symbols
    and top_size >= 0
    and numbers.size == rule_at(symbol_count) + top_size
    and (every rule in first_rule..symbol_count { is_sound_rule(numbers, rule) })
    and (every symbol in numbers[rule_at(symbol_count)..] { 0 <= symbol < symbol_count })
    and size == numbers[rule_at(symbol_count)..].sum(symbol => stated_length(numbers, symbol))
}
