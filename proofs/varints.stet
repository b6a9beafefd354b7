// Why numbers that are written or read many at a time are the same as one at a time.

part of varints

// ## Writing

spec fn is_encoding(word: u32, size: u8, number: u64) -> Bool {
  size <= 4
    and leb128.encoding(number).size == size
    and every at in 0..Int(size) { leb128.encoding(number)[at] == byte_of(word, at) }
}

// ## Reading one at a time

pub proof fn numbers_split(bytes: [u8], from: Int, middle: Int, to: Int) {
  require from <= middle <= to
  decreases to - middle
  claim numbers_in(bytes, from, to)
    == numbers_in(bytes, from, middle) + numbers_in(bytes, middle, to)

  if middle < to { numbers_split(bytes, from, middle, to - 1) }
}

// A range that goes past a start has the number there next.
pub proof fn more_numbers(bytes: [u8], from: Int, at: Int, to: Int) {
  spec count = numbers_in(bytes, from, at).size

  require from <= at, is_start(bytes, at)

  claim if at < to {
    count < numbers_in(bytes, from, to).size
      and numbers_in(bytes, from, to)[count] == number_at(bytes, at)
  }
}

proof fn no_starts(bytes: [u8], from: Int, at: Int, to: Int) {
  require from <= at <= to, every inside in at..to { not is_start(bytes, inside) }
  decreases to - at
  claim numbers_in(bytes, from, to) == numbers_in(bytes, from, at)

  if at < to { no_starts(bytes, from, at, to - 1) }
}

proof fn ends_at_first_low_byte(bytes: [u8], from: Int) {
  spec end = leb128.end(bytes, from)

  require from >= 0, end > 0
  decreases 10 - from

  claim from < end and bytes[end - 1] < 0x80 and every at in from..end - 1 { bytes[at] >= 0x80 }

  if bytes[from] >= 0x80 { ends_at_first_low_byte(bytes, from + 1) }
}

pub proof fn one_more_number(bytes: [u8], from: Int, at: Int) {
  spec next = at + leb128.end(bytes[at..], 0)

  require from <= at, is_start(bytes, at), number_at(bytes, at) >= 0

  claim is_start(bytes, next) and every inside in at + 1..next { not is_start(bytes, inside) }
  claim numbers_in(bytes, from, next) == numbers_in(bytes, from, at) + [number_at(bytes, at)]

  ends_at_first_low_byte(bytes[at..], 0)
  no_starts(bytes, from, at + 1, next)
}

pub proof fn encodings_read_back(bytes: [u8], from: Int, numbers: [Int]) {
  spec to = from + encodings(numbers).size

  require every number in numbers { 0 <= number <= Int.max_value() }
  require is_start(bytes, from), to <= bytes.size, bytes[from..to] == encodings(numbers)
  decreases numbers.size

  claim is_start(bytes, to) and numbers_in(bytes, from, to) == numbers

  if numbers.last() is some(last) {
    earlier = numbers[..numbers.size - 1]
    at = from + encodings(earlier).size
    encodings_read_back(bytes, from, earlier)
    one_more_number(bytes, from, at)
  }
}

proof fn same_end(a: [u8], b: [u8], size: Int, from: Int) {
  require 0 <= from < size <= min(a.size, b.size), a[..size] == b[..size], a[size - 1] < 0x80
  decreases size - from
  claim leb128.end(a, from) == leb128.end(b, from) <= size

  if a[from] >= 0x80 { same_end(a, b, size, from + 1) }
}

proof fn same_value(a: [u8], b: [u8], size: Int) {
  require 0 <= size <= min(a.size, b.size), a[..size] == b[..size]
  decreases size
  claim leb128.value(a, size) == leb128.value(b, size)

  if size > 0 { same_value(a, b, size - 1) }
}

// Files that agree as far as the start of a number have the same numbers before it.
pub proof fn later_bytes_are_ignored(a: [u8], b: [u8], from: Int, to: Int, size: Int) {
  require 0 <= from <= to <= size <= min(a.size, b.size), a[..size] == b[..size], is_start(a, size)
  decreases to - from
  claim numbers_in(a, from, to) == numbers_in(b, from, to)

  if from < to {
    at = to - 1
    later_bytes_are_ignored(a, b, from, at, size)
    same_end(a[at..], b[at..], size - at, 0)
    same_value(a[at..], b[at..], leb128.end(a[at..], 0))
  }
}

// ## Reading eight bytes at a time

proof fn both_small(a: u32, b: u32) {
  claim (a | b < small_limit) == (a < small_limit and b < small_limit) by bits
}

proof fn decodes_small(bytes: [u8], at: Int) {
  require 0 <= at <= bytes.size - 4, bytes.size <= 1 << 48
  claim if decode_small(bytes, at) < small_limit { decode_small(bytes, at) == number_at(bytes, at) }

  unfold leb128.value(bytes[at..], 4) 5
}

spec fn ones_below(bits: u8, bit: Int) -> Int {
  require 0 <= bit <= 8

  (u64(bits) & ((u64(1) <<% bit) -% 1)).count_ones()
}

proof fn set_bit_is_listed(bits: u8, bit: Int) {
  require 0 <= bit < 8
  claim ones_below(bits, bit + 1) == ones_below(bits, bit) + Int(has_bit(bits, bit)) by bits
  claim ones_below(bits, bit) <= bit by bits
  claim if has_bit(bits, bit) { set_bits[bits][ones_below(bits, bit)] == bit } by { cases bits }
}

proof fn picks_numbers(bytes: [u8], at: Int, starts: u8, picked: [u32], size: Int) {
  require 0 <= size <= 8, picked.size == 8
  require every k in 0..8 { has_bit(starts, k) == is_start(bytes, at + k) }
  require every k in 0..8 {
    picked[k] == number_at(bytes, at + (set_bits[starts][k] & 7))
  }

  decreases size
  claim ones_below(starts, size) <= size
    and widened(picked[..ones_below(starts, size)]) == numbers_in(bytes, at, at + size)

  if size > 0 {
    picks_numbers(bytes, at, starts, picked, size - 1)
    set_bit_is_listed(starts, size - 1)
  }
}
