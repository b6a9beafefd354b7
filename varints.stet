// Writes and reads many small LEB128 varints at once. One at a time, each would wait for a branch
// on its size, which no processor can predict.

part proofs/varints

import leb128

// Numbers below this take at most four bytes.
const small_limit = 1 << 28

// It's a multiple of 3, so that a group of a grammar's numbers is a whole number of rules.
pub const group_size = 192

// The number that starts at a position, or -1 if it's cut short or has over 64 bits.
pub spec fn number_at(bytes: [u8], at: Int) -> Int {
  if 0 <= at <= bytes.size and leb128.end(bytes[at..], 0) > 0 {
    leb128.first(bytes[at..])
  } else {
    -1
  }
}

// Whether the byte before a position ends a number.
pub spec fn is_start(bytes: [u8], at: Int) -> Bool { 0 < at <= bytes.size and bytes[at - 1] < 0x80 }

// The numbers that start in a range.
pub spec fn numbers_in(bytes: [u8], from: Int, to: Int) -> [Int] {
  decreases to - from
  claim result.size <= max(to - from, 0)

  if to <= from { return [] }
  numbers_in(bytes, from, to - 1)
    + if is_start(bytes, to - 1) { [number_at(bytes, to - 1)] } else { [] }
}

pub spec fn widened(numbers: [u32]) -> [Int] { numbers.map(number => Int(number)) }

// What writing the numbers one at a time would give.
pub spec fn encodings(numbers: [Int]) -> [u8] {
  numbers.flat_map(number => leb128.encoding(max(number, 0)))
}

pub simd fn put_group(edit bytes: List<u8>, numbers: [u64]) {
  spec all = numbers.map(number => Int(number))

  require numbers.size <= group_size
  claim bytes == old bytes + encodings(all)

  var encoded = [u32(0); group_size], sizes = [u8(0); group_size], all_bits: u64 = 0
  for index, number in numbers {
    invariant every done in 0..index {
      if all_bits < small_limit { is_encoding(encoded[done], sizes[done], numbers[done]) }
    }

    all_bits |= number
    (encoded[index], sizes[index]) = encode_small(number)
  }

  if all_bits >= small_limit {
    for number in numbers { leb128.put(edit bytes, number) }

    return
  }

  var out = [u8(0); 4 * group_size], end = 0
  for index in 0..numbers.size {
    invariant 0 <= end <= 4 * index and out[..end] == encodings(all[..index])

    out.store_le32(end, encoded[index])
    end += sizes[index]
  }

  bytes.extend(out[..end])
}

// Returns a small number's bytes, lowest first, and how many there are.
inline fn encode_small(number: u64) -> (u32, u8) {
  claim if number < small_limit { is_encoding(result.0, result.1, number) }

  n = u32.wrap(number)
  (two, three, four) = (u32(n >= 1 << 7), u32(n >= 1 << 14), u32(n >= 1 << 21))
  digits = (n & 0x7f) | ((n & 0x3f80) << 1) | ((n & 0x1f_c000) << 2) | ((n & 0xfe0_0000) << 3)
  word = digits | (two << 7) | (three << 15) | (four << 23)
  proof if number < small_limit {
    prove byte_of(word, 0) == n % 128 + 128 * two by bits
    prove byte_of(word, 1) == n / 128 % 128 + 128 * three by bits
    prove byte_of(word, 2) == n / 128 / 128 % 128 + 128 * four by bits
  }

  (word, u8(1 + two + three + four))
}

// For each 8 bits, the positions of those that are set.
const set_bits: List<[u32; 8]> = List.filled_by(256, bits => {
  var positions = [u32(0); 8], count = 0
  for position in 0..8 {
    positions[count] = u32(position)
    count += (bits >> position) & 1
  }

  positions
})

// Reads all the numbers in `bytes[from..to]`. It may return none if one has over four bytes, and
// does if the last is cut short, or the byte before the first looks like part of it.
pub simd fn read_small(bytes: [u8], from: Size, to: Size) -> List<u32>? {
  require 0 < from < to, to + 4 <= bytes.size
  claim if result is some(numbers) {
    is_start(bytes, to) and widened(numbers) == numbers_in(bytes, from, to)
  }

  if bytes[to - 1] >= 0x80 or bytes[from - 1] >= 0x80 { return none }
  var numbers = List.filled(bytes[from..to].count(byte => byte < 0x80) + 8, u32(0))
  var count = 0
  var at: Int = from
  var too_long = [u32(0); 8]
  while at + 8 <= to and count + 8 <= numbers.size {
    invariant from <= at <= to and 0 <= count <= numbers.size
    invariant if every value in too_long { value < small_limit } {
      widened(numbers[..count]) == numbers_in(bytes, from, at)
    }

    var values = [u32(0); 8], picked = [u32(0); 8]
    spec was_too_long = too_long
    spec before = numbers[..count]

    // Decode a number from every byte, and keep those where one really starts.
    for k in 0..8 {
      invariant every j in 0..k {
        values[j] == decode_small(bytes, at + j) and too_long[j] == was_too_long[j] | values[j]
      }

      invariant every j in k..8 { too_long[j] == was_too_long[j] }

      values[k] = decode_small(bytes, at + k)
      too_long[k] |= values[k]
    }

    starts = last_bytes(bytes.load_le64(at - 1))
    positions = set_bits[starts]
    for k in 0..8 { picked[k] = values[positions[k] & 7] }
    numbers[count..count + 8].copy_from(picked)
    proof if every value in too_long { value < small_limit } {
      prove every k in 0..8 { was_too_long[k] < small_limit and values[k] < small_limit } by {
        both_small(was_too_long[k], values[k])
      }

      prove every k in 0..8 { values[k] == number_at(bytes, at + k) } by {
        decodes_small(bytes, at + k)
      }

      loaded_word_has_bytes(bytes, at - 1)
      picks_numbers(bytes, at, starts, picked, 8)
      numbers_split(bytes, from, at, at + 8)
      prove numbers[..count + starts.count_ones()] == before + picked[..starts.count_ones()]
    }

    count += starts.count_ones()
    at += 8
  }

  if too_long.any(value => value >= small_limit) { return none }
  numbers.truncate(count)

  // The rest may begin with the end of a number that's already been read.
  while at < to and bytes[at - 1] >= 0x80 {
    invariant from <= at <= to and widened(numbers) == numbers_in(bytes, from, at)

    at += 1
  }

  while at < to {
    invariant from <= at <= to
      and is_start(bytes, at)
      and widened(numbers) == numbers_in(bytes, from, at)

    spec start = at
    number = try leb128.read(bytes, edit at)
    proof one_more_number(bytes, from, start)
    prove is_start(bytes, to)
    numbers.push(try u32.of(number))
  }

  numbers
}

// Decodes the number at a position. If it has over four bytes, the result is at least
// `small_limit`.
inline fn decode_small(bytes: [u8], at: Int) -> u32 {
  require 0 <= at <= bytes.size - 4

  (a, b, c, d) = (u32(bytes[at]), u32(bytes[at + 1]), u32(bytes[at + 2]), u32(bytes[at + 3]))
  from_c = if c < 0x80 { c } else { (c & 0x7f) | (d << 7) }
  from_b = if b < 0x80 { b } else { (b & 0x7f) | (from_c << 7) }
  if a < 0x80 { a } else { (a & 0x7f) | (from_b << 7) }
}

// Returns a bit for each of eight bytes, which is set if the byte ends a number.
inline fn last_bytes(bytes: u64) -> u8 {
  claim every k in 0..8 { has_bit(result, k) == (byte_of(bytes, k) < 0x80) } by bits

  u8(((~bytes & 0x8080_8080_8080_8080) *% 0x0002_0408_1020_4081) >> 56)
}
