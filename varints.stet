// Writes and reads many small LEB128 varints at once. One at a time, each would wait for a branch
// on its size, which no processor can predict.

import leb128

// Numbers below this take at most four bytes.
const small_limit = 1 << 28

// It's a multiple of 3, so that a group of a grammar's numbers is a whole number of rules.
const group_size = 192

// Appends `count` numbers. `fill` is asked for them in groups, and is told each group's first
// index.
pub inline fn put_all(edit bytes: List<u8>, count: Int, fill: fn(Int, edit [u64])) {
  var numbers = [u64(0); group_size]
  for first in 0..count by group_size {
    size = min(group_size, count - first)
    fill(first, edit numbers[..size])
    put_group(edit bytes, numbers[..size])
  }
}

simd fn put_group(edit bytes: List<u8>, numbers: [u64]) {
  require numbers.size <= group_size

  var encoded = [u32(0); group_size], sizes = [u8(0); group_size], all_bits: u64 = 0
  for index, number in numbers {
    all_bits |= number
    n = u32.wrap(number)
    (two, three, four) = (u32(n >= 1 << 7), u32(n >= 1 << 14), u32(n >= 1 << 21))
    digits = (n & 0x7f) | ((n & 0x3f80) << 1) | ((n & 0x1f_c000) << 2) | ((n & 0xfe0_0000) << 3)
    encoded[index] = digits | (two << 7) | (three << 15) | (four << 23)
    sizes[index] = u8(1 + two + three + four)
  }

  if all_bits >= small_limit {
    for number in numbers { leb128.put(edit bytes, number) }
    return
  }

  var out = [u8(0); 4 * group_size], end = 0
  for index in 0..numbers.size {
    out.store_le32(end, encoded[index])
    end += sizes[index]
  }

  bytes.extend(out[..end])
}

// For each 8 bits, the positions of those that are set.
const set_bits: List<[u32; 8]> = List.filled_by(256, bits => {
  var positions = [u32(0); 8], count = 0
  for position in 0..8 {
    positions[count] = u32(position)
    count += (bits >> position) & 1
  }

  positions
})

// Reads all the numbers in `bytes[from..to]`. It may return none if one has over four bytes, and
// does if the last is cut short, or the byte before the first looks like part of it.
pub simd fn read_small(bytes: [u8], from: Size, to: Size) -> List<u32>? {
  require 0 < from < to, to + 4 <= bytes.size

  if bytes[to - 1] >= 0x80 or bytes[from - 1] >= 0x80 { return none }
  var numbers = List.filled(bytes[from..to].count(byte => byte < 0x80) + 8, u32(0))
  var count = 0
  var at: Int = from
  var too_long = [u32(0); 8]
  while at + 8 <= to and count + 8 <= numbers.size {
    var values = [u32(0); 8], picked = [u32(0); 8]

    // Decode a number from every byte, and keep those where one really starts.
    for k in 0..8 {
      (a, b, c, d) =
        (u32(bytes[at + k]), u32(bytes[at + k + 1]), u32(bytes[at + k + 2]), u32(bytes[at + k + 3]))
      from_c = if c < 0x80 { c } else { (c & 0x7f) | (d << 7) }
      from_b = if b < 0x80 { b } else { (b & 0x7f) | (from_c << 7) }
      values[k] = if a < 0x80 { a } else { (a & 0x7f) | (from_b << 7) }
      too_long[k] |= values[k]
    }

    starts = last_bytes(bytes.load_le64(at - 1))
    positions = set_bits[starts]
    for k in 0..8 { picked[k] = values[positions[k] & 7] }
    numbers[count..count + 8].copy_from(picked)
    count += starts.count_ones()
    at += 8
  }

  if too_long.any(value => value >= small_limit) { return none }

  // The rest may begin with the end of a number that's already been read.
  while at < to and bytes[at - 1] >= 0x80 { at += 1 }
  numbers.truncate(count)
  while at < to { numbers.push(try u32.of(try leb128.read(bytes, edit at))) }
  numbers
}

// Returns a bit for each of eight bytes, which is set if the byte ends a number.
inline fn last_bytes(bytes: u64) -> u8 {
  u8(((~bytes & 0x8080_8080_8080_8080) *% 0x0002_0408_1020_4081) >> 56)
}
