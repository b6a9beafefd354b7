// Why joining two words spells the strokes of both.

part of spelling

spec fn wide_byte(wide: Int, at: Int) -> u8 {
  if 0 <= at < 14 { u8.wrap(wide >> (8 * at)) } else { 0 }
}

proof fn widened_has_digits(code: Code, word: Word) {
  require code == tower_code or code == byte_code
  claim 0 <= code.widened(word) < 1 << 112 by bits
  claim every at in 0..14 { code.digit(word, at) == wide_byte(code.widened(word), at) } by bits
}

// Packing the joined strokes back into a word loses nothing.
proof fn join_is_widened(code: Code, left: Word, right: Word) {
  spec (first, second) = (left >> 56, right >> 56)
  spec word = ((first + second) << 56) + code.join(left, right)

  require code == tower_code or code == byte_code
  require 0 <= left < 1 << 60, 0 <= right < 1 << 60
  require first + second <= if code == tower_code { max_spelled } else { 7 }
  require code.widened(left) >> (8 * first) == 0, code.widened(right) >> (8 * second) == 0

  claim code.widened(word) >> (8 * (first + second)) == 0 by bits
  claim every at in 0..14 {
    wide_byte(code.widened(word), at)
      == wide_byte(code.widened(left) | (code.widened(right) <<% (8 * first)), at)
  } by bits
}

proof fn shifted_bytes(first: i128, second: i128, size: Int) {
  require 0 <= size <= 14, 0 <= first < 1 << 112, 0 <= second < 1 << 112
  require first >> (8 * size) == 0
  claim every at in 0..14 {
    wide_byte(first | (second <<% (8 * size)), at)
      == if at < size { wide_byte(first, at) } else { wide_byte(second, at - size) }
  } by bits
}

// A short rule's word spells its left half and then its right.
proof fn join_spells(code: Code, left: Word, right: Word, first: [u8], second: [u8]) {
  require code.spells(left, first), code.spells(right, second)
  require first.size + second.size <= if code == tower_code { max_spelled } else { 7 }
  claim code.spells(((first.size + second.size) << 56) + code.join(left, right), first + second)

  word = ((first.size + second.size) << 56) + code.join(left, right)
  widened_has_digits(code, left)
  widened_has_digits(code, right)
  widened_has_digits(code, word)
  join_is_widened(code, left, right)
  shifted_bytes(code.widened(left), code.widened(right), first.size)
}

// The two words that `spell` stores have a stroke in each of their first seven bytes.
proof fn stores_spell(code: Code, word: Word) {
  spec bits = u64.wrap(word)

  require code == tower_code or code == byte_code

  claim every at in 0..7 {
    byte_of((bits & code.mask) +% code.lowest, at) == code.digit(word, at) + Int(code == tower_code)
  } by bits

  claim every at in 7..14 {
    code == byte_code
      or byte_of(((bits >> 4) & code.mask) +% code.lowest, at - 7) == code.digit(word, at) + 1
  } by bits
}
