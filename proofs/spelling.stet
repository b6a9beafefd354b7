// Why joining two words spells the strokes of both.

part of spelling

spec fn wide_byte(wide: Int, at: Int) -> u8 {
  if 0 <= at < 14 { u8.wrap(wide >> (8 * at)) } else { 0 }
}

proof fn widened_has_digits(alphabet: Alphabet, word: Word) {
  require alphabet == tower_alphabet or alphabet == byte_alphabet
  claim 0 <= alphabet.widened(word) < 1 << 112 by bits
  claim every at in 0..14 {
    alphabet.digit(word, at) == wide_byte(alphabet.widened(word), at)
  } by bits
}

// Packing the joined strokes back into a word loses nothing.
proof fn join_is_widened(alphabet: Alphabet, left: Word, right: Word) {
  spec (first, second) = (left >> 56, right >> 56)
  spec word = ((first + second) << 56) + alphabet.join(left, right)

  require alphabet == tower_alphabet or alphabet == byte_alphabet
  require 0 <= left < 1 << 60, 0 <= right < 1 << 60
  require first + second <= if alphabet == tower_alphabet { max_spelled } else { 7 }
  require alphabet.widened(left) >> (8 * first) == 0, alphabet.widened(right) >> (8 * second) == 0

  claim alphabet.widened(word) >> (8 * (first + second)) == 0 by bits
  claim every at in 0..14 {
    wide_byte(alphabet.widened(word), at)
      == wide_byte(alphabet.widened(left) | (alphabet.widened(right) <<% (8 * first)), at)
  } by bits
}

proof fn shifted_bytes(first: i128, second: i128, size: Int) {
  require 0 <= size <= 14, 0 <= first < 1 << 112, 0 <= second < 1 << 112
  require first >> (8 * size) == 0
  claim every at in 0..14 {
    wide_byte(first | (second <<% (8 * size)), at)
      == if at < size { wide_byte(first, at) } else { wide_byte(second, at - size) }
  } by bits
}

// A short rule's word spells its left half and then its right.
proof fn join_spells(alphabet: Alphabet, left: Word, right: Word, first: [u8], second: [u8]) {
  require alphabet.spells(left, first), alphabet.spells(right, second)
  require first.size + second.size <= if alphabet == tower_alphabet { max_spelled } else { 7 }
  claim alphabet.spells(
    ((first.size + second.size) << 56) + alphabet.join(left, right),
    first + second,
  )

  word = ((first.size + second.size) << 56) + alphabet.join(left, right)
  widened_has_digits(alphabet, left)
  widened_has_digits(alphabet, right)
  widened_has_digits(alphabet, word)
  join_is_widened(alphabet, left, right)
  shifted_bytes(alphabet.widened(left), alphabet.widened(right), first.size)
}

// The two words that `spell` stores have a stroke in each of their first seven bytes.
proof fn stores_spell(alphabet: Alphabet, word: Word) {
  spec bits = u64.wrap(word)

  require alphabet == tower_alphabet or alphabet == byte_alphabet

  claim every at in 0..7 {
    byte_of((bits & alphabet.mask) +% alphabet.lowest, at)
      == alphabet.digit(word, at) + Int(alphabet == tower_alphabet)
  } by bits

  claim every at in 7..14 {
    alphabet == byte_alphabet
      or byte_of(((bits >> 4) & alphabet.mask) +% alphabet.lowest, at - 7)
        == alphabet.digit(word, at) + 1
  } by bits
}
