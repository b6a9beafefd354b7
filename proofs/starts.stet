// Why counting marks finds the right symbol.

part of starts

spec fn lists_starts(starts: [Int], lengths: [Int]) -> Bool {
  starts.size == lengths.size and every index, start in starts { start == start_of(lengths, index) }
}

spec fn is_marked(bits: [u64], position: Int) -> Bool {
  0 <= position < 64 * bits.size and has_bit(bits[position / 64], position % 64)
}

spec fn marks_before(bits: [u64], position: Int) -> Int {
  decreases position
  claim 0 <= result <= max(position, 0)

  if position <= 0 {
    0
  } else {
    marks_before(bits, position - 1) + Int(is_marked(bits, position - 1))
  }
}

// Whether the first `count` symbols have a mark at their first stroke, and nothing else has one.
spec fn marks_up_to(bits: [u64], lengths: [Int], count: Int) -> Bool {
  (every index in 0..count { is_marked(bits, start_of(lengths, index)) })
    and (every index in 0..count {
      every position in start_of(lengths, index) + 1..start_of(lengths, index + 1) {
        not is_marked(bits, position)
      }
    })
    and every position in start_of(lengths, count)..64 * bits.size { not is_marked(bits, position) }
}

spec fn marks_starts(bits: [u64], lengths: [Int]) -> Bool {
  lengths.sum() <= 64 * bits.size and marks_up_to(bits, lengths, lengths.size)
}

// ## Making the marks

proof fn one_more_mark(before: [u64], bits: [u64], lengths: [Int], index: Int) {
  spec start = start_of(lengths, index)

  require every length in lengths { length >= 1 }
  require 0 <= index < lengths.size, 0 <= start < 64 * before.size
  require marks_up_to(before, lengths, index)
  require bits == before.with_item_at(start / 64, before[start / 64] | (u64(1) << (start % 64)))

  claim marks_up_to(bits, lengths, index + 1)
}

// ## Counting them

proof fn marks_grow(bits: [u64], earlier: Int, later: Int) {
  claim if earlier <= later { marks_before(bits, earlier) <= marks_before(bits, later) }
}

proof fn no_marks(bits: [u64], from: Int, to: Int) {
  require 0 <= from <= to, every position in from..to { not is_marked(bits, position) }
  claim marks_before(bits, to) == marks_before(bits, from)
}

proof fn one_more_bit(word: u64, bit: Int) {
  require 0 <= bit < 64
  claim (word <<% (63 - bit)).count_ones()
    == Int(has_bit(word, bit))
      + if bit == 0 { 0 } else { (word <<% (64 - bit)).count_ones() } by bits
}

proof fn marks_in_word(bits: [u64], word: Int, bit: Int) {
  require 0 <= word < bits.size, 0 <= bit < 64
  decreases bit
  claim marks_before(bits, 64 * word + bit + 1)
    == marks_before(bits, 64 * word) + (bits[word] <<% (63 - bit)).count_ones()

  one_more_bit(bits[word], bit)
  if bit > 0 { marks_in_word(bits, word, bit - 1) }
}

proof fn word_of_marks(bits: [u64], word: Int) {
  require 0 <= word < bits.size
  claim marks_before(bits, 64 * word + 64)
    == marks_before(bits, 64 * word) + bits[word].count_ones()

  marks_in_word(bits, word, 63)
}

proof fn counted_marks(marks: Marks, position: Int) {
  spec (word, bit) = (position >> 6, position & 63)

  require 0 <= position < 64 * marks.bits.size, is_marked(marks.bits, 0)

  claim marks_before(marks.bits, position + 1) >= 1
  claim marks_before(marks.bits, position + 1)
    == marks.counts[word >> 1]
      + (word & 1) * marks.bits[max(word - 1, 0)].count_ones()
      + (marks.bits[word] <<% (63 - bit)).count_ones()

  marks_grow(marks.bits, 1, position + 1)
  marks_in_word(marks.bits, word, bit)
  if word & 1 == 1 { word_of_marks(marks.bits, word - 1) }
}

// ## Finding the nearest

proof fn highest_bit(word: u64) {
  require word != 0
  claim word.leading_zeros() < 64 and has_bit(word, 63 - word.leading_zeros()) by bits
  claim every bit in 0..64 { bit <= 63 - word.leading_zeros() or not has_bit(word, bit) } by bits
}

proof fn window_bit(word: u64, before: u64, bit: Int, back: Int) {
  require 0 <= bit < 64, 0 <= back < 64
  claim has_bit((word <<% (63 - bit)) | (before >> 1 >> bit), 63 - back)
    == if back <= bit {
      has_bit(word, bit - back)
    } else {
      has_bit(before, 64 + bit - back)
    } by bits
}

proof fn recent_marks(bits: [u64], position: Int, recent: u64) {
  spec (word, bit) = (position >> 6, position & 63)
  spec start = position - recent.leading_zeros()

  require 0 <= position < 64 * bits.size, is_marked(bits, 0)
  require recent == (bits[word] <<% (63 - bit)) | (bits[max(word - 1, 0)] >> 1 >> bit)

  claim if recent == 0 {
    position >= 63 and marks_before(bits, position - 63) == marks_before(bits, position + 1)
  } else {
    is_marked(bits, start) and marks_before(bits, start) + 1 == marks_before(bits, position + 1)
  }

  prove every at in max(position - 63, 0)..=position {
    is_marked(bits, at) == has_bit(recent, 63 - (position - at))
  } by {
    window_bit(bits[word], bits[max(word - 1, 0)], bit, position - at)
  }

  if recent == 0 {
    zero_has_no_bits()
  } else {
    highest_bit(recent)
    no_marks(bits, start + 1, position + 1)
  }
}

proof fn last_mark(bits: [u64], word: Int) {
  require 0 <= word < bits.size, marks_before(bits, 64 * word) < marks_before(bits, 64 * word + 64)
  claim is_marked(bits, 64 * word + 63 - bits[word].leading_zeros())
  claim marks_before(bits, 64 * word + 63 - bits[word].leading_zeros()) + 1
    == marks_before(bits, 64 * word + 64)

  highest_bit(bits[word])
  no_marks(bits, 64 * word + 64 - bits[word].leading_zeros(), 64 * word + 64)
}

// ## From marks to symbols

proof fn marks_before_start(bits: [u64], lengths: [Int], index: Int) {
  require every length in lengths { length >= 1 }
  require marks_starts(bits, lengths), 0 <= index <= lengths.size
  decreases index
  claim marks_before(bits, start_of(lengths, index)) == index

  if index > 0 {
    marks_before_start(bits, lengths, index - 1)
    no_marks(bits, start_of(lengths, index - 1) + 1, start_of(lengths, index))
  }
}

proof fn nearest_mark_is_place(
  bits: [u64],
  lengths: [Int],
  position: Int,
  index: Int,
  offset: Int,
) {
  require every length in lengths { length >= 1 }
  require marks_starts(bits, lengths), 0 <= offset <= position < lengths.sum()
  require is_marked(bits, position - offset)
  require marks_before(bits, position - offset) == index == marks_before(bits, position + 1) - 1
  claim is_place(lengths, position, index, offset)

  marks_before_start(bits, lengths, lengths.size)
  start = start_of(lengths, index)
  marks_grow(bits, position - offset + 1, start)
  if index + 1 < lengths.size {
    marks_grow(bits, start_of(lengths, index + 1) + 1, position + 1)
  }
}
