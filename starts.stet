// Finds the top-level symbol that has a given stroke.

part proofs/starts

import ./rules { Symbol }
import ./spelling { Word, length, lengths_of }

// Marks take 1.25 bits for each stroke, so with longer symbols than this a list is smaller.
const longest_marked_mean = 51

// The marks are counted in 32 bits.
const max_marked = 1 << 31

// `lengths` has each top-level symbol's length. Only proofs read it, so it takes no memory.
pub type Starts { index: Index, pub readonly lengths: ProofOnly<List<Int>> }
  claim every length in @lengths { length >= 1 }
  claim match @index {
    :marked(marks) => marks_starts(marks.bits, @lengths)
    :listed(starts) => lists_starts(starts, @lengths)
  }

type Index = marked(Marks) | listed(List<Int>)

// A bit for each stroke, which is set where a symbol starts, and the number of starts before each
// pair of words.
type Marks { bits: List<u64>, counts: List<u32> }
  claim @counts.size == (@bits.size + 1) / 2
  claim every pair, count in @counts { count == marks_before(@bits, 128 * pair) }

// The position of a top-level symbol's first stroke.
pub spec fn start_of(lengths: [Int], index: Int) -> Int {
  lengths[..index.clamp(0, lengths.size)].sum()
}

// Indexes the top level, or returns none if its lengths don't add up to `size`.
pub inline fn Starts.of(top: [Symbol], words: [Word], size: Int) -> Starts? {
  require size >= 0
  proved require every symbol in top { symbol < words.size and length(words[symbol]) >= 1 }
  claim (result is not none) == (lengths_of(top, words).sum() == size)
  claim if result is some(starts) { starts.lengths == lengths_of(top, words) }

  lengths: ProofOnly<List<Int>> = proof_only(lengths_of(top, words))
  if size / longest_marked_mean >= top.size or size > max_marked {
    return Starts { index: :listed(try list_starts(top, words, size)), lengths }
  }

  bits = try mark_starts(top, words, size)
  Starts { index: :marked(Marks { counts: running_counts(bits), bits }), lengths }
}

inline fn list_starts(top: [Symbol], words: [Word], size: Int) -> List<Int>? {
  spec lengths = lengths_of(top, words)

  proved require every symbol in top { symbol < words.size and length(words[symbol]) >= 1 }
  claim (result is not none) == (lengths.sum() == size)
  claim if result is some(starts) { lists_starts(starts, lengths) }

  var starts = List.filled(top.size, 0), start = 0
  for index, symbol in top {
    invariant start == lengths[..index].sum()

    starts[index] = start
    start = start.checked_add(length(words[symbol])) else return none
  }

  if start == size { starts } else { none }
}

inline fn mark_starts(top: [Symbol], words: [Word], size: Int) -> List<u64>? {
  spec lengths = lengths_of(top, words)

  require 0 <= size <= max_marked
  proved require every symbol in top { symbol < words.size and length(words[symbol]) >= 1 }
  claim (result is not none) == (lengths.sum() == size)
  claim if result is some(bits) {
    bits.size == size.ceil_div(64) and marks_starts(bits, lengths)
  }

  // The word that's being marked is kept in a register, so that no store has to be read back.
  var bits = List.filled(size.ceil_div(64), u64(0)), word: u64 = 0, word_at = 0, start = 0
  for index, symbol in top {
    invariant start == lengths[..index].sum()
    invariant bits.size == size.ceil_div(64) and 0 <= word_at <= start >> 6
    invariant word_at >= bits.size or word == bits[word_at]
    invariant every later in word_at + 1..bits.size { bits[later] == 0 }
    invariant marks_up_to(bits, lengths, index)  // Just the symbols so far are marked.

    if start >= size { return none }
    spec before = bits
    word = (if start >> 6 == word_at { word } else { 0 }) | (u64(1) << (start & 63))
    word_at = start >> 6
    bits[word_at] = word
    proof one_more_mark(before, bits, lengths, index)
    start = start.checked_add(length(words[symbol])) else return none
  }

  if start == size { bits } else { none }
}

simd fn running_counts(bits: [u64]) -> List<u32> {
  require bits.size <= max_marked / 64
  claim result.size == (bits.size + 1) / 2
  claim every pair, count in result { count == marks_before(bits, 128 * pair) }

  var counts = List.filled(bits.size.ceil_div(2), u32(0)), count = 0
  for pair in 1..counts.size {
    invariant count == marks_before(bits, 128 * (pair - 1))
    invariant every done in 0..min(pair, counts.size) {
      counts[done] == marks_before(bits, 128 * done)
    }

    proof { word_of_marks(bits, 2 * pair - 2) }

    count += bits[2 * pair - 2].count_ones() + bits[2 * pair - 1].count_ones()
    counts[pair] = u32(count)
  }

  counts
}

pub spec fn is_place(lengths: [Int], position: Int, index: Int, offset: Int) -> Bool {
  0 <= index < lengths.size
    and 0 <= offset < lengths[index]
    and start_of(lengths, index) + offset == position
}

// Returns the index of the symbol that has a stroke, and the stroke's offset within it.
pub inline fn Starts.locate(self, position: Int) -> (Size, Int) {
  proved require 0 <= position < @lengths.sum()
  claim is_place(@lengths, position, result.0, result.1)

  match @index {
    :marked(marks) => {
      (index, offset) = marks.locate(position)
      proof nearest_mark_is_place(marks.bits, @lengths, position, index, offset)
      (index, offset)
    }
    :listed(starts) => search(starts, position)
  }
}

// Returns an index a little before the one that `locate` will, from a table that's likelier to be
// in the cache. It's only a hint for prefetching.
pub inline fn Starts.near(self, position: Int) -> Int {
  if @index is :marked(marks) { marks.counts[position >> 7] } else { 0 }
}

fn search(starts: [Int], position: Int) -> (Size, Int) {
  index = starts.partition_point(start => start <= position) - 1
  (index, position - starts[index])
}

inline fn Marks.locate(self, position: Int) -> (Size, Int) {
  proved require 0 <= position < 64 * @bits.size, is_marked(@bits, 0)
  claim result.0 == marks_before(@bits, position + 1) - 1
  claim 0 <= result.1 <= position and is_marked(@bits, position - result.1)
  claim marks_before(@bits, position - result.1) == result.0

  (word, bit) = (position >> 6, position & 63)
  so_far = @bits[word] <<% (63 - bit)
  before = @bits[max(word - 1, 0)]
  index = Int(@counts[word >> 1]) + (word & 1) * before.count_ones() + so_far.count_ones() - 1

  // The marks of the 64 strokes that end at the position. In the first word `before` is wrong, but
  // there the first stroke's mark is nearer.
  recent = so_far | (before >> 1 >> bit)
  proof counted_marks(self, position)
  proof recent_marks(@bits, position, recent)
  if recent != 0 { return (index, recent.leading_zeros()) }
  (index, position - @start_of_long(index, proof_only(position)))
}

// A symbol of over 64 strokes is the last to start in its word.
fn Marks.start_of_long(self, index: Int, position: ProofOnly<Int>) -> Int {
  proved require 63 <= position < 64 * @bits.size, index >= 0
  proved require marks_before(@bits, position - 63)
    == index + 1
    == marks_before(@bits, position + 1)
  claim 0 <= result <= position
    and is_marked(@bits, result)
    and marks_before(@bits, result) == index

  pair = @counts.partition_point(count => count <= index) - 1
  word = 2 * pair + Int(Int(@counts[pair]) + @bits[2 * pair].count_ones() <= index)
  proof word_of_marks(@bits, 2 * pair)
  proof marks_grow(@bits, position - 63, 64 * word)

  prove marks_before(@bits, 64 * word + 64) == index + 1
  proof last_mark(@bits, word)
  64 * word + 63 - @bits[word].leading_zeros()
}
