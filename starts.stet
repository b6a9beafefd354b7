// Finds the top-level symbol that has a given stroke.

import ./rules { Symbol }
import ./spelling { Word, length, lengths_of }

// Marks take 1.25 bits for each stroke, so with longer symbols than this a list is smaller.
const longest_marked_mean = 51

// The marks are counted in 32 bits.
const max_marked = 1 << 31

pub type Starts = marked(Marks) | listed(List<Int>)

// A bit for each stroke, which is set where a symbol starts, and the number of starts before each
// pair of words.
type Marks { bits: List<u64>, counts: List<u32> }

// Indexes the top level, or returns none if its lengths don't add up to `size`.
pub inline fn Starts.of(top: [Symbol], words: [Word], size: Int) -> Starts? {
  require size >= 0
  proved require every symbol in top { symbol < words.size and length(words[symbol]) >= 1 }
  claim (result is not none) == (lengths_of(top, words).sum() == size)

  if size / longest_marked_mean >= top.size or size > max_marked {
    return :listed(try list_starts(top, words, size))
  }

  bits = try mark_starts(top, words, size)
  :marked(Marks { counts: running_counts(bits), bits })
}

inline fn list_starts(top: [Symbol], words: [Word], size: Int) -> List<Int>? {
  spec lengths = lengths_of(top, words)

  proved require every symbol in top { symbol < words.size and length(words[symbol]) >= 1 }
  claim (result is not none) == (lengths.sum() == size)

  var starts = List.filled(top.size, 0), start = 0
  for index, symbol in top {
    invariant start == lengths[..index].sum()

    starts[index] = start
    start = start.checked_add(length(words[symbol])) else return none
  }

  if start == size { starts } else { none }
}

inline fn mark_starts(top: [Symbol], words: [Word], size: Int) -> List<u64>? {
  spec lengths = lengths_of(top, words)

  require 0 <= size <= max_marked
  proved require every symbol in top { symbol < words.size and length(words[symbol]) >= 1 }
  claim (result is not none) == (lengths.sum() == size)
  claim if result is some(bits) { bits.size == size.ceil_div(64) }

  // The word that's being marked is kept in a register, so that no store has to be read back.
  var bits = List.filled(size.ceil_div(64), u64(0)), word: u64 = 0, word_at = 0, start = 0
  for index, symbol in top {
    invariant start == lengths[..index].sum()

    if start >= size { return none }
    word = (if start >> 6 == word_at { word } else { 0 }) | (u64(1) << (start & 63))
    word_at = start >> 6
    bits[word_at] = word
    start = start.checked_add(length(words[symbol])) else return none
  }

  if start == size { bits } else { none }
}

simd fn running_counts(bits: [u64]) -> List<u32> {
  require bits.size <= max_marked / 64

  var counts = List.filled(bits.size.ceil_div(2), u32(0)), count = 0
  for pair in 1..counts.size {
    count += bits[2 * pair - 2].count_ones() + bits[2 * pair - 1].count_ones()
    counts[pair] = u32(count)
  }

  counts
}

// Returns the index of the symbol that has a stroke, and the stroke's offset within it.
pub inline fn Starts.locate(self, position: Int) -> (Size, Int) {
  match self {
    :marked(marks) => marks.locate(position)
    :listed(starts) => search(starts, position)
  }
}

// Returns an index a little before the one that `locate` will, from a table that's likelier to be
// in the cache. It's only a hint for prefetching.
pub inline fn Starts.near(self, position: Int) -> Int {
  if self is :marked(marks) { marks.counts[position >> 7] } else { 0 }
}

fn search(starts: [Int], position: Int) -> (Size, Int) {
  index = starts.partition_point(start => start <= position) - 1
  (index, position - starts[index])
}

inline fn Marks.locate(self, position: Int) -> (Size, Int) {
  (word, bit) = (position >> 6, position & 63)
  so_far = @bits[word] <<% (63 - bit)
  before = @bits[max(word - 1, 0)]
  index = Int(@counts[word >> 1]) + (word & 1) * before.count_ones() + so_far.count_ones() - 1

  // The marks of the 64 strokes that end at the position. In the first word `before` is wrong, but
  // there the first stroke's mark is nearer.
  recent = so_far | (before >> 1 >> bit)
  (index, if recent != 0 { recent.leading_zeros() } else { position - @start_of_long(index) })
}

// A symbol of over 64 strokes is the last to start in its word.
fn Marks.start_of_long(self, index: Int) -> Int {
  pair = @counts.partition_point(count => count <= index) - 1
  word = 2 * pair + Int(Int(@counts[pair]) + @bits[2 * pair].count_ones() <= index)
  64 * word + 63 - @bits[word].leading_zeros()
}
