// What a touch's index of rows has to hold, and why that's enough to find any row.

part of peal

spec fn digit_at(key: u64, place: Int) -> u8 {
  if 0 <= place < 16 { u8.wrap(key >> (4 * place)) & 15 } else { 0 }
}

spec fn key_at(strokes: [u8], bells: BellCount, row: Int) -> Int {
  index_key(row_in(strokes, bells, row))
}

// Whether each entry is of one of the first `rows` rows, and each of those has an entry unless it's
// a repeat.
spec fn indexes(index: [IndexEntry], strokes: [u8], bells: BellCount, rows: Int) -> Bool {
  (every entry in index {
    0 <= entry.row < rows and entry.key == key_at(strokes, bells, entry.row)
  })
    and every row in 0..rows {
      if is_first(strokes, bells, row) {
        any entry in index { entry.row == row }
      }
    }
}

spec fn rows_rise(index: [IndexEntry]) -> Bool {
  every later in 0..index.size {
    every earlier in 0..later { index[earlier].row < index[later].row }
  }
}

spec fn is_in_order(index: [IndexEntry]) -> Bool {
  index.sorted((a, b) => a.key < b.key or a.key == b.key and a.row < b.row)
}

// This is why an entry's bells needn't be played to check them.
proof fn key_fixes_row(one: [u8], other: [u8], bells: BellCount) {
  require one.size == bells == other.size, are_bells(one, bells), are_bells(other, bells)
  claim if index_key(one) == index_key(other) { one == other }
}

// If none of the first `rows` rows is the first with some bells, then none has them at all.
proof fn no_first_row(strokes: [u8], bells: BellCount, wanted: [u8], rows: Int) {
  require every row in 0..rows {
    if is_first(strokes, bells, row) { row_in(strokes, bells, row) != wanted }
  }

  decreases max(rows, 0)
  claim every row in 0..rows { row_in(strokes, bells, row) != wanted }

  if rows > 0 { no_first_row(strokes, bells, wanted, rows - 1) }
}

// The first entry with some bells' key is of the first row with those bells. If there's no such
// entry, there's no such row.
proof fn search_is_right(
  index: [IndexEntry],
  strokes: [u8],
  bells: BellCount,
  rows: Int,
  wanted: [u8],
  at: Int,
) {
  require strokes.size == rows * bells, are_bells(strokes, bells)
  require indexes(index, strokes, bells, rows), is_in_order(index)
  require wanted.size == bells, are_bells(wanted, bells), 0 <= at <= index.size
  require every other, entry in index { (entry.key < index_key(wanted)) == (other < at) }
  claim if at < index.size and index[at].key == index_key(wanted) {
    row_in(strokes, bells, index[at].row) == wanted
      and every row in 0..index[at].row { row_in(strokes, bells, row) != wanted }
  } else {
    every row in 0..rows { row_in(strokes, bells, row) != wanted }
  }

  if at < index.size and index[at].key == index_key(wanted) {
    key_fixes_row(row_in(strokes, bells, index[at].row), wanted, bells)
    no_first_row(strokes, bells, wanted, index[at].row)
  } else {
    no_first_row(strokes, bells, wanted, rows)
  }
}
