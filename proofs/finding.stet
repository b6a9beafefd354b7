// What a touch's index of rows has to hold, and why that's enough to find any row.

part of peal

spec fn entry_of(strokes: [u8], bells: BellCount, row: Int) -> Int {
  row_hash(row_in(strokes, bells, row)) + row
}

// Whether there's an entry for each of the first `rows` rows, unless it's a repeat.
spec fn indexes(index: [Int], strokes: [u8], bells: BellCount, rows: Int) -> Bool {
  every row in 0..rows {
    if is_first(strokes, bells, row) { index.has(entry_of(strokes, bells, row)) }
  }
}

// If none of the first `rows` rows is the first with some bells, then none has them at all.
proof fn no_first_row(strokes: [u8], bells: BellCount, wanted: [u8], rows: Int) {
  require every row in 0..rows {
    if is_first(strokes, bells, row) { row_in(strokes, bells, row) != wanted }
  }

  decreases max(rows, 0)
  claim every row in 0..rows { row_in(strokes, bells, row) != wanted }

  if rows > 0 { no_first_row(strokes, bells, wanted, rows - 1) }
}

// Once the entries below `hash + rows` have been tried, the bells aren't in the first `rows` rows.
proof fn none_before(
  index: [Int],
  strokes: [u8],
  bells: BellCount,
  wanted: [u8],
  tried: Int,
  rows: Int,
) {
  require wanted.size == bells, 0 <= tried <= index.size, indexes(index, strokes, bells, rows)
  require every at in 0..tried {
    row_in(strokes, bells, index[at] - row_hash(wanted)) != wanted
  }

  require every at in tried..index.size { index[at] >= row_hash(wanted) + rows }
  claim every row in 0..rows { row_in(strokes, bells, row) != wanted }

  no_first_row(strokes, bells, wanted, rows)
}
