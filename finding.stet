// Finding a row of a touch by its bells.
//
// A touch's index has an entry for each row that may be the first with its bells: the hash of those
// bells, plus the row's number. The entries are sorted, so the rows to try come just after a hash,
// earliest first. The bells themselves are only in the grammar, and are checked there.

part of peal

import cost
import fnv
import ./notation
import ./repeats { is_first }

// A row's number, and the position of its first stroke.
pub data FoundRow { row: Int, position: Int }

pub data BadRow {}

BadRow is Shown {
  fn text(self) -> Text {
    "a row needs each of the touch's bells just once, and nothing else"
  }
}

// Finds the first whole row with the bells that are written, as in "15623478". Returns none if
// it's never rung, or if the grammar is of bare strokes.
pub fn Grammar.find_row(self, text: Str) -> FoundRow? fails BadRow {
  claim fails == (@bell_count() is some(bells) and not notation.is_row(text.bytes, bells))
  claim if @bell_count() is none { succeeds and result is none }
  claim if succeeds and @outline is some(outline) {
    wanted = notation.bells_of(text.bytes)
    if result is some(found) {
      0 <= found.row < outline.rows
        and found.position == found.row * outline.bells
        and row_in(@sequence(), outline.bells, found.row) == wanted
        and every row in 0..found.row { row_in(@sequence(), outline.bells, row) != wanted }
    } else {
      every row in 0..outline.rows { row_in(@sequence(), outline.bells, row) != wanted }
    }
  }

  claim never panics
  claim terminates
  claim cost.steps() <= 1000  // However long the touch is, and whatever its rows and rules are.

  outline = try @outline
  bells = outline.bells
  wanted = notation.parse_row(text, bells) else fail BadRow {}
  hash = row_hash(wanted)
  for at in @row_index.partition_point(entry => entry < hash)..@row_index.size {
    invariant every tried in 0..at {
      row_in(@sequence(), bells, @row_index[tried] - hash) != wanted
    }

    row = @row_index[at] - hash
    proof none_before(@row_index, @sequence(), bells, wanted, at, min(row, outline.rows))
    position = try @row_start(row)  // If this is past the last row, so are the rest.
    if @strokes(position, bells) == wanted { return FoundRow { row, position } }
  }

  proof none_before(@row_index, @sequence(), bells, wanted, @row_index.size, outline.rows)
  none
}

// It has 62 bits, which leaves room to add any row's number.
fn row_hash(row: [u8]) -> Int { Int(fnv.hash_64(row) >> 2) }

// Makes bare strokes into a touch.
fn Grammar.set_outline(edit self, take outline: Outline) {
  proved require @size == outline.rows * outline.bells, are_bells(@sequence(), outline.bells)
  claim @outline == outline and @size == old @size
  claim identical(@symbols, old @symbols) and identical(@top, old @top)

  prove @sequence().size == @size
  var index = List<Int>(), from = 0
  for repeat in repeats.find(@symbols, @top, outline.bells) {
    @index_rows(outline.bells, from, repeat.from, edit index)
    from = repeat.to
  }

  @index_rows(outline.bells, from, outline.rows, edit index)
  index.sort_by_int(entry => entry)
  (@outline, @row_index) = (outline, index)
}

// Adds entries for the rows from..to. It reads a piece at a time, so that little is unpacked.
fn Grammar.index_rows(self, bells: BellCount, from: Int, to: Int, edit index: List<Int>) {
  proved require 0 <= from, to * bells <= @size, indexes(index, @sequence(), bells, from)
  claim indexes(index, @sequence(), bells, to)

  var row = from
  while row < to {
    invariant 0 <= row and indexes(index, @sequence(), bells, row)

    count = min(to - row, 1024)
    piece = @strokes(row * bells, count * bells) else panic("a touch has whole rows")
    for at in 0..count {
      invariant indexes(index, @sequence(), bells, row + at)

      index.push(row_hash(piece[at * bells..(at + 1) * bells]) + row + at)
    }

    row += count
  }
}
