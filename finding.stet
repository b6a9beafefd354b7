// Finding a row of a touch by its bells.
//
// A touch's index has an entry for each row that may be the first with its bells: the hash of those
// bells, plus the row's number. The entries are sorted, so the rows to try come just after a hash,
// earliest first. The bells themselves are only in the grammar, and are checked there.

part of peal

import fnv
import ./notation
import ./repeats

// A row's number, and the position of its first stroke.
pub data FoundRow { row: Int, position: Int }

pub data BadRow {}

BadRow is Shown {
  fn text(self) -> Text {
    "a row needs each of the touch's bells just once, and nothing else"
  }
}

// Finds the first whole row with the bells that are written, as in "15623478". Returns none if
// it's never rung, or if the grammar is of bare strokes.
pub fn Grammar.find_row(self, text: Str) -> FoundRow? fails BadRow {
  outline = try @outline
  wanted = notation.parse_row(text, outline.bells) else fail BadRow {}
  hash = row_hash(wanted)
  for entry in @row_index[@row_index.partition_point(entry => entry < hash)..] {
    row = entry - hash
    position = try @row_start(row)  // If this is past the last row, so are the rest.
    if @strokes(position, outline.bells) == wanted { return FoundRow { row, position } }
  }

  none
}

// It has 62 bits, which leaves room to add any row's number.
fn row_hash(row: [u8]) -> Int { Int(fnv.hash_64(row) >> 2) }

// Makes bare strokes into a touch.
fn Grammar.set_outline(edit self, take outline: Outline) {
  var index = List<Int>(), from = 0
  for repeat in repeats.find(@symbols, @top, outline.bells) {
    @index_rows(outline.bells, from, repeat.from, edit index)
    from = repeat.to
  }

  @index_rows(outline.bells, from, outline.rows, edit index)
  index.sort_by_int(entry => entry)
  (@outline, @row_index) = (outline, index)
}

// Adds entries for the rows from..to. It reads a piece at a time, so that little is unpacked.
fn Grammar.index_rows(self, bells: BellCount, from: Int, to: Int, edit index: List<Int>) {
  var row = from
  while row < to {
    count = min(to - row, 1024)
    piece = @strokes(row * bells, count * bells) else panic("a touch has whole rows")
    for at in 0..count {
      index.push(row_hash(piece[at * bells..(at + 1) * bells]) + row + at)
    }

    row += count
  }
}
