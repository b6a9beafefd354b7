// Finding a row of a touch by its bells.
//
// A touch's index has an entry for each row that may be the first with its bells. An entry's key
// spells those bells in full, and the entries are sorted by key and then by row. So one binary
// search gives the answer, and no stroke is played.

part of peal

import ./notation
import ./repeats { is_first }

// A row's number, and the position of its first stroke.
pub data FoundRow { row: Int, position: Int }

pub data BadRow {}

BadRow is Shown {
  fn text(self) -> Text {
    "a row needs each of the touch's bells just once, and nothing else"
  }
}

// Finds the first whole row with the bells that are written, as in "15623478". Returns none if
// it's never rung, or if the grammar is of bare strokes.
pub fn Grammar.find_row(self, text: Str) -> FoundRow? fails BadRow {
  claim fails == (@bell_count() is some(bells) and not notation.is_written_row(text.bytes, bells))
  claim if @bell_count() is none { succeeds and result is none }
  claim if succeeds and @outline() is some(outline) {
    wanted = notation.bells_of(text.bytes)
    if result is some(found) {
      0 <= found.row < outline.rows
        and found.position == found.row * outline.bells
        and row_in(@sequence(), outline.bells, found.row) == wanted
        and every row in 0..found.row { row_in(@sequence(), outline.bells, row) != wanted }
    } else {
      every row in 0..outline.rows { row_in(@sequence(), outline.bells, row) != wanted }
    }
  }

  claim never panics
  claim terminates

  TouchParts { outline, row_index } = try @touch_parts
  wanted = notation.parse_row(text, outline.bells) else fail BadRow {}
  key = index_key(wanted)
  at = row_index.partition_point(entry => entry.key < key)
  proof search_is_right(row_index, @sequence(), outline.bells, outline.rows, wanted, at)
  entry = try row_index.get(at)
  if entry.key != key { return none }
  FoundRow { row: entry.row, position: entry.row * outline.bells }
}

data IndexEntry { key: Int, row: Int }

// How the index holds a row. A row that's played or typed has only the touch's own places, so it
// can't be loaded as 16 bytes, as it is for ringing.stet's `tried_key`. Instead, the nth four bits
// are the nth place's bell, which is how the proof shows that no two rows share a key.
fn index_key(row: [u8]) -> Int {
  proved require row.size <= basics.max_bells
  claim every place, bell in row { digit_at(u64.wrap(result), place) == bell & 15 }

  var key: u64 = 0
  for place, bell in row { key |= u64(bell & 15) << (4 * place) }
  Int.wrap(key)
}

// Works out the index of strokes that are about to become a touch.
fn Grammar.make_row_index(self, bells: BellCount, rows: Int) -> List<IndexEntry> {
  proved require @size == rows * bells
  claim is_in_order(result) and indexes(result, @sequence(), bells, rows)

  prove @sequence().size == @size
  var index = List<IndexEntry>(), from = 0
  for repeat in repeats.find(@symbols, @top, bells) {
    @index_rows(bells, from, repeat.from, edit index)
    from = repeat.to
  }

  @index_rows(bells, from, rows, edit index)
  index.sort_by_int(entry => entry.key)  // It's stable, so a key's earliest row stays first.
  index
}

// Adds entries for the rows from..to. It reads a piece at a time, so that little is unpacked.
fn Grammar.index_rows(self, bells: BellCount, from: Int, to: Int, edit index: List<IndexEntry>) {
  proved require 0 <= from <= to, to * bells <= @size
  proved require indexes(index, @sequence(), bells, from), rows_rise(index)
  claim indexes(index, @sequence(), bells, to) and rows_rise(index)

  var row = from
  while row < to {
    invariant 0 <= row <= to and indexes(index, @sequence(), bells, row) and rows_rise(index)

    count = min(to - row, 1024)
    piece = @strokes(row * bells, count * bells) else panic("a touch has whole rows")
    for at in 0..count {
      invariant indexes(index, @sequence(), bells, row + at) and rows_rise(index)

      index.push(IndexEntry { key: index_key(piece[at * bells..(at + 1) * bells]), row: row + at })
    }

    row += count
  }
}
