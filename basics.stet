// The basics of all ringing, whether it's composed or invented: bells, rows and changes.
//
// A row has each bell once. Bells are numbered from 1, the treble, and places from 0.

part proofs/basics

import ./meaning { are_bells }

// Fewer than four leaves no room for a call, and the largest rings in towers have 16.
pub const min_bells = 4
pub const max_bells = 16
pub type BellCount = Int where min_bells <= it <= max_bells

// How each bell is written in a row, and each place in notation.
pub const bell_letters = "1234567890ETABCD"

// The places beyond the bells that are rung never move.
pub type Row = [u8; max_bells]
pub const rounds: Row = [1, 2, 3, 4, 5, 6, 7, 8, 9, 10, 11, 12, 13, 14, 15, 16]

// Bit n swaps the bells in places n and n + 1. No two neighboring bits are set.
pub type Change = u16

// How a lead ends. A calling has one of these for each lead, and only a bob or a single is a call.
pub type LeadEnding = plain | bob | single

pub fn changed(row: Row, change: Change) -> Row {
  claim if is_change(change, max_bells) {
    every place in 0..max_bells { result[place] == row[source(change, place)] }
  }

  var next = row
  for place in 0..max_bells - 1 {
    invariant if is_change(change, max_bells) {
      every other in 0..max_bells {
        next[other]
          == row[
            if min(other, source(change, other)) < place { source(change, other) } else { other }
          ]
      }
    }

    if (change >> place) & 1 == 1 { next.swap(place, place + 1) }
  }

  next
}

// A row of some strokes by its number, or nothing if it isn't all there.
pub spec fn row_in(strokes: [u8], bells: Int, row: Int) -> [u8] {
  if 0 <= row * bells <= row * bells + bells <= strokes.size {
    strokes[row * bells..row * bells + bells]
  } else {
    []
  }
}

// Whether a row is the one before it, with some pairs of neighbors swapped.
pub spec fn can_follow(before: [u8], row: [u8]) -> Bool {
  row.size == before.size and every place, bell in row {
    bell == before[place]
      or place > 0 and bell == before[place - 1] and row[place - 1] == before[place]
      or place + 1 < row.size and bell == before[place + 1] and row[place + 1] == before[place]
  }
}
