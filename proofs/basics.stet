// What a change does to a row, and why ringing only has its own bells.

part of basics

// ## Changes

// The place that a bell comes from in a change.
pub spec fn source(change: Change, place: Int) -> Int {
  claim if 0 <= place < max_bells { 0 <= result < max_bells }

  if 0 <= place < max_bells - 1 and has_bit(change, place) { return place + 1 }
  if 0 < place < max_bells and has_bit(change, place - 1) { place - 1 } else { place }
}

// Whether a change only swaps separate pairs, in the places from..to.
pub spec fn swaps_within(change: Change, from: Int, to: Int) -> Bool {
  every place in 0..16 {
    not has_bit(change, place)
      or from <= place and place + 1 < to and not has_bit(change, place + 1)
  }
}

pub spec fn is_change(change: Change, bells: Int) -> Bool { swaps_within(change, 0, bells) }

pub proof fn sources(change: Change, bells: Int) {
  require is_change(change, bells), bells <= max_bells
  claim every place in 0..max_bells { source(change, source(change, place)) == place }
  claim every place in 0..max_bells {
    if place < bells { source(change, place) < bells } else { source(change, place) == place }
  }
}

// ## Rows

// Changes only move bells about, so rows that follow from rounds have no others.
pub proof fn has_own_bells(strokes: [u8], bells: BellCount, rows: Int) {
  require strokes.size == rows * bells, rows <= 0 or row_in(strokes, bells, 0) == rounds[..bells]
  require every row in 1..rows {
    can_follow(row_in(strokes, bells, row - 1), row_in(strokes, bells, row))
  }

  claim are_bells(strokes, bells)

  prove every at in 0..strokes.size { 1 <= strokes[at] <= bells } by {
    row_has_own_bells(strokes, bells, at / bells)
  }
}

proof fn row_has_own_bells(strokes: [u8], bells: BellCount, last: Int) {
  require last >= 0, row_in(strokes, bells, 0) == rounds[..bells]
  require every row in 1..last + 1 {
    can_follow(row_in(strokes, bells, row - 1), row_in(strokes, bells, row))
  }

  decreases last
  claim are_bells(row_in(strokes, bells, last), bells)

  if last > 0 { row_has_own_bells(strokes, bells, last - 1) }
}
