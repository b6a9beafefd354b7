// Looking up a touch's rows, leads and calls by number. Everything counts from 0. Each lookup gives
// none if it's out of range, or if the grammar is of bare strokes.

part of peal

import ./basics { BellCount, row_in }

pub type CallKind = outlines.CallKind

// `position` is the start of the row just before the call's first change.
pub data Call { kind: CallKind, lead: Int, position: Int }

// `next_call` is the number of the first call at or after the stroke.
pub data Location { lead: Int, row: Int, place: Int, next_call: Int? }

pub fn Grammar.bell_count(self) -> BellCount? { @outline()?.bells }

pub fn Grammar.row_count(self) -> Int? { @outline()?.rows }

pub fn Grammar.lead_count(self) -> Int? { @outline()?.leads }

pub fn Grammar.call_count(self) -> Int? { @outline()?.calls.size }

// Whether the touch ends in rounds, after one change or more.
pub fn Grammar.came_round(self) -> Bool? {
  claim if @outline() is some(outline) {
    last = row_in(@sequence(), outline.bells, outline.rows - 1)
    result == (outline.rows > 1 and last == basics.rounds[..outline.bells])
  } else {
    result is none
  }

  claim never panics

  outline = try @outline()
  if outline.rows <= 1 { return false }
  last = @strokes(@size - outline.bells, outline.bells) else panic("a touch has whole rows")
  last == basics.rounds[..outline.bells]
}

// Returns the position of a row's first stroke.
pub fn Grammar.row_start(self, row: Int) -> Int? {
  claim (result is not none) == (@row_count() is some(rows) and 0 <= row < rows)
  claim if result is some(start) and @outline() is some(outline) { start == row * outline.bells }
  claim never panics

  outline = try @outline()
  if 0 <= row < outline.rows { row * outline.bells } else { none }
}

// Returns the position of a lead's first stroke.
pub fn Grammar.lead_start(self, lead: Int) -> Int? {
  claim (result is not none) == (@lead_count() is some(leads) and 0 <= lead < leads)
  claim if result is some(start) and @outline() is some(outline) {
    start == lead * outline.lead_size * outline.bells
  }

  claim never panics

  outline = try @outline()
  if 0 <= lead < outline.leads { lead * outline.lead_size * outline.bells } else { none }
}

// Returns a bob or a single by its number. Only those whose first change is rung are counted.
pub fn Grammar.call(self, number: Int) -> Call? {
  claim (result is not none) == (@call_count() is some(calls) and 0 <= number < calls)
  claim if result is some(call) and @outline() is some(outline) {
    call.kind == outline.calls[number].kind
      and call.position == outline.calls[number].row * outline.bells
  }

  claim never panics

  outline = try @outline()
  ListedCall { kind, row } = try outline.calls.get(number)
  Call { kind, lead: outline.lead_of(row), position: row * outline.bells }
}

// Says where in the touch a stroke is.
pub fn Grammar.locate(self, position: Int) -> Location? {
  claim (result is not none) == (@row_count() is not none and 0 <= position < @size)
  claim if result is some(here) and @outline() is some(outline) {
    0 <= here.place < outline.bells and here.row * outline.bells + here.place == position
  }

  claim never panics

  outline = try @outline()
  if not 0 <= position < @size { return none }
  row = position / outline.bells
  passed = outline.calls.partition_point(call => call.row * outline.bells < position)
  Location {
    lead: outline.lead_of(row),
    row,
    place: position % outline.bells,
    next_call: if passed < outline.calls.size { passed } else { none },
  }
}
