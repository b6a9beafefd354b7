// What a touch knows besides its strokes: where its rows, leads and calls are.

import ./ringing { BellCount, Call }

pub type CallKind = bob | single

// `row` is the one just before the call's first change.
pub data Mark { kind: CallKind, row: Int }

pub type Outline {
  pub readonly bells: BellCount,
  pub readonly rows: Int,
  pub readonly lead_size: Int,  // The number of changes in a lead.
  pub readonly leads: Int,
  pub readonly calls: List<Mark>,
}
  claim are_leads(@leads, @lead_size, @rows)
  // Each call's first change is rung, and each call is in a later lead than the one before it.
  claim every call in @calls { 0 <= call.row < @rows - 1 }
  claim every at in 1..@calls.size {
    @calls[at - 1].row / @lead_size < @calls[at].row / @lead_size
  }

// Whether every lead has a row, and every row has a lead. The last lead may have one row extra.
pub spec fn are_leads(leads: Int, lead_size: Int, rows: Int) -> Bool {
  lead_size >= 1
    and if leads > 0 {
      (leads - 1) * lead_size < rows <= leads * lead_size + 1
    } else {
      leads == 0 and rows == 0
    }
}

// The outline of a calling's first `rows` rows. The sizes are numbers of changes.
pub fn Outline.of(
  bells: BellCount,
  rows: Int,
  calling: [Call],
  lead_size: Int,
  bob_size: Int,
  single_size: Int,
) -> Outline {
  proved require are_leads(calling.size, lead_size, rows)
  proved require 1 <= bob_size <= lead_size, 1 <= single_size <= lead_size

  var calls = List<Mark>()
  for lead, call in calling {
    lead_end = (lead + 1) * lead_size
    mark = match call {
      :plain => continue
      :bob => Mark { kind: :bob, row: lead_end - bob_size }
      :single => Mark { kind: :single, row: lead_end - single_size }
    }

    if mark.row < rows - 1 { calls.push(mark) }
  }

  Outline { bells, rows, lead_size, leads: calling.size, calls }
}

// A calling's final row belongs to its last lead, though it could start another.
pub fn Outline.lead_of(self, row: Int) -> Int { min(row / @lead_size, @leads - 1) }

// The numbers that an outline is saved as.
pub fn Outline.numbers(self) -> List<Int> {
  var numbers: List<Int> = [@bells, @rows, @lead_size, @leads]
  for call in @calls { numbers.extend([Int(call.kind), call.row]) }
  numbers
}

// Undoes `numbers`. Returns none if they don't fit a touch of that many strokes.
pub fn Outline.from_numbers(numbers: [Int], strokes: Int) -> Outline? {
  [stated_bells, rows, lead_size, leads, ..] = numbers else return none
  bells = try BellCount.of(stated_bells)
  if numbers.size % 2 != 0 or rows.checked_mul(bells) != strokes { return none }
  if not leads_fit(leads, lead_size, rows) { return none }

  var calls = List<Mark>()
  for call in 0..(numbers.size - 4) / 2 {
    kind = try CallKind.all.get(numbers[4 + 2 * call])
    row = numbers[5 + 2 * call]
    if row < 0 or row >= rows - 1 { return none }
    if calls.last() is some(last) and last.row / lead_size >= row / lead_size { return none }
    calls.push(Mark { kind, row })
  }

  Outline { bells, rows, lead_size, leads, calls }
}

fn leads_fit(leads: Int, lead_size: Int, rows: Int) -> Bool {
  claim result == are_leads(leads, lead_size, rows)

  if lead_size < 1 or leads < 0 { return false }
  if leads == 0 { return rows == 0 }
  changes = i128(leads) * lead_size
  changes - lead_size < rows <= changes + 1
}
