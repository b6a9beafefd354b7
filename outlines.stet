// What a touch knows besides its strokes: where its rows, leads and calls are.

import ./basics { BellCount, LeadEnding }
import ./format { are_leads, is_sound_call, is_sound_outline }

pub type CallKind = bob | single

// A call is a bob or a single that's rung. An outline lists it by the row just before its first
// change, and `peal.Call` is what's worked out from that for a caller.
pub data ListedCall { kind: CallKind, row: Int }

pub type Outline {
  pub readonly bells: BellCount,
  pub readonly rows: Int,
  pub readonly lead_size: Int,  // The number of changes in a lead.
  pub readonly leads: Int,
  pub readonly calls: List<ListedCall>,
}
  claim are_leads(@leads, @lead_size, @rows)
  // Each call's first change is rung, and each call is in a later lead than the one before it.
  claim every call in @calls { 0 <= call.row < @rows - 1 }
  claim every at in 1..@calls.size {
    @calls[at - 1].row / @lead_size < @calls[at].row / @lead_size
  }

// The bobs and singles of a calling whose first changes are rung.
pub spec fn calls_rung(
  calling: [LeadEnding],
  rows: Int,
  lead_size: Int,
  bob_size: Int,
  single_size: Int,
) -> [ListedCall] {
  ending = calling.last() else return []
  earlier = calls_rung(calling[..calling.size - 1], rows, lead_size, bob_size, single_size)
  row = calling.size * lead_size - if ending is :bob { bob_size } else { single_size }
  if ending is :plain or not 0 <= row < rows - 1 <= Int.max_value() { return earlier }
  earlier + [ListedCall { kind: if ending is :bob { :bob } else { :single }, row }]
}

// The outline of a calling's first `rows` rows. The sizes are numbers of changes.
pub fn Outline.of(
  bells: BellCount,
  rows: Int,
  calling: [LeadEnding],
  lead_size: Int,
  bob_size: Int,
  single_size: Int,
) -> Outline {
  proved require are_leads(calling.size, lead_size, rows)
  proved require 1 <= bob_size <= lead_size, 1 <= single_size <= lead_size
  claim result.bells == bells and result.rows == rows
  claim result.lead_size == lead_size and result.leads == calling.size
  claim result.calls == calls_rung(calling, rows, lead_size, bob_size, single_size)

  var calls = List<ListedCall>()
  for lead, ending in calling {
    invariant every earlier in calls {
      0 <= earlier.row < rows - 1 and earlier.row / lead_size < lead
    }

    lead_end = (lead + 1) * lead_size
    call = match ending {
      :plain => continue
      :bob => ListedCall { kind: :bob, row: lead_end - bob_size }
      :single => ListedCall { kind: :single, row: lead_end - single_size }
    }

    if call.row < rows - 1 { calls.push(call) }
  }

  Outline { bells, rows, lead_size, leads: calling.size, calls }
}

// A calling's final row belongs to its last lead, though it could start another.
pub fn Outline.lead_of(self, row: Int) -> Int { min(row / @lead_size, @leads - 1) }

// The numbers that an outline is saved as.
pub spec fn Outline.numbers(self) -> [Int] {
  claim result.size == 4 + 2 * @calls.size
  claim every at, call in @calls {
    result[4 + 2 * at] == Int(call.kind) and result[5 + 2 * at] == call.row
  }

  [Int(@bells), @rows, @lead_size, @leads]
    + range_list(0, 2 * @calls.size).map(at => @call_number(at / 2, at % 2))
}

spec fn Outline.call_number(self, index: Int, field: Int) -> Int {
  call = @calls.get(index) else return 0
  if field == 0 { Int(call.kind) } else { call.row }
}

pub fn Outline.to_numbers(self) -> List<Int> {
  claim result == @numbers()
  claim every number in result { number >= 0 }

  var numbers: List<Int> = [@bells, @rows, @lead_size, @leads]
  for at, call in @calls {
    invariant numbers == @numbers()[..4 + 2 * at]

    numbers.extend([Int(call.kind), call.row])
  }

  numbers
}

// Undoes `to_numbers`. Returns none if they don't fit a touch of that many strokes.
pub fn Outline.from_numbers(numbers: [Int], strokes: Int) -> Outline? {
  claim (result is not none) == is_sound_outline(numbers, strokes)
  claim if result is some(outline) { outline.numbers() == numbers }

  [stated_bells, rows, lead_size, leads, ..] = numbers else return none
  bells = try BellCount.of(stated_bells)
  if numbers.size % 2 != 0 or rows.checked_mul(bells) != strokes { return none }
  if not leads_fit(leads, lead_size, rows) { return none }

  var calls = List<ListedCall>()
  for call in 0..(numbers.size - 4) / 2 {
    invariant calls.size == call and every at, listed in calls {
      is_sound_call(numbers, at)
        and numbers[4 + 2 * at] == Int(listed.kind)
        and numbers[5 + 2 * at] == listed.row
    }

    kind = try CallKind.all.get(numbers[4 + 2 * call])
    row = numbers[5 + 2 * call]
    if row < 0 or row >= rows - 1 { return none }
    if calls.last() is some(last) and last.row / lead_size >= row / lead_size { return none }
    calls.push(ListedCall { kind, row })
  }

  Outline { bells, rows, lead_size, leads, calls }
}

fn leads_fit(leads: Int, lead_size: Int, rows: Int) -> Bool {
  claim result == are_leads(leads, lead_size, rows)

  if lead_size < 1 or leads < 0 { return false }
  if leads == 0 { return rows == 0 }
  changes = i128(leads) * lead_size
  changes - lead_size < rows <= changes + 1
}

pub proof fn calls_rise(outline: Outline) {
  spec calls = outline.calls

  claim every later in 0..calls.size {
    every earlier in 0..later { calls[earlier].row < calls[later].row }
  }
}
