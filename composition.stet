// A real method with a calling: reads it as a ringer writes it, and rings it.

part proofs/composition

import ./basics {
  BellCount, Change, LeadEnding, Row, can_follow, changed, is_change, max_bells, min_bells, rounds,
  row_in, source, sources,
}
import ./notation { are_changes }
import ./stroke_limit { TooLong }

// The first input that's bad, in this order.
pub type BadInput = bells | lead | bob | single | calling

BadInput is Shown {
  fn text(self) -> Text {
    match self {
      :bells => "the number of bells has to be from {min_bells} to {max_bells}"
      :lead => "the lead isn't place notation for that many bells"
      :bob | :single =>
        "the {@name} isn't place notation for that many bells, or is longer than the lead"
      :calling => "the calling needs a p, b or s for each lead, and at least one"
    }
  }
}

// `row` is the first to repeat another, and `repeats` is that earlier row.
pub data FalseTouch { row: Int, repeats: Int }

FalseTouch is Shown {
  fn text(self) -> Text { "the touch is false, as row {@row} repeats row {@repeats}" }
}

pub type Composition {
  pub readonly bells: BellCount,
  pub readonly lead: List<Change>,
  pub readonly bob: List<Change>,
  pub readonly single: List<Change>,
  pub readonly calling: List<LeadEnding>,
}
  claim are_changes(@lead, @bells) and are_changes(@bob, @bells) and are_changes(@single, @bells)
  claim @bob.size <= @lead.size and @single.size <= @lead.size and @calling.size >= 1

pub fn parse(bells: Int, lead: Str, bob: Str, single: Str, calling: Str) -> Composition
    fails BadInput {
  claim never panics  // Whatever a ringer types is either read or refused.

  count = BellCount.of(bells) else fail :bells
  plain = notation.parse(lead, count) else fail :lead
  Composition {
    bells: count,
    lead: plain,
    bob: parse_call(bob, count, plain.size) else fail :bob,
    single: parse_call(single, count, plain.size) else fail :single,
    calling: parse_calling(calling) else fail :calling,
  }
}

fn parse_call(text: Str, bells: BellCount, lead_size: Int) -> List<Change>? {
  changes = try notation.parse(text, bells)
  if changes.size <= lead_size { changes } else { none }
}

fn parse_calling(text: Str) -> List<LeadEnding>? {
  var calling = List<LeadEnding>()
  for letter in text.bytes {
    match letter {
      'p' => calling.push(:plain)
      'b' => calling.push(:bob)
      's' => calling.push(:single)
      ' ' => {}
      else => return none
    }
  }

  if calling.is_empty() { none } else { calling }
}

// The changes of a whole lead with a given ending.
fn Composition.lead_with(self, ending: LeadEnding) -> List<Change> {
  match ending {
    :plain => @lead
    :bob => @lead[..@lead.size - @bob.size] + @bob
    :single => @lead[..@lead.size - @single.size] + @single
  }
}

// Returns the strokes of every row. It gives up at the first row that takes them over `limit`.
pub fn Composition.ring(self, limit: Int) -> List<u8> fails FalseTouch | TooLong {
  claim if succeeds { @is_rung_as(result) and result.size <= limit }
  claim if fails FalseTouch(fault) { @is_false_at(fault.row, fault.repeats) }
  claim if fails TooLong(fault) {
    fault.strokes > limit and @reaches(fault.strokes / @bells - 1)
  }

  var row = rounds, strokes = rounds[..@bells].list(), numbers = Map<Row, Int>()
  numbers[rounds] = 0
  for lead, ending in @calling {
    // There's a row for rounds and for each change so far. They're as written, and all differ.
    invariant numbers.size == lead * @lead.size + 1
    invariant row == @whole_row(numbers.size - 1) and @has_rows(strokes, numbers.size)
    invariant @has_numbered(numbers) and @all_differ(numbers.size)

    for step, change in @lead_with(ending) {
      invariant numbers.size == lead * @lead.size + step + 1
      invariant row == @whole_row(numbers.size - 1) and @has_rows(strokes, numbers.size)
      invariant @has_numbered(numbers) and @all_differ(numbers.size)

      number = numbers.size
      row = changed(row, change)
      prove change == @change_at(lead, step)
      proof next_row(self, lead, step, number)
      proof looked_up(self, numbers)
      proof one_more_row(self, strokes, number)
      is_closing = lead == @calling.size - 1 and row == rounds
      if not is_closing and numbers.get(row) is some(repeats) {
        fail FalseTouch { row: number, repeats }
      }

      strokes.extend(row[..@bells])
      if strokes.size > limit { fail TooLong { strokes: strokes.size } }
      if is_closing { return strokes }
      numbers[row] = number
    }
  }

  strokes
}
