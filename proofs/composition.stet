// What a composition says should be rung, and why `ring` rings just that.

part of composition

// ## What it says

// The change at a step of a lead. A call replaces as many of the last changes as it has.
spec fn Composition.change_at(self, lead: Int, step: Int) -> Change {
  claim is_change(result, @bells)

  to_go = @lead.size - step
  from_call = match @calling.get(lead) else :plain {
    :plain => none
    :bob => @bob.get(@bob.size - to_go)
    :single => @single.get(@single.size - to_go)
  }

  from_call else @lead.get(step) else 0
}

// Row 0 is rounds, and each change adds a row.
spec fn Composition.row(self, number: Int) -> [u8] {
  decreases number
  claim result.size == @bells

  if number <= 0 { return rounds[..@bells] }
  before = @row(number - 1)
  change = @change_at((number - 1) / @lead.size, (number - 1) % @lead.size)
  range_list(0, @bells).map(place => before.get(source(change, place)) else 0)
}

spec fn Composition.all_differ(self, rows: Int) -> Bool {
  every later in 0..rows {
    every earlier in 0..later { @row(earlier) != @row(later) }
  }
}

// Whether a row is rounds, and comes up in the last lead.
spec fn Composition.is_closing(self, number: Int) -> Bool {
  number > (@calling.size - 1) * @lead.size and @row(number) == rounds[..@bells]
}

// Whether the calling goes as far as a row, with no repeat before it.
pub spec fn Composition.reaches(self, number: Int) -> Bool {
  0 < number <= @calling.size * @lead.size and @all_differ(number)
}

pub spec fn Composition.is_false_at(self, number: Int, repeats: Int) -> Bool {
  @reaches(number)
    and 0 <= repeats < number
    and @row(number) == @row(repeats)
    and not @is_closing(number)
}

// Whether the touch is true, and a row is its last.
spec fn Composition.ends_at(self, number: Int) -> Bool {
  @reaches(number)
    and (@is_closing(number) or number == @calling.size * @lead.size and @all_differ(number + 1))
}

spec fn Composition.has_rows(self, strokes: [u8], rows: Int) -> Bool {
  strokes.size == rows * @bells
    and every number in 0..rows { row_in(strokes, @bells, number) == @row(number) }
}

// Whether the touch is true, and these are all its strokes.
pub spec fn Composition.is_rung_as(self, strokes: [u8]) -> Bool {
  rows = strokes.size / @bells
  @has_rows(strokes, rows) and @ends_at(rows - 1)
}

// ## What follows for a ringer

pub proof fn true_is_never_false(given: Composition, strokes: [u8], number: Int, repeats: Int) {
  require given.is_rung_as(strokes)
  claim not given.is_false_at(number, repeats)

  last = strokes.size / given.bells - 1
  prove if given.is_closing(last) { given.row(0) == given.row(last) }
}

// This judges the strokes alone, as a listener would.
pub proof fn sounds_true(given: Composition, strokes: [u8]) {
  spec (bells, rows) = (given.bells, strokes.size / given.bells)

  require given.is_rung_as(strokes)

  claim row_in(strokes, bells, 0) == rounds[..bells]
  claim every row in 1..rows {
    can_follow(row_in(strokes, bells, row - 1), row_in(strokes, bells, row))
  } by {
    row_follows(given, row)
  }

  claim every later in 0..rows {
    every earlier in 0..later {
      row_in(strokes, bells, earlier) != row_in(strokes, bells, later)
        or earlier == 0 and later == rows - 1
    }
  }
}

proof fn row_follows(given: Composition, number: Int) {
  require number > 0
  claim can_follow(given.row(number - 1), given.row(number))

  sources(
    given.change_at((number - 1) / given.lead.size, (number - 1) % given.lead.size),
    given.bells,
  )
}

// ## Ringing it

spec fn Composition.is_at(self, row: Row, number: Int) -> Bool {
  row[..@bells] == @row(number) and every place in @bells..max_bells { row[place] == rounds[place] }
}

// A row with all 16 of its places.
spec fn Composition.whole_row(self, number: Int) -> Row {
  decreases number

  if number <= 0 { return rounds }
  changed(@whole_row(number - 1), @change_at((number - 1) / @lead.size, (number - 1) % @lead.size))
}

spec fn Composition.has_numbered(self, numbers: Map<Row, Int>) -> Bool {
  (every row, number in numbers { 0 <= number < numbers.size and row == @whole_row(number) })
    and every number in 0..numbers.size { numbers.has(@whole_row(number)) }
}

proof fn whole_row_is_row(given: Composition, number: Int) {
  decreases number
  claim given.is_at(given.whole_row(number), number)

  if number > 0 {
    whole_row_is_row(given, number - 1)
    sources(
      given.change_at((number - 1) / given.lead.size, (number - 1) % given.lead.size),
      given.bells,
    )
  }
}

proof fn same_rows(given: Composition, one: Int, other: Int) {
  claim (given.row(one) == given.row(other)) == (given.whole_row(one) == given.whole_row(other))

  whole_row_is_row(given, other)
}

proof fn next_row(given: Composition, lead: Int, step: Int, number: Int) {
  spec size = given.lead.size

  require 0 <= lead < given.calling.size, 0 <= step < size, number == lead * size + step + 1

  claim 0 < number <= given.calling.size * size
  claim given.whole_row(number) == changed(given.whole_row(number - 1), given.change_at(lead, step))
  claim given.whole_row(number)[..given.bells] == given.row(number)
  claim given.is_closing(number)
    == (lead == given.calling.size - 1 and given.whole_row(number) == rounds)

  whole_row_is_row(given, number)
}

proof fn looked_up(given: Composition, numbers: Map<Row, Int>) {
  spec number = numbers.size

  require given.has_numbered(numbers), given.all_differ(number)

  claim if numbers.get(given.whole_row(number)) is some(repeats) {
    0 <= repeats < number and given.row(repeats) == given.row(number)
  } else {
    given.all_differ(number + 1)
  }

  prove every earlier in 0..number {
    (given.row(earlier) == given.row(number))
      == (given.whole_row(earlier) == given.whole_row(number))
  } by {
    same_rows(given, earlier, number)
  }
}

proof fn one_more_row(given: Composition, strokes: [u8], rows: Int) {
  require rows >= 0, given.has_rows(strokes, rows)
  claim given.has_rows(strokes + given.row(rows), rows + 1)
  claim (strokes.size + given.bells) / given.bells == rows + 1
}
