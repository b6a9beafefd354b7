// Why no row repeats, although the search for calls only remembers each lead's first and last rows.

part of ringing

// ## One lead

// The treble hunts to the back, some other bells swap, and the same changes come in reverse.
spec fn is_lead(changes: [Change], bells: Int) -> Bool {
  1 <= bells <= max_bells
    and changes.size == 2 * bells - 1
    and (every change in changes { is_change(change, bells) })
    and (every step, change in changes { change == changes[changes.size - 1 - step] })
    and (every step in 0..bells - 1 { source(changes[step], step) == step + 1 })
    and changes[bells - 1] != 0
    and is_change(changes[bells - 1], bells - 1)
}

proof fn mirrored_is_lead(outward: [Change], half_lead: Change, bells: BellCount) {
  require outward.size == bells - 1, half_lead != 0, is_change(half_lead, bells - 1)
  require every step, change in outward {
    is_change(change, bells) and source(change, step) == step + 1
  }

  claim is_lead(outward + [half_lead] + outward.reversed(), bells)
}

// Where the bell that's in a place after some steps was at the head of the lead.
spec fn origin(changes: [Change], steps: Int, place: Int) -> Int {
  decreases steps
  claim if 0 <= place < max_bells { 0 <= result < max_bells }

  if not 0 < steps <= changes.size { return place }
  origin(changes, steps - 1, source(changes[steps - 1], place))
}

spec fn is_order(order: Order, changes: [Change], steps: Int) -> Bool {
  every place in 0..max_bells { order[place] == origin(changes, steps, place) }
}

// Returns the place that a bell reaches, which shows that every bell is somewhere.
spec fn destination(changes: [Change], steps: Int, place: Int) -> Int {
  decreases steps
  claim if 0 <= place < max_bells { 0 <= result < max_bells }

  if not 0 < steps <= changes.size { return place }
  source(changes[steps - 1], destination(changes, steps - 1, place))
}

proof fn origins(changes: [Change], bells: Int, steps: Int) {
  require is_lead(changes, bells), 0 <= steps <= changes.size
  decreases steps
  claim every place in 0..max_bells {
    origin(changes, steps, destination(changes, steps, place)) == place
  }

  claim every place in 0..max_bells {
    destination(changes, steps, origin(changes, steps, place)) == place
  }

  claim every place in bells..max_bells { origin(changes, steps, place) == place }
  claim if steps < bells { origin(changes, steps, steps) == 0 }

  if steps > 0 { origins(changes, bells, steps - 1) }
}

// Ringing a lead from its last row gives the same rows backward.
proof fn lead_is_symmetrical(changes: [Change], bells: Int, steps: Int, place: Int) {
  require is_lead(changes, bells), 0 <= steps <= changes.size, 0 <= place < max_bells
  decreases steps
  claim origin(changes, changes.size - steps, place)
    == origin(changes, changes.size, origin(changes, steps, place))

  if steps > 0 {
    change = changes[steps - 1]
    lead_is_symmetrical(changes, bells, steps - 1, source(change, place))
  }
}

// ## Rows

// Each bell is in one place, and those beyond the method's are at home.
spec fn has_each_bell_once(row: [u8], bells: Int) -> Bool {
  row.size == max_bells
    and (every place in 0..max_bells { place < bells or row[place] == place + 1 })
    and every place in 0..max_bells {
      every other in 0..max_bells { place == other or row[place] != row[other] }
    }
}

spec fn Method.row_after(self, head: [u8], steps: Int) -> [u8] {
  claim result.size == max_bells
  claim if head.size == max_bells {
    every place in 0..max_bells { result[place] == head[origin(@changes, steps, place)] }
  }

  range_list(0, max_bells).map(place => head.get(origin(@changes, steps, place)) else 0)
}

spec fn Method.end_of(self, head: [u8]) -> [u8] { @row_after(head, @lead_size() - 1) }

spec fn Method.is_head(self, row: [u8]) -> Bool { has_each_bell_once(row, @bells) and row[0] == 1 }

proof fn backward(method: Method, head: [u8], steps: Int) {
  require head.size == max_bells, 0 <= steps < method.lead_size()
  claim method.row_after(head, method.lead_size() - 1 - steps)
    == method.row_after(method.end_of(head), steps)

  prove every place in 0..max_bells {
    origin(method.changes, method.lead_size() - 1 - steps, place)
      == origin(method.changes, method.lead_size() - 1, origin(method.changes, steps, place))
  } by {
    lead_is_symmetrical(method.changes, method.bells, steps, place)
  }
}

proof fn has_a_swap(change: Change) {
  require change != 0
  claim 0 <= change.trailing_zeros() < 16 and has_bit(change, change.trailing_zeros()) by bits
}

// A lead's last row could start another, which would end where this one started.
proof fn ends(method: Method, head: [u8]) {
  spec end = method.end_of(head)

  require method.is_head(head)

  claim method.is_head(end) and method.end_of(end) == head and end != head

  (changes, bells) = (method.changes, method.bells)
  origins(changes, bells, method.lead_size() - 1)
  origins(changes, bells, bells - 1)
  backward(method, head, method.lead_size() - 1)
  prove method.end_of(end) == head
  lead_is_symmetrical(changes, bells, bells - 1, bells - 1)

  // The half lead swaps two bells, and they're still swapped at the end.
  has_a_swap(changes[bells - 1])
  place = changes[bells - 1].trailing_zeros()
  lead_is_symmetrical(changes, bells, bells - 1, place)
}

// In the first half of a lead, the treble's place gives the step, and undoing that gives the head.
proof fn row_fixes_head(method: Method, head: [u8], steps: Int, other: [u8], other_steps: Int) {
  spec (row, other_row) = (method.row_after(head, steps), method.row_after(other, other_steps))

  require method.is_head(head), method.is_head(other)
  require 0 <= steps < method.bells, 0 <= other_steps < method.bells

  claim if row[..method.bells] == other_row[..method.bells] {
    steps == other_steps and head == other
  }

  origins(method.changes, method.bells, steps)
  origins(method.changes, method.bells, other_steps)
  if row[..method.bells] == other_row[..method.bells] {
    prove other_row[steps] == 1
    prove every place in 0..max_bells { head[place] == other[place] }
  }
}

proof fn change_can_follow(before: [u8], row: [u8], change: Change, bells: BellCount) {
  require before.size == max_bells, row.size == max_bells, is_change(change, bells)
  require every place in 0..max_bells { row[place] == before[source(change, place)] }
  claim can_follow(before[..bells], row[..bells])
}

// ## A composition

// No lead starts with the first or last row of an earlier one, and each follows from the last.
spec fn Method.is_composition(self, heads: [Row]) -> Bool {
  (heads.is_empty() or heads[0] == rounds)
    and (every head in heads { @is_head(head) })
    and (every later in 0..heads.size {
      every earlier in 0..later {
        heads[later] != heads[earlier] and heads[later] != @end_of(heads[earlier])
      }
    })
    and every lead in 1..heads.size {
      can_follow(@end_of(heads[lead - 1])[..@bells], heads[lead][..@bells])
    }
}

proof fn one_more_lead(method: Method, heads: [Row], next: Row, to_end: Order, change: Change) {
  require method.is_composition(heads), heads.size > 0
  require is_order(to_end, method.changes, method.lead_size() - 1)
  require is_change(change, method.bells), source(change, 0) == 0
  require next == reordered(heads[heads.size - 1], changed(to_end, change))
  require every earlier in heads { next != earlier and next != reordered(earlier, to_end) }
  claim method.is_composition(heads + [next])

  end = method.end_of(heads[heads.size - 1])
  prove every earlier in heads { reordered(earlier, to_end) == method.end_of(earlier) }
  ends(method, heads[heads.size - 1])
  sources(change, method.bells)
  prove every place in 0..max_bells { next[place] == end[source(change, place)] }
  prove method.is_head(next)
  change_can_follow(end, next, change, method.bells)
}

// A composition's row with a given number.
spec fn Method.rung(self, heads: [Row], row: Int) -> [u8] {
  claim result.size == @bells

  @row_after(heads.get(row / @lead_size()) else rounds, row % @lead_size())[..@bells]
}

proof fn rows_differ(method: Method, heads: [Row], earlier: Int, later: Int) {
  spec size = method.lead_size()

  require method.is_composition(heads), 0 <= earlier < later < heads.size * size

  claim method.rung(heads, earlier) != method.rung(heads, later)

  (head, other) = (heads[earlier / size], heads[later / size])
  (steps, other_steps) = (earlier % size, later % size)
  ends(method, head)
  backward(method, head, size - 1 - steps)
  backward(method, other, size - 1 - other_steps)
  row_fixes_head(
    method,
    if steps < method.bells { head[..] } else { method.end_of(head) },
    min(steps, size - 1 - steps),
    if other_steps < method.bells { other[..] } else { method.end_of(other) },
    min(other_steps, size - 1 - other_steps),
  )
}

proof fn row_follows(method: Method, heads: [Row], row: Int) {
  spec size = method.lead_size()

  require method.is_composition(heads), 0 < row < heads.size * size

  claim can_follow(method.rung(heads, row - 1), method.rung(heads, row))

  (lead, steps) = (row / size, row % size)
  if steps == 0 {
    prove method.row_after(heads[lead], 0) == heads[lead]
  } else {
    change_can_follow(
      method.row_after(heads[lead], steps - 1),
      method.row_after(heads[lead], steps),
      method.changes[steps - 1],
      method.bells,
    )
  }
}

// ## The strokes

spec fn has_rows(strokes: [u8], method: Method, heads: [Row], rows: Int) -> Bool {
  strokes.size == rows * method.bells and every row in 0..rows {
    row_in(strokes, method.bells, row) == method.rung(heads, row)
  }
}

proof fn one_more_row(strokes: [u8], method: Method, heads: [Row], rows: Int) {
  require rows >= 0, has_rows(strokes, method, heads, rows)
  claim has_rows(strokes + method.rung(heads, rows), method, heads, rows + 1)
}

// All that `ring` claims.
internal spec fn is_true_ringing(strokes: [u8], bells: BellCount, rows: Int) -> Bool {
  strokes.size == rows * bells
    and (every later in 0..rows {
      every earlier in 0..later {
        row_in(strokes, bells, earlier) != row_in(strokes, bells, later)
      }
    })
    and (rows <= 0 or row_in(strokes, bells, 0) == rounds[..bells])
    and every row in 1..rows {
      can_follow(row_in(strokes, bells, row - 1), row_in(strokes, bells, row))
    }
}

proof fn rows_are_true(all: [u8], strokes: [u8], method: Method, heads: [Row], rows: Int) {
  spec bells = method.bells

  require method.is_composition(heads), 0 <= rows <= heads.size * method.lead_size()
  require has_rows(all, method, heads, heads.size * method.lead_size())
  require strokes.size == rows * bells, strokes.is_prefix_of(all)

  claim is_true_ringing(strokes, bells, rows)

  prove every row in 0..rows { row_in(strokes, bells, row) == method.rung(heads, row) }
  prove every later in 0..rows {
    every earlier in 0..later { method.rung(heads, earlier) != method.rung(heads, later) }
  } by {
    rows_differ(method, heads, earlier, later)
  }

  prove every row in 1..rows {
    can_follow(method.rung(heads, row - 1), method.rung(heads, row))
  } by {
    row_follows(method, heads, row)
  }
}
