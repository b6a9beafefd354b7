// Judges the strokes alone, as a listener would.
fn expect_true_ringing(strokes: [u8], bells: Int) {
  in_order = List.filled_by(bells, i => u8(i + 1))
  rows = strokes.chunks(bells).map(row => row.list())
  expect Set.of(rows).size == rows.size
  for at, row in rows {
    expect row.sorted() == in_order
    if at == 0 {
      expect row == in_order
      continue
    }

    for place, bell in row {
      expect rows[at - 1].find(bell) is some(was) and (was - place).abs() <= 1
    }
  }
}

const plain_bob_minimus = Method {
  bells: 4,
  changes: [0b101, 0b010, 0b101, 0b010, 0b101, 0b010, 0b101],
}

test "Plain Bob Minimus has its usual notation and first lead" {
  expect plain_bob_minimus.notation() == "x.14.x.14.x.14.x.12"
  expect plain_bob_minimus.can_reach_every_row()
  digits = plain_bob_minimus.ring(8, 0).map(bell => "{bell}").join("")
  expect digits == "1234 2143 2413 4231 4321 3412 3142 1324".replace(" ", "")
}

// Makes a change as a ringer reads it: the places that are named stay, and the others swap in
// pairs.
fn after_places(row: [u8], places: Str) -> List<u8> {
  var next = List<u8>()
  while next.size < row.size {
    at = next.size
    if places.has("1234567890ETABCD"[at]) {
      next.push(row[at])
    } else {
      next.extend([row[at + 1], row[at]])
    }
  }

  next
}

test "what's rung is the notation, or a bob or a single at a lead's end" (seed: Int) {
  bells = BellCount(each(min_bells..=max_bells))
  method = Method.invent(bells, seed)
  lead = method.notation().split('.').list()

  // On an odd number of bells, the last has none to swap with.
  last = if bells % 2 == 1 { "1234567890ETABCD"[bells - 1..bells] } else { "" }
  expect lead.size == 2 * bells and lead.last() == "12{last}"

  rows = method.ring(if bells == 4 { 24 } else { 12 * bells }, seed).chunks(bells).list()
  for at in 1..rows.size {
    allowed: List<Text> = if at % lead.size == 0 {
      ["12{last}", "14{last}", "1234{last}"]
    } else {
      [lead[(at - 1) % lead.size]]
    }

    expect allowed.any(places => after_places(rows[at - 1], places) == rows[at])
  }
}

test "the calling says how each lead was ended, even where the search went back" (seed: Int) {
  bells = BellCount(each(min_bells..=max_bells))
  last = if bells % 2 == 1 { "1234567890ETABCD"[bells - 1..bells] } else { "" }
  count = [24, 61, 361][min(bells - 4, 2)]
  (strokes, calling) = Method.invent(bells, seed).ring_and_call(count, seed)
  rows = strokes.chunks(bells).list()
  expect calling.size == count.ceil_div(2 * bells) and calling.last() == :plain
  for lead, ending in calling[..calling.size - 1] {
    head = (lead + 1) * 2 * bells
    expect after_places(rows[head - 1], "{["12", "14", "1234"][Int(ending)]}{last}") == rows[head]
  }
}

test "no row repeats, and no bell jumps" (bells: BellCount, method_seed: Int, call_seed: Int) {
  method = Method.invent(bells, method_seed)
  rows = if bells == 4 { 24 } else if bells == 5 { 50 } else { 301 }
  strokes = method.ring(rows, call_seed)
  expect strokes.size == rows * bells
  expect_true_ringing(strokes, bells)
}

test "a full peal of 5,040 rows is true" {
  bells = each(8, 9, 12, 16)
  expect_true_ringing(Method.invent(bells, 1).ring(5040, 1), bells)
}

test "asking for too many rows says how many can be had" (seed: Int) {
  bells = each(4, 5, 6)
  method = Method.invent(bells, seed)
  _ = method.ring(721, seed) catch TooManyRows(e) {
    expect_true_ringing(method.ring(e.found, seed), bells)
    expect method.ring(e.found + 1, seed) fails TooManyRows { .. }
    return
  }

  panic("six bells have only 720 rows")
}

// `ring`'s claims would let every call fail, and a method that can't reach every row gets half of
// them at most.
test "the search reaches over half of all the rows" (method_seed: Int, call_seed: Int) {
  (bells, all_rows) = each((5, 120), (6, 720), (7, 5040))
  rows = all_rows / 2 + 1
  expect Method.invent(BellCount(bells), method_seed).ring(rows, call_seed).size == rows * bells
}

test "nine bells are enough for a million strokes" {
  seed = each(0..8)
  expect Method.invent(9, seed).ring(111_112, seed).size >= 1_000_000
}

test "no rows are no strokes" { expect plain_bob_minimus.ring(0, 0) == [] }

test "seeds give different methods and different calls" {
  method = Method.invent(8, 1)
  expect method.notation() == Method.invent(8, 1).notation()
  expect method.notation() != Method.invent(8, 2).notation()
  expect method.ring(500, 1) == method.ring(500, 1) and method.ring(500, 1) != method.ring(500, 2)
}

// The plain version of `ring`, which makes each change in turn.
fn Method.plain_ring(self, rows: Size, seed: Int) -> List<u8> fails TooManyRows {
  var strokes = List<u8>()
  for lead_head in @plain_compose(rows.ceil_div(2 * @bells), seed) {
    var row = lead_head
    strokes.extend(row[..@bells])
    for change in @changes {
      row = changed(row, change)
      strokes.extend(row[..@bells])
    }
  }

  strokes.truncate(rows * @bells)
  strokes
}

fn Method.plain_compose(self, leads: Int, seed: Int) -> List<Row> fails TooManyRows {
  var rng = random.new(seed), tried = Set.of([rounds, @lead_end(rounds)])
  var heads: List<Row> = [rounds], longest = 1
  while heads.size < leads {
    head = heads.last() else fail TooManyRows { found: longest * 2 * @bells }
    end = @lead_end(head)
    options = endings_to_try(edit rng).map(ending => changed(end, @ending_change(ending)))
    if options.first_where(option => not tried.has(option)) is some(next) {
      tried.extend([next, @lead_end(next)])
      heads.push(next)
      longest = max(longest, heads.size)
    } else {
      heads.pop()
    }
  }

  heads
}

test "ringing is the same as the plain version's" (bells: BellCount, rows: u16, seed: Int) {
  method = Method.invent(bells, seed)
  plain = method.plain_ring(rows % 2000, seed) catch e {
    expect (method.ring(rows % 2000, seed).size catch TooManyRows(fast) { -fast.found }) == -e.found
    return
  }

  expect method.ring(rows % 2000, seed) == plain
}
