// Judges the strokes alone, as a listener would.
fn expect_true_ringing(strokes: [u8], bells: Int) {
  in_order = List.filled_by(bells, i => u8(i + 1))
  rows = strokes.chunks(bells).map(row => row.list())
  expect Set.of(rows).size == rows.size
  for at, row in rows {
    expect row.sorted() == in_order
    if at == 0 {
      expect row == in_order
      continue
    }

    for place, bell in row {
      expect rows[at - 1].find(bell) is some(was) and (was - place).abs() <= 1
    }
  }
}

const plain_bob_minimus = Method {
  bells: 4,
  changes: [0b101, 0b010, 0b101, 0b010, 0b101, 0b010, 0b101],
}

test "Plain Bob Minimus has its usual notation and first lead" {
  expect plain_bob_minimus.notation() == "x.14.x.14.x.14.x.12"
  expect plain_bob_minimus.can_reach_every_row()
  digits = plain_bob_minimus.ring(8, 0).map(bell => "{bell}").join("")
  expect digits == "1234 2143 2413 4231 4321 3412 3142 1324".replace(" ", "")
}

test "no row repeats, and no bell jumps" (bells: BellCount, method_seed: Int, call_seed: Int) {
  method = Method.invent(bells, method_seed)
  rows = if bells == 4 { 24 } else if bells == 5 { 50 } else { 301 }
  strokes = method.ring(rows, call_seed)
  expect strokes.size == rows * bells
  expect_true_ringing(strokes, bells)
}

test "a full peal of 5,040 rows is true" {
  bells = each(8, 9, 12, 16)
  expect_true_ringing(Method.invent(bells, 1).ring(5040, 1), bells)
}

test "asking for too many rows says how many can be had" (seed: Int) {
  bells = each(4, 5, 6)
  method = Method.invent(bells, seed)
  _ = method.ring(721, seed) catch e {
    expect_true_ringing(method.ring(e.found, seed), bells)
    expect method.ring(e.found + 1, seed) fails TooManyRows { .. }
    return
  }

  panic("six bells have only 720 rows")
}

test "no rows are no strokes" { expect plain_bob_minimus.ring(0, 0) == [] }

test "seeds give different methods and different calls" {
  method = Method.invent(8, 1)
  expect method.notation() == Method.invent(8, 1).notation()
  expect method.notation() != Method.invent(8, 2).notation()
  expect method.ring(500, 1) == method.ring(500, 1) and method.ring(500, 1) != method.ring(500, 2)
}
