// Why the whole rows of a rule are repeats, once it has played from the same place in a row.

part of repeats

pub spec fn is_first(strokes: [u8], bells: Int, row: Int) -> Bool {
  every earlier in 0..row {
    row_in(strokes, bells, earlier) != row_in(strokes, bells, row)
  }
}

pub spec fn Repeat.is_in(self, strokes: [u8], bells: Int) -> Bool {
  0 <= @from <= @to
    and @to * bells <= strokes.size
    and every row in @from..@to { not is_first(strokes, bells, row) }
}

spec fn plays_at(strokes: [u8], passage: [u8], at: Int) -> Bool {
  0 <= at <= strokes.size - passage.size and strokes[at..at + passage.size] == passage
}

// Whether a passage starts from that place in a row, somewhere before `at`.
spec fn has_played(strokes: [u8], passage: [u8], bells: BellCount, place: Int, at: Int) -> Bool {
  any start in 0..at { start % bells == place and plays_at(strokes, passage, start) }
}

spec fn is_entered(entered: [u16], rule: Symbol, place: Int) -> Bool {
  rule < entered.size and 0 <= place < 16 and (entered[rule] >> place) & 1 == 1
}

// Whether each rule has played from every place that it's marked with.
spec fn have_played(
  strokes: [u8],
  halves: [Symbol],
  entered: [u16],
  bells: BellCount,
  at: Int,
) -> Bool {
  every rule: Symbol {
    every place in 0..16 {
      if is_entered(entered, rule, place) {
        has_played(strokes, expansion(halves, rule), bells, place, at)
      }
    }
  }
}

// Whether all the new marks are of one place, and on rules that a passage starts with.
spec fn marks_starts_of(
  passage: [u8],
  halves: [Symbol],
  was: [u16],
  entered: [u16],
  place: Int,
) -> Bool {
  every rule: Symbol {
    every other in 0..16 {
      if is_entered(entered, rule, other) and not is_entered(was, rule, other) {
        other == place and plays_at(passage, expansion(halves, rule), 0)
      }
    }
  }
}

proof fn more_have_played(
  strokes: [u8],
  halves: [Symbol],
  was: [u16],
  entered: [u16],
  bells: BellCount,
  at: Int,
  next: Int,
) {
  require 0 <= at < next <= strokes.size, have_played(strokes, halves, was, bells, at)
  require marks_starts_of(strokes[at..], halves, was, entered, at % bells)
  claim have_played(strokes, halves, entered, bells, next)
}

proof fn row_repeats(
  strokes: [u8],
  passage: [u8],
  bells: BellCount,
  start: Int,
  at: Int,
  row: Int,
) {
  require plays_at(strokes, passage, start), plays_at(strokes, passage, at)
  require start < at, start % bells == at % bells
  require at <= row * bells <= at + passage.size - bells
  claim not is_first(strokes, bells, row)

  earlier = row - (at / bells - start / bells)
  offset = row * bells - at
  prove row_in(strokes, bells, earlier) == passage[offset..offset + bells]
}

proof fn rows_repeat(strokes: [u8], passage: [u8], bells: BellCount, at: Int, repeat: Repeat) {
  require has_played(strokes, passage, bells, at % bells, at), plays_at(strokes, passage, at)
  require at <= repeat.from * bells,
    repeat.from <= repeat.to,
    repeat.to * bells <= at + passage.size
  claim repeat.is_in(strokes, bells)

  prove every start in 0..at {
    if start % bells == at % bells and plays_at(strokes, passage, start) {
      repeat.is_in(strokes, bells)
    }
  } by {
    prove every row in repeat.from..repeat.to { not is_first(strokes, bells, row) } by {
      row_repeats(strokes, passage, bells, start, at, row)
    }
  }
}
