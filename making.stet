// The three ways to make a touch: from a composition, from an invented method and from a file. Each
// starts with a grammar of bare strokes, and ends in `set_outline`.

part of peal

import ./composition { Composition }
import ./ringing { Method, TooManyRows }

pub type BadInput = composition.BadInput
pub type FalseTouch = composition.FalseTouch

// Rings a touch from rounds. `lead`, `bob` and `single` are in place notation, and `calling` has a
// p, b or s for each lead.
pub fn ring_composition(bells: Int, lead: Str, bob: Str, single: Str, calling: Str) -> Grammar
    fails BadInput | FalseTouch | TooLong {
  claim (fails BadInput(:bells)) == not (4 <= bells <= 16)

  touch_of(composition.parse(bells, lead, bob, single, calling))
}

fn touch_of(given: Composition) -> Grammar fails FalseTouch | TooLong {
  claim if succeeds { given.is_rung_as(result.sequence()) }
  claim if succeeds {
    result.outline() is some(outline)
      and outline.bells == given.bells
      and outline.lead_size == given.lead.size
      and outline.leads == given.calling.size
      and outline.calls == outlines.calls_rung(
        given.calling, outline.rows, given.lead.size, given.bob.size, given.single.size,
      )
  }

  claim if fails FalseTouch(fault) { given.is_false_at(fault.row, fault.repeats) }
  claim if fails TooLong(fault) {
    fault.strokes > 1 << 30 and given.reaches(fault.strokes / given.bells - 1)
  }

  Composition { bells, lead, bob, single, calling } = given
  var grammar = build(given.ring(max_strokes))
  rows = grammar.size / bells
  proof composition.sounds_true(given, grammar.sequence())
  proof basics.has_own_bells(grammar.sequence(), bells, rows)
  grammar.set_outline(Outline.of(bells, rows, calling, lead.size, bob.size, single.size))
  grammar
}

// Makes a touch of `method.ring(rows, seed)`, with the calls that it chose.
pub fn ring_invented(method: Method, rows: Size, seed: Int) -> Grammar fails TooManyRows | TooLong {
  claim if succeeds {
    ringing.is_true_ringing(result.sequence(), method.bells, rows)
  }

  claim if succeeds {
    result.bell_count() == method.bells and result.row_count() == rows
  }

  (strokes, calling) = method.ring_and_call(rows, seed)
  var grammar = build(strokes)
  proof basics.has_own_bells(strokes, method.bells, rows)
  grammar.set_outline(
    Outline.of(method.bells, rows, calling, method.lead_size(), bob_size: 1, single_size: 1)
  )
  grammar
}

// Makes a touch of a file's strokes and outline, or returns none if it would play a bell that it
// doesn't have. Ringing is proved not to, but a file may have been made by hand.
fn touch_of_loaded(take bare: Grammar, take outline: Outline) -> Grammar? {
  proved require bare.size == outline.rows * outline.bells
  claim (result is not none) == are_bells((old bare).sequence(), outline.bells)
  claim if result is some(touch) {
    touch.outline() == outline and touch.stroke_numbers() == (old bare).stroke_numbers()
  }

  if not bare.rings_only(outline.bells) { return none }
  bare.set_outline(outline)
  bare
}

// Whether every stroke is from 1 up to `bells`. It looks at each rule once, and unpacks none.
fn Grammar.rings_only(self, bells: BellCount) -> Bool {
  spec halves = @symbols.halves.items()

  claim result == are_bells(@sequence(), bells)

  var fits = List.filled_by(first_rule, bell => 1 <= bell <= bells)
  for rule in first_rule..@symbols.words.size {
    invariant fits.size == rule and every symbol in 0..rule {
      fits[symbol] == are_bells(expansion(halves, Symbol(symbol)), bells)
    }

    (left, right) = @symbols.halves_of(Symbol(rule))
    proof bells_of_rule(@symbols, Symbol(rule), bells)
    fits.push(fits[left] and fits[right])
  }

  proof bells_of_symbols(halves, @top.items(), bells)
  for index in 0..@top.size() {
    if not fits[@top.get(index)] { return false }
  }

  true
}

// Makes bare strokes into a touch.
fn Grammar.set_outline(edit self, take outline: Outline) {
  proved require @size == outline.rows * outline.bells, are_bells(@sequence(), outline.bells)
  claim @outline() == outline and @size == old @size
  claim identical(@symbols, old @symbols) and identical(@top, old @top)

  row_index = @make_row_index(outline.bells, outline.rows)
  @touch_parts = TouchParts { outline, row_index }
}
