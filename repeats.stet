// Finds rows that have to repeat earlier ones, from the rules alone. A small file can stand for a
// vast touch, and this is what lets a search pass over nearly all of it.
//
// If a rule plays twice from the same place in a row, it has the same whole rows both times. So
// each rule is entered just once for each place, and the rows that remain are in proportion to the
// grammar. True ringing has next to no such repeats.

part proofs/repeats

import ./basics { BellCount, row_in }
import ./meaning { expansion, stacked, strokes_of }
import ./packed { Packed }
import ./rules { Symbol }
import ./spelling { Spellings, is_short, length }

// The rows from..to, none of which is the first with its bells.
pub data Repeat { from: Int, to: Int }

// Returns them in the order that they're rung. Other rows may be repeats too.
pub fn find(symbols: Spellings, top: Packed, bells: BellCount) -> List<Repeat> {
  spec halves = symbols.halves.items()
  spec strokes = strokes_of(halves, top.items())

  proved require strokes.size <= Int.max_value()
  proved require every symbol in top.items() { symbols.can_play(symbol) }
  claim every repeat in result { repeat.is_in(strokes, bells) }
  claim every later in 1..result.size { result[later - 1].to <= result[later].from }

  // Each rule has a bit for each place that it has been entered at.
  var entered = List.filled(symbols.words.size, u16(0))
  var repeats = List<Repeat>(), pending = List<Symbol>(), next_top = 0, at = 0
  while next_top < top.size() or not pending.is_empty() {
    invariant 0 <= next_top <= top.items().size and 0 <= at <= strokes.size
    invariant every symbol in pending { symbols.can_play(symbol) }
    invariant strokes[at..]
      == stacked(halves, pending) + strokes_of(halves, top.items()[next_top..])
    invariant entered.size == symbols.words.size
      and have_played(strokes, halves, entered, bells, at)
    invariant every repeat in repeats { repeat.is_in(strokes, bells) and repeat.to * bells <= at }
    decreases strokes.size - at

    var symbol = pending.pop() else {
      prove strokes_of(halves, top.items()[next_top..])
        == expansion(halves, top.items()[next_top])
          + strokes_of(halves, top.items()[next_top + 1..])
      next_top += 1
      top.get(next_top - 1)
    }

    spec was = entered
    spec later = strokes_of(halves, top.items()[next_top..])
    prove strokes[at..] == expansion(halves, symbol) + stacked(halves, pending) + later
    if not is_short(symbols.words[symbol]) {
      symbol = enter(symbols, symbol, at % bells, edit entered, edit pending)
    }

    prove strokes[at..] == expansion(halves, symbol) + stacked(halves, pending) + later
    prove plays_at(strokes, expansion(halves, symbol), at)
    word = symbols.words[symbol]
    prove length(word) == expansion(halves, symbol).size
    end = at + length(word)
    if not is_short(word) {
      repeat = Repeat { from: at.ceil_div(bells), to: end / bells }
      if repeat.from < repeat.to {
        proof rows_repeat(strokes, expansion(halves, symbol), bells, at, repeat)
        repeats.push(repeat)
      }
    }

    proof more_have_played(strokes, halves, was, entered, bells, at, end)
    at = end
  }

  repeats
}

// Goes down a symbol's left side, and returns the first symbol that's short or has been entered at
// this place before. It marks the rules on the way, and pushes their right halves.
fn enter(
  symbols: Spellings,
  root: Symbol,
  place: Int,
  edit entered: [u16],
  edit pending: List<Symbol>,
) -> Symbol {
  spec halves = symbols.halves.items()
  spec passage = expansion(halves, root)

  proved require symbols.can_play(root), 0 <= place < 16, entered.size == symbols.words.size
  proved require every symbol in pending { symbols.can_play(symbol) }
  claim symbols.can_play(result) and every symbol in pending { symbols.can_play(symbol) }
  claim expansion(halves, result) + stacked(halves, pending)
    == passage + stacked(halves, old pending)
  claim is_short(symbols.words[result]) or is_entered(old entered, result, place)
  claim marks_starts_of(passage, halves, old entered, entered, place)

  var symbol = root
  while not is_short(symbols.words[symbol]) and (entered[symbol] >> place) & 1 == 0 {
    // The symbol and what's pending always make up the same strokes.
    invariant expansion(halves, symbol) + stacked(halves, pending)
      == passage + stacked(halves, old pending)
    invariant plays_at(passage, expansion(halves, symbol), 0)
    invariant every rule in 0..=Int(symbol) { entered[rule] == (old entered)[rule] }
    decreases symbol

    entered[symbol] |= u16(1) << place
    (left, right) = symbols.halves_of(symbol)
    pending.push(right)
    symbol = left
  }

  symbol
}
