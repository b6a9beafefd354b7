// Finds rows that have to repeat earlier ones, from the rules alone. A small file can stand for a
// vast touch, and this is what lets a search pass over nearly all of it.
//
// If a rule plays twice from the same place in a row, it has the same whole rows both times. So
// each rule is entered just once for each place, and the rows that remain are in proportion to the
// grammar. True ringing has next to no such repeats.

import ./packed { Packed }
import ./ringing { BellCount }
import ./rules { Symbol }
import ./spelling { Spellings, is_short, length }

// The rows from..to, none of which is the first with its bells.
pub data Repeat { from: Int, to: Int }

// Returns them in the order that they're rung. Other rows may be repeats too.
pub fn find(symbols: Spellings, top: Packed, bells: BellCount) -> List<Repeat> {
  // Each rule has a bit for each place that it has been entered at.
  var entered = List.filled(symbols.words.size, u16(0))
  var repeats = List<Repeat>(), pending = List<Symbol>(), at = 0
  for index in 0..top.size() {
    var symbol = top.get(index)
    loop {
      while not is_short(symbols.words[symbol]) and (entered[symbol] >> (at % bells)) & 1 == 0 {
        entered[symbol] |= u16(1) << (at % bells)
        (left, right) = symbols.halves_of(symbol)
        pending.push(right)
        symbol = left
      }

      word = symbols.words[symbol]
      if not is_short(word) {
        repeat = Repeat { from: at.ceil_div(bells), to: (at + length(word)) / bells }
        if repeat.from < repeat.to { repeats.push(repeat) }
      }

      at += length(word)
      symbol = pending.pop() else break
    }
  }

  repeats
}
