// Where each top-level symbol's strokes are in a grammar's sequence.

part of peal

proof fn starts_in_strokes(symbols: Spellings, top: [Symbol], index: Int) {
  require 0 <= index <= top.size, every symbol in top { symbols.can_play(symbol) }
  decreases index
  claim strokes_of(symbols.halves.items(), top[..index]).size
    == start_of(lengths_of(top, symbols.words), index)

  if index > 0 {
    starts_in_strokes(symbols, top, index - 1)
    prove top[..index] == top[..index - 1] + [top[index - 1]]
  }
}

proof fn sequence_from(grammar: Grammar, index: Int) {
  spec (halves, top) = (grammar.symbols.halves.items(), grammar.top.items())
  spec start = start_of(grammar.starts.lengths, index)

  require 0 <= index < top.size

  claim 0 <= start <= grammar.sequence().size
  claim grammar.sequence()[start..] == strokes_of(halves, top[index..])
  claim strokes_of(halves, top[index..])
    == expansion(halves, top[index]) + strokes_of(halves, top[index + 1..])

  starts_in_strokes(grammar.symbols, top, index)
  prove top == top[..index] + top[index..]
  prove top[index..] == [top[index]] + top[index + 1..]
}
