// Why a touch's bells can be checked a rule at a time.

part of peal

proof fn bells_of_rule(symbols: Spellings, rule: Symbol, bells: Int) {
  spec halves = symbols.halves.items()
  spec (left, right) =
    (expansion(halves, left_of(halves, rule)), expansion(halves, right_of(halves, rule)))

  require first_rule <= rule < symbols.words.size

  claim are_bells(expansion(halves, rule), bells)
    == (are_bells(left, bells) and are_bells(right, bells))
}

proof fn bells_of_symbols(halves: [Symbol], symbols: [Symbol], bells: Int) {
  decreases symbols.size
  claim are_bells(strokes_of(halves, symbols), bells)
    == every symbol in symbols { are_bells(expansion(halves, symbol), bells) }

  if symbols.size > 0 { bells_of_symbols(halves, symbols[..symbols.size - 1], bells) }
}
