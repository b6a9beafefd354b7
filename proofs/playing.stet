// Where top-level symbols and cursors are in a grammar's sequence.

part of peal

proof fn starts_in_strokes(symbols: Spellings, top: [Symbol], index: Int) {
  require 0 <= index <= top.size, every symbol in top { symbols.can_play(symbol) }
  decreases index
  claim strokes_of(symbols.halves.items(), top[..index]).size
    == start_of(lengths_of(top, symbols.words), index)

  if index > 0 { starts_in_strokes(symbols, top, index - 1) }
}

proof fn sequence_from(grammar: Grammar, index: Int) {
  spec (halves, top) = (grammar.symbols.halves.items(), grammar.top.items())
  spec start = start_of(grammar.starts.lengths, index)

  require 0 <= index < top.size

  claim 0 <= start <= grammar.sequence().size
  claim grammar.sequence()[start..] == strokes_of(halves, top[index..])
  claim strokes_of(halves, top[index..])
    == expansion(halves, top[index]) + strokes_of(halves, top[index + 1..])

  starts_in_strokes(grammar.symbols, top, index)
}

// ## Cursors

spec fn Grammar.has_symbols_of(self, cursor: Cursor) -> Bool {
  cursor.next_top <= @top.items().size
    and every symbol in cursor.pending { @symbols.can_play(symbol) }
}

// Whether a cursor is at one of this grammar's strokes, or at its end.
spec fn Grammar.has(self, cursor: Cursor) -> Bool {
  @has_symbols_of(cursor)
    and (cursor.skip == 0
      or cursor.pending.is_empty()
        and cursor.next_top < @top.items().size
        and 0 < cursor.skip < @starts.lengths[cursor.next_top])
}

// The strokes of the symbols that a cursor has yet to spell.
spec fn Grammar.ahead(self, cursor: Cursor) -> [u8] {
  stacked(@symbols.halves.items(), cursor.pending) + @strokes_from(cursor.next_top)
}

spec fn Grammar.strokes_from(self, index: Int) -> [u8] {
  strokes_of(@symbols.halves.items(), @top.items()[index.clamp(0, @top.items().size)..])
}

spec fn Grammar.to_play(self, cursor: Cursor) -> [u8] { after(@ahead(cursor), cursor.skip) }

spec fn after(strokes: [u8], skip: Int) -> [u8] { strokes[skip.clamp(0, strokes.size)..] }

// Partway through a batch, what's spelled and what's ahead make up all that there was to play.
spec fn Grammar.is_unpacking(self, cursor: Cursor, spelled: [u8], to_play: [u8]) -> Bool {
  (if spelled.is_empty() {
    @has(cursor)
  } else {
    @has_symbols_of(cursor) and 0 <= cursor.skip < spelled.size
  }) and after(spelled + @ahead(cursor), cursor.skip) == to_play
}

proof fn spelled_more(
  grammar: Grammar,
  was: Cursor,
  spelled: [u8],
  cursor: Cursor,
  more: [u8],
  to_play: [u8],
) {
  require grammar.is_unpacking(was, spelled, to_play), grammar.has_symbols_of(cursor)
  require grammar.ahead(was) == more + grammar.ahead(cursor),
    cursor.skip == was.skip < spelled.size + more.size
  claim grammar.is_unpacking(cursor, spelled + more, to_play)
}

// ## Twins

proof fn expands_as_unpacked(grammar: Grammar, rules: Rules, top: [Symbol], symbol: Symbol) {
  require grammar.is_made_of(rules, top, grammar.size), symbol < rules.entries.size
  decreases symbol
  claim expansion(grammar.symbols.halves.items(), symbol) == unpacked(rules, symbol)

  if symbol >= first_rule {
    expands_as_unpacked(grammar, rules, top, rules.entries[symbol].left)
    expands_as_unpacked(grammar, rules, top, rules.entries[symbol].right)
  }
}

proof fn twins_play_alike(
  twin: Grammar,
  twin_rules: Rules,
  twin_top: [Symbol],
  grammar: Grammar,
  rules: Rules,
  top: [Symbol],
) {
  require twin.is_made_of(twin_rules, twin_top, twin.size),
    grammar.is_made_of(rules, top, grammar.size)
  require balancing.are_twins(twin_rules, twin_top, rules, top)
  claim twin.sequence() == grammar.sequence()

  prove every index in 0..top.size {
    expansion(twin.symbols.halves.items(), twin_top[index])
      == expansion(grammar.symbols.halves.items(), top[index])
  } by {
    expands_as_unpacked(twin, twin_rules, twin_top, twin_top[index])
    expands_as_unpacked(grammar, rules, top, top[index])
  }

  same_strokes(twin.symbols.halves.items(), twin_top, grammar.symbols.halves.items(), top)
}

proof fn same_strokes(
  halves: [Symbol],
  top: [Symbol],
  other_halves: [Symbol],
  other_top: [Symbol],
) {
  require top.size == other_top.size
  require every index in 0..top.size {
    expansion(halves, top[index]) == expansion(other_halves, other_top[index])
  }

  decreases top.size
  claim strokes_of(halves, top) == strokes_of(other_halves, other_top)

  if top.size > 0 {
    same_strokes(halves, top[..top.size - 1], other_halves, other_top[..top.size - 1])
  }
}
