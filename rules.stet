// A grammar's table of symbols: the bells, and the rules that each join two earlier symbols.

// A symbol below `first_rule` is the bell with that number, and any other is a rule.
pub type Symbol = u32

pub const first_rule = 256
pub const max_symbols = 1 << 32

// `length` is how many strokes the rule expands to.
pub data Rule { left: Symbol, right: Symbol, length: Int }

// The bells have entries too, so that looking up a length needs no branch.
pub type Rules { pub readonly entries: List<Rule> }
  claim first_rule <= @entries.size <= max_symbols
  claim every bell in 0..first_rule { @entries[bell].length == 1 }
  claim every entry in @entries { entry.length >= 1 }
  // No rule is part of itself, and every length adds up.
  claim every symbol in first_rule..@entries.size {
    rule = @entries[symbol]
    rule.left < symbol
      and rule.right < symbol
      and rule.length == @entries[rule.left].length + @entries[rule.right].length
  }

pub fn Rules.new() -> Rules {
  Rules { entries: List.filled(first_rule, Rule { left: 0, right: 0, length: 1 }) }
}

// Makes room for more rules.
pub fn Rules.reserve(edit self, more: Int) { @entries.reserve_exact(more) }

pub fn Rules.length(self, symbol: Symbol) -> Int { @entries[symbol].length }

// Adds a rule, and returns its symbol.
pub fn Rules.add(edit self, left: Symbol, right: Symbol) -> Symbol {
  require left < @entries.size, right < @entries.size, @entries.size < max_symbols

  symbol = Symbol(@entries.size)
  @entries.push(Rule { left, right, length: @length(left) + @length(right) })
  symbol
}
