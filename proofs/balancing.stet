// What symbols and leaps stand for, in a table of rules that's still growing.

part of balancing

pub spec fn unpacked(rules: Rules, symbol: Int) -> [u8] {
  decreases symbol
  claim if 0 <= symbol < rules.entries.size { result.size == rules.entries[symbol].length }

  if not 0 <= symbol < rules.entries.size { return [] }
  if symbol < first_rule { return [u8(symbol)] }
  unpacked(rules, rules.entries[symbol].left) + unpacked(rules, rules.entries[symbol].right)
}

// Whether two lists of symbols have the same strokes, one for one.
pub spec fn are_twins(rules: Rules, twins: [Symbol], original: Rules, top: [Symbol]) -> Bool {
  twins.size == top.size and every index, twin in twins {
    twin < rules.entries.size and unpacked(rules, twin) == unpacked(original, top[index])
  }
}

// Whether every earlier symbol still has the same strokes.
spec fn keeps(rules: Rules, earlier: Rules) -> Bool {
  earlier.entries.size <= rules.entries.size and every symbol in 0..earlier.entries.size {
    unpacked(rules, symbol) == unpacked(earlier, symbol)
  }
}

spec fn has(rules: Rules, side: Symbol?) -> Bool { (side else 0) < rules.entries.size }

spec fn side(rules: Rules, symbol: Symbol?) -> [u8] {
  if symbol is some(there) { unpacked(rules, there) } else { [] }
}

spec fn Leap.is_in(self, rules: Rules) -> Bool {
  has(rules, @before) and @core < rules.entries.size and has(rules, @after)
}

spec fn Leap.strokes(self, rules: Rules, middle: [u8]) -> [u8] {
  side(rules, @before) + middle + side(rules, @after)
}

// Whether a leap has all of a symbol's strokes. Each step is to an earlier symbol.
spec fn Leap.is_of(self, rules: Rules, symbol: Int) -> Bool {
  @is_in(rules)
    and @core + @steps <= symbol
    and @strokes(rules, unpacked(rules, @core)) == unpacked(rules, symbol)
}

spec fn is_done(rules: Rules, symbol: Int, twin: Symbol, leap: Leap) -> Bool {
  twin < rules.entries.size
    and unpacked(rules, twin) == unpacked(rules, symbol)
    and leap.is_of(rules, symbol)
}

proof fn stays_done(earlier: Rules, rules: Rules, symbol: Int, twin: Symbol, leap: Leap) {
  require 0 <= symbol < earlier.entries.size,
    is_done(earlier, symbol, twin, leap),
    keeps(rules, earlier)
  claim is_done(rules, symbol, twin, leap)
}
