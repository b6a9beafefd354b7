// What a grammar stands for. The claims about playing and saving are all stated in these terms.
//
// `halves` has the left and then the right half of each rule.

import ./rules { Symbol, first_rule }

pub spec fn left_of(halves: [Symbol], rule: Int) -> Symbol {
  halves.get(2 * (rule - first_rule)) else 0
}

pub spec fn right_of(halves: [Symbol], rule: Int) -> Symbol {
  halves.get(2 * (rule - first_rule) + 1) else 0
}

// A bell is one stroke, and a rule is the strokes of its left half and then of its right.
pub spec fn expansion(halves: [Symbol], symbol: Symbol) -> [u8] {
  decreases symbol

  if symbol < first_rule { return [u8(symbol)] }
  (left, right) = (left_of(halves, symbol), right_of(halves, symbol))
  if left >= symbol or right >= symbol { return [] }  // No grammar has such a rule.
  expansion(halves, left) + expansion(halves, right)
}

// The strokes of some symbols, one after another.
pub spec fn strokes_of(halves: [Symbol], symbols: [Symbol]) -> [u8] {
  symbols.flat_map(symbol => expansion(halves, symbol))
}

// The strokes of a stack of symbols, which plays from its end.
pub spec fn stacked(halves: [Symbol], stack: [Symbol]) -> [u8] {
  last = stack.last() else return []
  expansion(halves, last) + stacked(halves, stack[..stack.size - 1])
}

// Whether each stroke is one of the bells from 1 up to `bells`.
pub spec fn are_bells(strokes: [u8], bells: Int) -> Bool {
  every stroke in strokes { 1 <= stroke <= bells }
}
