// Gives each rule of a deep grammar a *twin*, which has the same strokes under far fewer levels.
//
// Follow a rule's longer half, and then that one's, and so on. The shorter halves that are passed
// on the way join into one symbol before the place that's reached, and one after it. That's a
// *leap*, and a twin is the three in a row. A rule leaps one step, unless the next two leaps are
// equally long, and then it takes those in too. So leaps are 1, 3, 7, 15 … steps long, and a path
// of n steps is crossed, or searched, in about log n of them. A descent only changes path by taking
// a shorter half, which at least halves the length.

part proofs/balancing

import ./rules { Rule, Rules, Symbol, first_rule, max_symbols }

// A rule that's no deeper than this is its own twin. Ringing goes about 6 deep.
const max_plain_depth = 64

// A twin takes up to two new rules, and its leap up to four.
const max_added = 6

// `core` is the place that's reached, which is one of the original symbols.
data Leap { before: Symbol? = none, core: Symbol, after: Symbol? = none, steps: u32 }

// Returns the rules with their twins added, and the twins of the top level. Returns none if no rule
// needs one, or if the symbols might run out, which takes over 600 million rules.
pub fn balanced(original: Rules, top: [Symbol]) -> (Rules, List<Symbol>)? {
  proved require every symbol in top { symbol < original.entries.size }
  claim if result is some((rules, twins)) { are_twins(rules, twins, original, top) }

  depths = depths_of(original)
  if depths.all(depth => depth <= max_plain_depth) { return none }
  if depths.size > max_symbols / (1 + max_added) { return none }

  var rules = copy original, twins = List<Symbol>(), leaps = List<Leap>()
  for symbol, rule in original.entries {
    invariant twins.size == leaps.size == symbol
    invariant rules.entries.size <= depths.size + max_added * symbol and keeps(rules, original)
    invariant every done in 0..symbol { is_done(rules, done, twins[done], leaps[done]) }

    if depths[symbol] <= max_plain_depth {
      twins.push(Symbol(symbol))
      leaps.push(Leap { core: Symbol(symbol), steps: 0 })
      continue
    }

    spec before = rules
    step = if original.length(rule.left) >= original.length(rule.right) {
      Leap { core: rule.left, after: twins[rule.right], steps: 1 }
    } else {
      Leap { before: twins[rule.left], core: rule.right, steps: 1 }
    }

    (twin, leap) = step.go_on(twins, leaps, edit rules)
    prove every done in 0..symbol { is_done(rules, done, twins[done], leaps[done]) } by {
      stays_done(before, rules, done, twins[done], leaps[done])
    }

    twins.push(twin)
    leaps.push(leap)
  }

  (rules, top.map(symbol => twins[symbol]))
}

// How many levels each symbol has above its deepest bell.
fn depths_of(rules: Rules) -> List<u32> {
  claim result.size == rules.entries.size and every bell in 0..first_rule { result[bell] == 0 }

  var depths = List.filled(rules.entries.size, u32(0))
  for symbol in first_rule..rules.entries.size {
    invariant every depth in depths { depth < symbol }

    rule = rules.entries[symbol]
    depths[symbol] = 1 + max(depths[rule.left], depths[rule.right])
  }

  depths
}

// Returns the next rule's twin and leap, given its first step and those of the rules before it.
fn Leap.go_on(self, twins: [Symbol], leaps: [Leap], edit rules: Rules) -> (Symbol, Leap) {
  spec symbol = twins.size

  proved require leaps.size == symbol < rules.entries.size <= max_symbols - max_added
  proved require @is_of(rules, symbol), @steps == 1
  proved require every done in 0..symbol { is_done(rules, done, twins[done], leaps[done]) }
  claim keeps(rules, old rules) and rules.entries.size <= old rules.entries.size + max_added
  claim is_done(rules, symbol, result.0, result.1)

  var leap = self
  second = leaps[@core]
  prove is_done(rules, @core, twins[@core], second)
  third = leaps[second.core]
  prove is_done(rules, second.core, twins[second.core], third)
  if second.steps == third.steps {
    leap = leap.then(second, edit rules)
    leap = leap.then(third, edit rules)
  }

  (leap.around(twins[leap.core], edit rules), leap)
}

// Goes on by the leap from this one's core.
fn Leap.then(self, next: Leap, edit rules: Rules) -> Leap {
  spec whole = @strokes(old rules, unpacked(old rules, @core))

  proved require @is_in(rules), next.is_of(rules, @core), rules.entries.size + 2 <= max_symbols
  proved require whole.size <= Int.max_value(), @steps + @core < max_symbols
  claim keeps(rules, old rules) and rules.entries.size <= old rules.entries.size + 2
  claim result.is_in(rules) and result.strokes(rules, unpacked(rules, result.core)) == whole
  claim result.core == next.core and result.steps == @steps + next.steps

  before = join(@before, next.before, edit rules)
  after = join(next.after, @after, edit rules)
  Leap { before, core: next.core, after, steps: @steps + next.steps }
}

// Puts a symbol between what comes before and after the core.
fn Leap.around(self, middle: Symbol, edit rules: Rules) -> Symbol {
  spec whole = @strokes(old rules, unpacked(old rules, middle))

  proved require @is_in(rules), middle < rules.entries.size, rules.entries.size + 2 <= max_symbols
  proved require whole.size <= Int.max_value()
  claim keeps(rules, old rules) and rules.entries.size <= old rules.entries.size + 2
  claim result < rules.entries.size and unpacked(rules, result) == whole

  start = if @before is some(before) { pair(before, middle, edit rules) } else { middle }
  if @after is some(after) { pair(start, after, edit rules) } else { start }
}

fn join(left: Symbol?, right: Symbol?, edit rules: Rules) -> Symbol? {
  spec whole = side(old rules, left) + side(old rules, right)

  proved require has(rules, left), has(rules, right), rules.entries.size < max_symbols
  proved require whole.size <= Int.max_value()
  claim keeps(rules, old rules) and rules.entries.size <= old rules.entries.size + 1
  claim has(rules, result) and side(rules, result) == whole

  pair(left else return right, right else return left, edit rules)
}

// Does what `Rules.add` does, and says what that means in strokes.
fn pair(left: Symbol, right: Symbol, edit rules: Rules) -> Symbol {
  spec whole = unpacked(old rules, left) + unpacked(old rules, right)

  proved require max(left, right) < rules.entries.size < max_symbols, whole.size <= Int.max_value()
  claim keeps(rules, old rules) and rules.entries.size == old rules.entries.size + 1
  claim result < rules.entries.size and unpacked(rules, result) == whole

  rules.add(left, right)
}
