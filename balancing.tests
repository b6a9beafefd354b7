import random

fn strokes_in(rules: Rules, top: [Symbol]) -> List<u8> {
  var strokes = List<u8>(), pending = top.reversed()
  while pending.pop() is some(symbol) {
    rule = rules.entries[symbol]
    if symbol < first_rule {
      strokes.push(u8(symbol))
    } else {
      pending.extend([rule.right, rule.left])
    }
  }

  strokes
}

fn deepest(rules: Rules, top: [Symbol]) -> Int {
  depths = depths_of(rules)
  top.map(symbol => Int(depths[symbol])).max() else 0
}

// Each rule adds a bell to the one before it, on either side.
fn chain(count: Int, on_left: F64, edit rng: random.Rng) -> (Rules, List<Symbol>) {
  var rules = Rules.new(), all: List<Symbol> = [1]
  for _ in 0..count {
    (last, bell) = (all[all.size - 1], Symbol(rng.below(first_rule)))
    all.push(if rng.chance(on_left) { rules.add(bell, last) } else { rules.add(last, bell) })
  }

  (rules, all)
}

test "a grammar only gets twins once it's too deep" {
  var rng = random.new(1)
  (shallow, shallow_top) = chain(max_plain_depth, 0.5, edit rng)
  expect balanced(shallow, shallow_top) is none
  (deep, deep_top) = chain(max_plain_depth + 1, 0.5, edit rng)
  expect balanced(deep, deep_top) is not none
}

// Each doubling of a path can add four levels.
test "every rule of a chain gets a twin with few levels" {
  var rng = random.new(1)
  doublings = each(8, 12, 16)
  (original, top) = chain(1 << doublings, each(0.0, 0.5, 1.0), edit rng)
  (rules, twins) = try balanced(original, top)
  expect deepest(rules, twins) <= max_plain_depth + 4 * doublings
  expect rules.entries.size <= 5 * original.entries.size
  expect strokes_in(rules, twins.last_items(2)) == strokes_in(original, top.last_items(2))
}

// The deep rules have 2^6 to 2^12 strokes, so a descent follows six paths at most, each of under
// 2^10 steps.
test "rules that use each other get shallow twins with the same strokes" (seed: u32) {
  var rng = random.new(seed)
  (start, _) = chain(max_plain_depth + 1, rng.float(), edit rng)
  var original = start
  bells_per_rule = 1 << rng.below(9)
  while original.entries.size < 1 << 10 {
    count = original.entries.size
    last = Symbol(count - 1)
    added = Symbol(rng.below(if rng.below(bells_per_rule) == 0 { count } else { first_rule }))
    if original.length(last) + original.length(added) > 1 << 12 { break }
    _ = if rng.chance(0.5) { original.add(added, last) } else { original.add(last, added) }
  }

  top = List.filled_by(4, _ => Symbol(original.entries.size - 1 - rng.below(100)))
  (rules, twins) = try balanced(original, top)
  expect strokes_in(rules, twins) == strokes_in(original, top)
  expect deepest(rules, twins) <= max_plain_depth + 4 * 10 * 6
}
