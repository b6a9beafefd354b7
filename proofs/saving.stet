// How a file's numbers, a table of rules and a grammar correspond.

part of peal

// ## Reading a file in order

// Every number after the header. A reader doesn't know yet where the checksum starts.
spec fn all_numbers(file: [u8]) -> [Int] { numbers_in(file, header.size, file.size) }

// Whether exactly `count` numbers come before a position.
spec fn has_read(file: [u8], at: Int, count: Int) -> Bool {
  at >= header.size and is_start(file, at) and numbers_in(file, header.size, at).size == count
}

proof fn numbers_come_first(file: [u8], at: Int) {
  spec numbers = numbers_in(file, header.size, at)

  require header.size <= at <= file.size

  claim numbers.size <= all_numbers(file).size and numbers == all_numbers(file)[..numbers.size]

  varints.numbers_split(file, header.size, at, file.size)
}

proof fn next_number(file: [u8], at: Int) {
  require at >= header.size, is_start(file, at)
  claim nth(all_numbers(file), numbers_in(file, header.size, at).size)
    == varints.number_at(file, at)
}

// ## What the numbers state

spec fn states_rules(numbers: [Int], rules: Rules) -> Bool {
  every rule in first_rule..rules.entries.size {
    nth(numbers, rule_at(rule)) == rules.entries[rule].left
      and nth(numbers, rule_at(rule) + 1) == rules.entries[rule].right
      and nth(numbers, rule_at(rule) + 2) == rules.entries[rule].length
  }
}

spec fn states(numbers: [Int], rules: Rules, top: [Symbol], size: Int) -> Bool {
  numbers.size == rule_at(rules.entries.size) + top.size
    and numbers[0] == size
    and numbers[1] == rules.entries.size - first_rule
    and numbers[2] == top.size
    and states_rules(numbers, rules)
    and every index, symbol in top {
      numbers[rule_at(rules.entries.size) + index] == symbol and symbol < rules.entries.size
    }
}

proof fn stated_total(numbers: [Int], rules: Rules, top: [Symbol], size: Int) {
  require states(numbers, rules, top, size), 0 <= size <= Int.max_value()
  claim is_sound(numbers) == (top.sum(symbol => rules.entries[symbol].length) == size)
}

proof fn made_as_stated(grammar: Grammar, numbers: [Int], rules: Rules, top: [Symbol]) {
  require states(numbers, rules, top, grammar.size), grammar.is_made_of(rules, top, grammar.size)
  claim grammar.stroke_numbers() == numbers
}

// ## A grammar's own numbers

proof fn numbers_state_grammar(grammar: Grammar) {
  spec (numbers, halves, words) =
    (grammar.stroke_numbers(), grammar.symbols.halves.items(), grammar.symbols.words)

  claim numbers[0] == grammar.size
    and numbers[1] == words.size - first_rule
    and numbers[2] == grammar.top.items().size
  claim rule_at(words.size) <= numbers.size
    and numbers[rule_at(words.size)..] == grammar.top.items().map(symbol => Int(symbol))
  claim every rule in first_rule..words.size {
    nth(numbers, rule_at(rule)) == left_of(halves, rule)
      and nth(numbers, rule_at(rule) + 1) == right_of(halves, rule)
      and nth(numbers, rule_at(rule) + 2) == length(words[rule])
  }
}

proof fn grammar_is_sound(grammar: Grammar) {
  claim is_sound(grammar.stroke_numbers())

  (numbers, words) = (grammar.stroke_numbers(), grammar.symbols.words)
  numbers_state_grammar(grammar)
  top = numbers[rule_at(words.size)..]
  prove top.map(symbol => stated_length(numbers, symbol)) == lengths_of(grammar.top.items(), words)
}

proof fn numbers_fix_sequence(one: Grammar, other: Grammar) {
  require one.stroke_numbers() == other.stroke_numbers()
  claim one.sequence() == other.sequence()

  numbers_state_grammar(one)
  numbers_state_grammar(other)
  (halves, other_halves) = (one.symbols.halves.items(), other.symbols.halves.items())
  prove every at in 0..halves.size { halves[at] == other_halves[at] } by {
    rule = first_rule + at / 2
    prove left_of(halves, rule) == left_of(other_halves, rule)
  }
}

// ## A touch's bells

proof fn symbol_is_within(grammar: Grammar, symbol: Symbol, bells: Int) {
  spec halves = grammar.symbols.halves.items()

  require symbol < grammar.symbols.words.size

  decreases symbol

  claim is_within(grammar.stroke_numbers(), symbol, bells)
    == are_bells(expansion(halves, symbol), bells)

  if symbol >= first_rule {
    numbers_state_grammar(grammar)
    symbol_is_within(grammar, left_of(halves, symbol), bells)
    symbol_is_within(grammar, right_of(halves, symbol), bells)
  }
}

proof fn top_is_within(grammar: Grammar, bells: Int) {
  spec (numbers, halves, top) =
    (grammar.stroke_numbers(), grammar.symbols.halves.items(), grammar.top.items())

  claim is_top_within(numbers, bells) == are_bells(grammar.sequence(), bells)

  bells_of_symbols(halves, top, bells)
  first = rule_at(grammar.symbols.words.size)
  prove every index in 0..top.size {
    is_within(numbers, nth(numbers, first + index), bells)
      == are_bells(expansion(halves, top[index]), bells)
  } by {
    symbol_is_within(grammar, top[index], bells)
  }
}

// ## Touches

// Whether the numbers from `first` on start with a count, and that many that make a sound outline.
spec fn has_outline_at(all: [Int], first: Int, strokes: Int) -> Bool {
  0 <= first < all.size
    and 0 <= all[first] < all.size - first
    and is_sound_outline(all[first + 1..first + 1 + all[first]], strokes)
}

proof fn outline_is_readable(numbers: [Int], strokes: Int) {
  require is_sound_outline(numbers, strokes), strokes <= Int.max_value()
  claim every at in 0..numbers.size { 0 <= numbers[at] <= Int.max_value() }
}

// What a reader finds as it goes through a saved file.
proof fn saved_in_order(file: [u8]) {
  spec (numbers, all) = (numbers_of(file), all_numbers(file))
  spec end = top_end(all)

  require is_saved(file)

  claim 3 <= end <= numbers.size <= all.size and is_sound(all[..end])
  claim if is_touch(file) {
    has_outline_at(all, end, all[0]) and numbers.size == end + 1 + all[end]
  } else {
    numbers.size == end
  }

  numbers_come_first(file, file.size - 4)
}

proof fn outline_is_sound(outline: Outline) {
  claim is_sound_outline(outline.numbers(), outline.rows * outline.bells)
}

proof fn numbers_are_sound(grammar: Grammar) {
  spec numbers = grammar.numbers()

  claim top_end(numbers) == grammar.stroke_numbers().size
  claim if grammar.outline() is none { is_sound(numbers) } else { is_sound_touch(numbers) }

  grammar_is_sound(grammar)
  if grammar.outline() is some(outline) {
    outline_is_sound(outline)
    top_is_within(grammar, outline.bells)
  }
}

proof fn numbers_fix_outline(one: Outline, other: Outline) {
  require one.numbers() == other.numbers()
  claim one == other
}

proof fn numbers_fix_grammar(one: Grammar, other: Grammar) {
  require one.numbers() == other.numbers()
  claim one.sequence() == other.sequence() and one.outline() == other.outline()

  numbers_are_sound(one)
  numbers_fix_sequence(one, other)
  if one.outline() is some(outline) and other.outline() is some(other_outline) {
    numbers_fix_outline(outline, other_outline)
  }
}
