// How a file's numbers, a table of rules and a grammar correspond.

part of peal

// ## Reading a file in order

// Every number after the header. A reader doesn't know yet where the checksum starts.
spec fn all_numbers(file: [u8]) -> [Int] { numbers_in(file, header.size, file.size) }

// Whether exactly `count` numbers come before a position.
spec fn has_read(file: [u8], at: Int, count: Int) -> Bool {
  at >= header.size and is_start(file, at) and numbers_in(file, header.size, at).size == count
}

proof fn numbers_come_first(file: [u8], at: Int) {
  spec numbers = numbers_in(file, header.size, at)

  require header.size <= at <= file.size

  claim numbers.size <= all_numbers(file).size and numbers == all_numbers(file)[..numbers.size]

  varints.numbers_split(file, header.size, at, file.size)
}

proof fn next_number(file: [u8], at: Int) {
  require at >= header.size, is_start(file, at)
  claim nth(all_numbers(file), numbers_in(file, header.size, at).size)
    == varints.number_at(file, at)
}

// What follows sound numbers makes no difference to them.
proof fn sound_start(numbers: [Int], all: [Int]) {
  spec symbol_count = first_rule + nth(numbers, 1)

  require is_sound(numbers), numbers.size <= all.size, numbers == all[..numbers.size]

  claim every index in 0..3 { nth(all, index) == nth(numbers, index) }
  claim every rule in first_rule..symbol_count { is_sound_rule(all, rule) }

  claim every index in rule_at(symbol_count)..numbers.size { 0 <= nth(all, index) < symbol_count }
}

// ## What the numbers state

spec fn states_rules(numbers: [Int], rules: Rules) -> Bool {
  every rule in first_rule..rules.entries.size {
    nth(numbers, rule_at(rule)) == rules.entries[rule].left
      and nth(numbers, rule_at(rule) + 1) == rules.entries[rule].right
      and nth(numbers, rule_at(rule) + 2) == rules.entries[rule].length
  }
}

spec fn states(numbers: [Int], rules: Rules, top: [Symbol], size: Int) -> Bool {
  numbers.size == rule_at(rules.entries.size) + top.size
    and numbers[0] == size
    and numbers[1] == rules.entries.size - first_rule
    and numbers[2] == top.size
    and states_rules(numbers, rules)
    and every index, symbol in top {
      numbers[rule_at(rules.entries.size) + index] == symbol and symbol < rules.entries.size
    }
}

proof fn stated_total(numbers: [Int], rules: Rules, top: [Symbol], size: Int) {
  require states(numbers, rules, top, size), 0 <= size <= Int.max_value()
  claim is_sound(numbers) == (top.sum(symbol => rules.entries[symbol].length) == size)
}

proof fn made_as_stated(grammar: Grammar, numbers: [Int], rules: Rules, top: [Symbol]) {
  require states(numbers, rules, top, grammar.size), grammar.is_made_of(rules, top, grammar.size)
  claim grammar.numbers() == numbers
}

// ## A grammar's own numbers

proof fn numbers_state_grammar(grammar: Grammar) {
  spec (numbers, halves, words) =
    (grammar.numbers(), grammar.symbols.halves.items(), grammar.symbols.words)

  claim numbers[0] == grammar.size
    and numbers[1] == words.size - first_rule
    and numbers[2] == grammar.top.items().size
  claim rule_at(words.size) <= numbers.size
    and numbers[rule_at(words.size)..] == grammar.top.items().map(symbol => Int(symbol))
  claim every rule in first_rule..words.size {
    nth(numbers, rule_at(rule)) == left_of(halves, rule)
      and nth(numbers, rule_at(rule) + 1) == right_of(halves, rule)
      and nth(numbers, rule_at(rule) + 2) == length(words[rule])
  }
}

proof fn grammar_is_sound(grammar: Grammar) {
  claim is_sound(grammar.numbers())

  (numbers, words) = (grammar.numbers(), grammar.symbols.words)
  numbers_state_grammar(grammar)
  top = numbers[rule_at(words.size)..]
  prove top.map(symbol => stated_length(numbers, symbol)) == lengths_of(grammar.top.items(), words)
}

proof fn numbers_fix_sequence(one: Grammar, other: Grammar) {
  require one.numbers() == other.numbers()
  claim one.sequence() == other.sequence()

  numbers_state_grammar(one)
  numbers_state_grammar(other)
  (halves, other_halves) = (one.symbols.halves.items(), other.symbols.halves.items())
  prove every at in 0..halves.size { halves[at] == other_halves[at] } by {
    rule = first_rule + at / 2
    prove left_of(halves, rule) == left_of(other_halves, rule)
  }
}
