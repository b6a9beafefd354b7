// A grammar's symbols in the form that's quickest to play. Each has one word, which gives its
// length and, if it's short, spells out its strokes.
//
// A long symbol's word is minus its length. A short one has its length in the top byte, and a
// stroke in each of the other seven. If the bells are all from 1 to 16, as a tower's are, they take
// four bits each, and the high halves of those bytes hold another seven strokes.

part proofs/spelling

import ./meaning { expansion, left_of, right_of, stacked }
import ./packed { Packed }
import ./rules { Rule, Rules, Symbol, first_rule, max_symbols }

pub const max_spelled = 14

const stroke_bytes: u64 = 0x00ff_ffff_ffff_ffff

pub type Word = Int where -Int.max_value() <= it < (max_spelled + 1) << 56

pub type Spellings {
  pub readonly words: List<Word>,
  pub readonly halves: Packed,  // The left and then the right half of each rule.
  pub readonly alphabet: Alphabet,
}
  claim first_rule <= @words.size <= max_symbols
  claim @halves.items().size == 2 * (@words.size - first_rule)
  claim every bell in 0..first_rule { length(@words[bell]) == 1 }
  claim every word in @words { length(word) >= 1 }
  // No rule is part of itself, and every length adds up.
  claim every rule in first_rule..@words.size {
    (left, right) = (left_of(@halves.items(), rule), right_of(@halves.items(), rule))
    left < rule
      and right < rule
      and length(@words[rule]) == length(@words[left]) + length(@words[right])
  }
  claim every symbol in 0..@words.size {
    length(@words[symbol]) == expansion(@halves.items(), Symbol(symbol)).size
  }
  claim every bell in 0..first_rule { is_short(@words[bell]) }
  claim every symbol in @halves.items() { @alphabet.covers(symbol) }
  // A short symbol's word spells its expansion.
  claim every symbol in 0..@words.size {
    if @alphabet.covers(symbol) and is_short(@words[symbol]) {
      @alphabet.spells(@words[symbol], expansion(@halves.items(), Symbol(symbol)))
    }
  }

pub spec fn Spellings.can_play(self, symbol: Symbol) -> Bool {
  symbol < @words.size and @alphabet.covers(symbol)
}

pub spec fn lengths_of(symbols: [Symbol], words: [Word]) -> [Int] {
  symbols.map(symbol => if symbol < words.size { length(words[symbol]) } else { 0 })
}

// Whether an alphabet can spell a symbol. A tower's has no way to write the other bells.
pub spec fn Alphabet.covers(self, symbol: Int) -> Bool {
  self == byte_alphabet or 1 <= symbol <= 16 or symbol >= first_rule
}

// The bits that a word has for one of its strokes.
spec fn Alphabet.digit(self, word: Word, at: Int) -> u8 {
  if not 0 <= at < max_spelled { return 0 }
  bits = u64.wrap(word)
  if at < 7 { return u8.wrap((bits & @mask) >> (8 * at)) }
  if self == tower_alphabet { u8.wrap(bits >> (8 * (at - 7))) >> 4 } else { 0 }
}

// The strokes in a short word.
pub spec fn Alphabet.spelled(self, word: Word) -> [u8] {
  range_list(0, word >> 56).map(at => u8.wrap(Int(@digit(word, at)) + Int(self == tower_alphabet)))
}

// Whether a word is short, and has no bits set after its strokes.
pub spec fn Alphabet.holds(self, word: Word) -> Bool {
  (self == tower_alphabet or self == byte_alphabet and word >> 56 <= 7)
    and word >= 0
    and @widened(word) >> (8 * (word >> 56)) == 0
}

pub spec fn Alphabet.spells(self, word: Word, strokes: [u8]) -> Bool {
  @holds(word) and @spelled(word) == strokes
}

// How to get seven strokes from a word: keep the bits of `mask`, and add `lowest` to each byte.
pub data Alphabet { mask: u64, lowest: u64 }

const tower_alphabet = Alphabet { mask: 0x000f_0f0f_0f0f_0f0f, lowest: 0x0001_0101_0101_0101 }
const byte_alphabet = Alphabet { mask: stroke_bytes, lowest: 0 }

pub fn Spellings.of(rules: Rules, top: [Symbol]) -> Spellings {
  claim result.words.size == rules.entries.size
  claim every symbol in top { result.alphabet.covers(symbol) }
  claim every symbol in first_rule..rules.entries.size {
    Rule { left, right, .. } = rules.entries[symbol]
    left_of(result.halves.items(), symbol) == left
      and right_of(result.halves.items(), symbol) == right
  }

  claim every symbol, word in result.words { length(word) == rules.entries[symbol].length }

  count = rules.entries.size
  var halves = List.filled(2 * (count - first_rule), Symbol(0))
  for index, rule in rules.entries[first_rule..] {
    invariant every symbol in halves { symbol < count }
    invariant every symbol in first_rule..first_rule + index {
      left_of(halves, symbol) == rules.entries[symbol].left
        and right_of(halves, symbol) == rules.entries[symbol].right
    }

    halves[2 * index] = rule.left
    halves[2 * index + 1] = rule.right
  }

  is_tower = has_only_tower_bells(halves) and has_only_tower_bells(top)
  (alphabet, longest) = if is_tower { (tower_alphabet, max_spelled) } else { (byte_alphabet, 7) }
  var words = List.filled(count, Word(0))
  for bell in 0..first_rule {
    invariant every done in 0..bell { words[done] >> 56 == 1 }
    invariant every done in 0..bell {
      if alphabet.covers(done) { alphabet.spells(words[done], [u8(done)]) }
    }

    words[bell] = (1 << 56) | Int((u64(bell) -% alphabet.lowest) & alphabet.mask & 0xff)
  }

  for symbol in first_rule..count {
    invariant every done in 0..symbol { length(words[done]) == rules.entries[done].length }
    invariant every done in 0..symbol {
      is_short(words[done]) == (rules.entries[done].length <= longest)
    }

    invariant every done in 0..symbol {
      expansion(halves, Symbol(done)).size == rules.entries[done].length
    }

    invariant every done in 0..symbol {
      if alphabet.covers(done) and is_short(words[done]) {
        alphabet.spells(words[done], expansion(halves, Symbol(done)))
      }
    }

    rule = rules.entries[symbol]
    prove alphabet.covers(rule.left) and alphabet.covers(rule.right)
    prove expansion(halves, Symbol(symbol))
      == expansion(halves, rule.left) + expansion(halves, rule.right)
    proof if rule.length <= longest {
      join_spells(
        alphabet,
        words[rule.left],
        words[rule.right],
        expansion(halves, rule.left),
        expansion(halves, rule.right),
      )
    }

    words[symbol] = if rule.length > longest {
      -rule.length
    } else {
      (rule.length << 56) + alphabet.join(words[rule.left], words[rule.right])
    }
  }

  Spellings { words, halves: Packed.of(halves, count), alphabet }
}

simd fn has_only_tower_bells(symbols: [Symbol]) -> Bool {
  claim result == every symbol in symbols { tower_alphabet.covers(symbol) }

  var others: u32 = 0
  for symbol in symbols {
    others |= u32((symbol == 0) | ((symbol > 16) & (symbol < first_rule)))
  }

  others == 0
}

pub inline fn is_short(word: Word) -> Bool { word >= 0 }

pub inline fn length(word: Word) -> Int {
  if is_short(word) { word >> 56 } else { -word }
}

pub inline fn Spellings.halves_of(self, rule: Symbol) -> (Symbol, Symbol) {
  claim result == (left_of(@halves.items(), rule), right_of(@halves.items(), rule))

  @halves.get_two(2 * (Int(rule) - first_rule))
}

// Returns the word of the short symbol that's at an offset in a symbol's expansion, and the offset
// within that.
pub inline fn Spellings.descend(self, root: Symbol, root_offset: Int) -> (Word, Int) {
  spec halves = @halves.items()

  proved require @can_play(root), 0 <= root_offset < length(@words[root])
  claim @alphabet.holds(result.0) and 0 <= result.1 < result.0 >> 56
  claim @alphabet.spelled(result.0)[result.1] == expansion(halves, root)[root_offset]

  var symbol = root, offset = root_offset
  loop {
    invariant @can_play(symbol) and 0 <= offset < length(@words[symbol])
    invariant expansion(halves, symbol)[offset] == expansion(halves, root)[root_offset]
    decreases symbol

    word = @words[symbol]
    if is_short(word) { return (word, offset) }
    (left, right) = @halves_of(symbol)
    left_word = @words[left]
    if offset < length(left_word) {
      // Leaving here keeps the turn a branch. As a select, each level would wait for the last one's
      // length, and a deep descent would take twice as long.
      if is_short(left_word) { return (left_word, offset) }
      symbol = left
    } else {
      offset -= length(left_word)
      symbol = right
    }
  }
}

// Does the same as `descend`, and pushes each symbol that plays later, last first.
pub inline fn Spellings.descend_to_play(
  self,
  root: Symbol,
  root_offset: Int,
  edit pending: List<Symbol>,
) -> (Word, Int) {
  spec halves = @halves.items()
  spec to_play = expansion(halves, root)[root_offset..] + stacked(halves, old pending)

  proved require @can_play(root), 0 <= root_offset < length(@words[root])
  proved require every symbol in pending { @can_play(symbol) }
  claim @alphabet.holds(result.0) and 0 <= result.1 < result.0 >> 56 and result.1 <= root_offset
  claim every symbol in pending { @can_play(symbol) }
  claim @alphabet.spelled(result.0)[result.1..] + stacked(halves, pending) == to_play

  var symbol = root, offset = root_offset
  loop {
    invariant @can_play(symbol) and 0 <= offset < length(@words[symbol]) and offset <= root_offset
    invariant expansion(halves, symbol)[offset..] + stacked(halves, pending) == to_play
    decreases symbol

    word = @words[symbol]
    if is_short(word) { return (word, offset) }
    (left, right) = @halves_of(symbol)
    left_length = length(@words[left])
    if offset < left_length {
      pending.push(right)
      symbol = left
    } else {
      offset -= left_length
      symbol = right
    }
  }
}

// Returns the strokes of two short symbols in a row, which together have to be short too.
inline fn Alphabet.join(self, left: Word, right: Word) -> Int {
  claim 0 <= result < 1 << 56

  strokes = @widened(left) | (@widened(right) <<% (8 * ((left >> 56) & 15)))
  Int((u64.wrap(strokes) | (u64.wrap(strokes >> 56) <<% 4)) & stroke_bytes)
}

// Gives each of a short word's strokes a byte.
inline fn Alphabet.widened(self, word: Word) -> i128 {
  bits = u64.wrap(word) & stroke_bytes
  i128(bits & @mask) | (i128((bits & ~@mask) >> 4) << 56)
}

// Returns one of a short word's strokes.
pub inline fn Alphabet.stroke(self, word: Word, offset: Int) -> u8 {
  proved require @holds(word), 0 <= offset < word >> 56
  claim result == @spelled(word)[offset]

  shift = 8 * offset - 52 * Int(offset >= 7)
  u8.wrap(((u64.wrap(word) >> shift) & @mask) +% @lowest)
}

// Writes a short word's strokes at `at`, and returns where they end. It leaves junk after them.
pub inline fn Alphabet.spell(self, word: Word, edit out: [u8], at: Int) -> Int {
  proved require @holds(word), 0 <= at <= out.size - max_spelled - 1
  claim result == at + (word >> 56) and out[..result] == (old out)[..at] + @spelled(word)

  bits = u64.wrap(word)
  proof stores_spell(self, word)
  out.store_le64(at, (bits & @mask) +% @lowest)
  out.store_le64(at + 7, ((bits >> 4) & @mask) +% @lowest)

  at + (word >> 56)
}
