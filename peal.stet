// Stores a peal's strokes as a pair-replacement grammar, so that playback can begin at any stroke
// without unpacking what comes before.
//
// A stroke is the number of the bell that rings, and can be any byte. Positions count from 0.

pub module

part saving

import ./pairing
import ./rules { Rules, Symbol, first_rule, max_symbols }

// The top level is indexed in blocks. A position for each symbol would triple its memory.
const block_size = 16

pub type Grammar {
  rules: Rules,
  top: List<Symbol>,
  block_starts: List<Int>,  // The position of each block's first stroke.
  pub readonly size: Int,   // The number of strokes.
}
  claim every symbol in @top { symbol < @rules.entries.size }
  claim @size == total_length(@rules, @top)

spec fn total_length(rules: Rules, symbols: [Symbol]) -> Int {
  symbols.sum(symbol => rules.entries.get(symbol)?.length else 0)
}

// The most that `build` takes, since it keeps positions in 32 bits.
pub const max_strokes = pairing.max_strokes

pub data TooLong { strokes: Size }

TooLong is Shown {
  fn text(self) -> Text { "{@strokes} strokes is over the limit of {max_strokes}" }
}

// Builds a grammar by replacing the commonest adjacent pair with a new rule until no pair repeats.
pub fn build(strokes: [u8]) -> Grammar fails TooLong {
  tested claim if succeeds { result.strokes(0, result.size) == strokes.list() }

  if strokes.size > max_strokes { fail TooLong { strokes: strokes.size } }
  (rules, top) = pairing.find_rules(strokes)
  Grammar.assemble(rules, top) else panic("the lengths add up to the number of strokes")
}

// Returns none if there are more strokes than an Int can count.
fn Grammar.assemble(take rules: Rules, take top: List<Symbol>) -> Grammar? {
  require every symbol in top { symbol < rules.entries.size }

  var block_starts = List<Int>(), size = 0
  for index, symbol in top {
    if index % block_size == 0 { block_starts.push(size) }
    size = try size.checked_add(rules.length(symbol))
  }

  Grammar { rules, top, block_starts, size }
}

pub fn Grammar.rule_count(self) -> Int { @rules.entries.size - first_rule }

// The number of symbols in the top-level sequence.
pub fn Grammar.top_size(self) -> Size { @top.size }

// Returns the bell that rings at a position, or none if there's no such stroke.
pub fn Grammar.stroke_at(self, position: Int) -> u8? {
  claim never allocates

  if not 0 <= position < @size { return none }
  (index, offset) = @locate(position)
  descend(@rules, @top[index], offset, _ => {})
}

// Returns `count` strokes from a position on, or none if they aren't all there.
pub fn Grammar.strokes(self, position: Int, count: Int) -> List<u8>? {
  var player = try @play_from(position)
  if not 0 <= count <= @size - position { return none }
  List.filled_by(count, _ => player.next() else panic("the lengths add up to the size"))
}

// Returns a player whose next stroke is the one at `position`. At `size` it has nothing to play,
// and outside 0..=size the result is none.
pub fn Grammar.play_from(self, position: Int) -> Player? {
  if not 0 <= position <= @size { return none }
  if position == @size {
    return Player { grammar: self, pending: [], next_top: @top.size }
  }

  (index, offset) = @locate(position)
  var pending = List<Symbol>()
  bell = descend(@rules, @top[index], offset, later => pending.push(later))
  pending.push(bell)
  Player { grammar: self, pending, next_top: index + 1 }
}

// Returns the index of the top-level symbol that has a stroke, and the stroke's offset within it.
fn Grammar.locate(self, position: Int) -> (Int, Int) {
  require 0 <= position < @size

  block = @block_starts.partition_point(start => start <= position) - 1
  var index = block * block_size, offset = position - @block_starts[block]
  loop {
    length = @rules.length(@top[index])
    if offset < length { return (index, offset) }
    offset -= length
    index += 1
  }
}

// Returns the bell at an offset in a symbol's expansion. On the way down, it calls `defer` with
// each symbol that plays after that bell, last first.
inline fn descend(rules: Rules, root: Symbol, root_offset: Int, defer: fn(Symbol)) -> u8 {
  var symbol = root, offset = root_offset
  while symbol >= first_rule {
    rule = rules.entries[symbol]
    left_length = rules.length(rule.left)
    if offset < left_length {
      defer(rule.right)
      symbol = rule.left
    } else {
      offset -= left_length
      symbol = rule.right
    }
  }

  u8(symbol)
}

// Plays strokes in order. It borrows its grammar, and holds one symbol for each level of rules.
pub type Player {
  grammar: read Grammar,
  pending: List<Symbol>,  // What's left of the current top-level symbol, last first.
  next_top: Size,
}

pub Player is Iterator {
  // Returns the next stroke, or none at the end.
  fn next(edit self) -> u8? {
    var symbol = @pending.pop() else {
      next = try @grammar.top.get(@next_top)
      @next_top += 1
      next
    }

    while symbol >= first_rule {
      rule = @grammar.rules.entries[symbol]
      @pending.push(rule.right)
      symbol = rule.left
    }

    u8(symbol)
  }
}
