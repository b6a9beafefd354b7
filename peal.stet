// Stores a peal's strokes as a pair-replacement grammar, so that playback can begin at any stroke
// without unpacking what comes before.
//
// A stroke is the number of the bell that rings, and can be any byte. Positions count from 0.
//
// A grammar is either of bare strokes, or is a *touch*, which also knows its rows, leads and calls.
// making.stet makes touches, touches.stet looks things up in them by number, and finding.stet finds
// a row by its bells.

pub module

part playing, saving, making, touches, finding, laws
part proofs/playing, proofs/saving, proofs/making, proofs/finding

import ./balancing { unpacked }
import ./meaning { are_bells, expansion, left_of, right_of, stacked, strokes_of }
import ./outlines { ListedCall, Outline }
import ./packed { Packed }
import ./pairing
import ./rules { Rules, Symbol, first_rule, max_symbols }
import ./spelling { Spellings, Word, is_short, length, lengths_of, max_spelled }
import ./starts { Starts, start_of }
import ./stroke_limit

pub type Grammar {
  symbols: Spellings,
  top: Packed,
  starts: Starts,
  pub readonly size: Int,  // The number of strokes.
  // If the rules are deep, shallow ones that are played in their place. They're never saved.
  twin: Box<Grammar>? = none,
  touch_parts: TouchParts? = none,  // Bare strokes have none.
}
  claim every symbol in @top.items() { @symbols.can_play(symbol) }
  // The top level's lengths add up to the number of strokes.
  claim @size == lengths_of(@top.items(), @symbols.words).sum()
  // The index is of this top level.
  claim @starts.lengths == lengths_of(@top.items(), @symbols.words)
  claim if @twin is some(twin) {
    strokes_of(twin.symbols.halves.items(), twin.top.items())
      == strokes_of(@symbols.halves.items(), @top.items())
  }
  claim if @touch_parts is some(parts) {
    Outline { bells, rows, .. } = parts.outline
    strokes = strokes_of(@symbols.halves.items(), @top.items())
    @size == rows * bells
      and are_bells(strokes, bells)  // Every stroke of a touch is one of its own bells.
      and is_in_order(parts.row_index)
      and indexes(parts.row_index, strokes, bells, rows)
  }

// What a touch has besides its strokes.
type TouchParts {
  outline: Outline,
  row_index: List<IndexEntry>,  // Finds rows by their bells. It's never saved.
}

// Only a touch has one.
inline fn Grammar.outline(self) -> read Outline? { @touch_parts?.outline }

// All the strokes that a grammar stands for.
pub spec fn Grammar.sequence(self) -> [u8] {
  claim result.size == @size by { starts_in_strokes(@symbols, @top.items(), @top.items().size) }

  strokes_of(@symbols.halves.items(), @top.items())
}

// The most that `build` takes, since it keeps positions in 32 bits, and the most that any call
// returns at once.
pub const max_strokes = stroke_limit.max_strokes

pub type TooLong = stroke_limit.TooLong

// Builds a grammar by replacing the commonest adjacent pair with a new rule until no pair repeats.
pub fn build(strokes: [u8]) -> Grammar fails TooLong {
  // stroke_limit.stet says why the limit is spelled out.
  claim fails == (strokes.size > 1 << 30)
  claim if succeeds { result.sequence() == strokes and result.row_count() is none }

  if strokes.size > max_strokes { fail TooLong { strokes: strokes.size } }
  (rules, top) = pairing.find_rules(strokes)
  grammar = Grammar.assemble(rules, top, strokes.size)
    else panic("the lengths add up to the number of strokes")

  // The search for rules isn't proved, so a slip there has to stop here, before it can be saved.
  if not grammar.plays(strokes) { panic("the rules expand to the original strokes") }
  grammar
}

// Compares a piece at a time, so that each stays in the cache.
fn Grammar.plays(self, strokes: [u8]) -> Bool {
  claim result == (@sequence() == strokes)

  if @size != strokes.size { return false }
  var at = 0
  while at < @size {
    invariant 0 <= at <= @size and @sequence()[..at] == strokes[..at]

    piece = strokes[at..].first_items(1 << 14)
    if not (@strokes(at, piece.size) is some(played) and played == piece) { return false }
    at += piece.size
  }

  true
}

// Returns none if the top level's lengths don't add up to `size`.
fn Grammar.assemble(rules: Rules, top: [Symbol], size: Int) -> Grammar? {
  require size >= 0, every symbol in top { symbol < rules.entries.size }
  claim (result is not none) == (top.sum(symbol => rules.entries[symbol].length) == size)
  claim if result is some(grammar) { grammar.is_made_of(rules, top, size) }

  var grammar = try Grammar.lay_out(rules, top, size)
  (twin_rules, twin_top) = balancing.balanced(rules, top) else return grammar
  twin = Grammar.lay_out(twin_rules, twin_top, size) else panic("twins have the same lengths")
  proof twins_play_alike(twin, twin_rules, twin_top, grammar, rules, top)
  grammar.twin = Box.of(twin)
  grammar
}

// Does the same as `assemble`, but leaves out any twin.
simd fn Grammar.lay_out(rules: Rules, top: [Symbol], size: Int) -> Grammar? {
  require size >= 0, every symbol in top { symbol < rules.entries.size }
  claim (result is not none) == (top.sum(symbol => rules.entries[symbol].length) == size)
  claim if result is some(grammar) { grammar.is_made_of(rules, top, size) }

  symbols = Spellings.of(rules, top)
  prove lengths_of(top, symbols.words).sum() == top.sum(symbol => rules.entries[symbol].length)
  starts = try Starts.of(top, symbols.words, size)
  Grammar { symbols, top: Packed.of(top, rules.entries.size), starts, size }
}

spec fn Grammar.is_made_of(self, rules: Rules, top: [Symbol], size: Int) -> Bool {
  @size == size
    and @outline() is none
    and @top.items() == top
    and @symbols.words.size == rules.entries.size
    and every rule in first_rule..rules.entries.size {
      left_of(@symbols.halves.items(), rule) == rules.entries[rule].left
        and right_of(@symbols.halves.items(), rule) == rules.entries[rule].right
        and length(@symbols.words[rule]) == rules.entries[rule].length
    }
}

// The grammar to read strokes from.
inline fn Grammar.shallow(self) -> read Grammar {
  claim result.sequence() == @sequence()

  if @twin is some(twin) { twin.value } else { self }
}

pub fn Grammar.rule_count(self) -> Int { @symbols.words.size - first_rule }

// The number of symbols in the top-level sequence.
pub fn Grammar.top_size(self) -> Size { @top.size() }
