// Reading strokes from a grammar.
//
// Symbols are a few strokes long, and no processor can predict how many. So they're spelled into a
// buffer a batch at a time, with no branch that depends on a short symbol's length.

part of peal

// This many symbols are about ten rows. Larger batches gain little, and waste more after a jump.
const batch_size = 32

// Spelling the last symbol writes one byte more than it could have.
const buffer_size = max_spelled * batch_size + 1

type Buffer = [u8; buffer_size]
type Offset = Int where 0 <= it <= buffer_size

// Returns the bell that rings at a position, or none if there's no such stroke.
pub simd fn Grammar.stroke_at(self, position: Int) -> u8? {
  claim result == @sequence().get(position)
  claim never panics
  claim terminates
  claim never allocates

  if not 0 <= position < @size { return none }
  grammar = @shallow()
  grammar.top.prefetch(grammar.starts.near(position) + 16)
  (index, top_offset) = grammar.starts.locate(position)
  proof sequence_from(grammar, index)
  (word, offset) = grammar.symbols.descend(grammar.top.get(index), top_offset)
  grammar.symbols.alphabet.stroke(word, offset)
}

// Returns `count` strokes from a position on, or none if they aren't all there, or are more than
// `max_strokes`.
pub simd fn Grammar.strokes(self, position: Int, count: Int) -> List<u8>? {
  // stroke_limit.stet says why the limit is spelled out.
  claim (result is not none)
    == (position >= 0 and 0 <= count <= 1 << 30 and position + count <= @size)
  claim if result is some(strokes) { strokes == @sequence()[position..position + count] }
  claim never panics
  claim terminates

  if not 0 <= position <= @size or not 0 <= count <= @size - position { return none }
  if count > max_strokes { return none }
  grammar = @shallow()
  var strokes = List<u8>(), buffer: Buffer = [0; buffer_size], cursor = grammar.cursor_at(position)
  strokes.reserve_exact(count)
  while strokes.size < count {
    // The passage is right so far, and the cursor is at its next stroke.
    invariant strokes.size <= count and strokes == @sequence()[position..position + strokes.size]
    invariant strokes.size == count
      or grammar.to_play(cursor) == @sequence()[position + strokes.size..]
    decreases count - strokes.size

    // A symbol of ringing is about four strokes, so a short passage seldom needs a second batch.
    wanted = count - strokes.size
    (from, to) = grammar.unpack(edit cursor, edit buffer, min(wanted / 4 + 3, batch_size))
    strokes.extend(buffer[from..from + min(to - from, wanted)])
  }

  strokes
}

// Returns a player whose next stroke is the one at `position`. At `size` it has nothing to play,
// and outside 0..=size the result is none.
pub inline fn Grammar.play_from(self, position: Int) -> Player? {
  claim (result is not none) == (0 <= position <= @size)
  claim if result is some(player) { player.remaining() == @sequence()[position..] }
  claim never panics
  claim terminates

  if not 0 <= position <= @size { return none }
  grammar = @shallow()
  Player { grammar, cursor: grammar.cursor_at(position) }
}

// Plays strokes in order. It borrows its grammar, and holds one batch of strokes, and one symbol
// for each level of rules.
pub type Player {
  grammar: read Grammar,
  cursor: Cursor,
  buffer: Buffer = [0; buffer_size],
  at: Offset = 0,
  end: Offset = 0,
}
  claim @at <= @end and @grammar.has(@cursor)

// The strokes that a player has yet to play.
pub spec fn Player.remaining(self) -> [u8] { @buffer[@at..@end] + @grammar.to_play(@cursor) }

pub Player is Iterator {
  // Returns the next stroke, or none at the end.
  inline fn next(edit self) -> u8? {
    claim if result is some(bell) {
      (old self).remaining() == [bell] + @remaining()
    } else {
      (old self).remaining() == [] and @remaining() == []
    }

    claim never panics
    claim terminates

    if @at >= @end {
      (@at, @end) = @grammar.unpack(edit @cursor, edit @buffer, batch_size)
      if @at >= @end { return none }
    }

    bell = @buffer[@at]
    @at += 1
    bell
  }
}

// Where the next batch starts.
type Cursor {
  pending: List<Symbol> = [],  // What's left of a long top-level symbol, last first.
  next_top: Size,
  skip: Int = 0,  // Just after a jump, how far it landed into the next top-level symbol.
}

// If this were inline, a caller's vast constant would reach the marks, and not compile.
simd fn Grammar.cursor_at(self, position: Int) -> Cursor {
  proved require 0 <= position <= @size
  claim @has(result) and @to_play(result) == @sequence()[position..]

  if position == @size { return Cursor { next_top: @top.size() } }

  // Fetch the first batch's symbols while the marks are on their way.
  near = @starts.near(position)
  for ahead in [0, batch_size, 2 * batch_size] { @top.prefetch(near + ahead) }
  (next_top, skip) = @starts.locate(position)
  proof sequence_from(self, next_top)
  Cursor { next_top, skip }
}

// Spells the next `count` short symbols, or as many as there are, and returns where their strokes
// start and end in the buffer.
simd fn Grammar.unpack(self, edit cursor: Cursor, edit buffer: Buffer, count: Int) -> (Int, Int) {
  spec to_play = @to_play(old cursor)

  require 0 < count <= batch_size
  proved require @has(cursor)
  claim @has(cursor) and 0 <= result.0 <= result.1 <= buffer_size
  claim buffer[result.0..result.1] + @to_play(cursor) == to_play
  claim result.0 < result.1 or to_play == []

  var end = 0, to_spell = count
  while to_spell > 0 {
    invariant 0 <= to_spell <= count and count - to_spell <= end <= max_spelled * (count - to_spell)
    invariant @is_unpacking(cursor, buffer[..end], to_play)
    decreases to_spell

    spec was = cursor
    spec spelled = buffer[..end]
    if cursor.pending.last() is some(symbol) {
      word = @symbols.words[symbol]
      if is_short(word) {
        cursor.pending.pop()
        end = @symbols.alphabet.spell(word, edit buffer, end)
        prove @ahead(was) == @symbols.alphabet.spelled(word) + @ahead(cursor)
        proof spelled_more(self, was, spelled, cursor, @symbols.alphabet.spelled(word), to_play)
        to_spell -= 1
        continue
      }
    } else {
      last = min(cursor.next_top + to_spell, @top.size())
      stop = @spell_while_short(cursor.next_top, last, edit buffer, edit end)
      to_spell -= stop - cursor.next_top
      cursor.next_top = stop
      prove buffer[..end] + @ahead(cursor) == spelled + @ahead(was)
      prove @is_unpacking(cursor, buffer[..end], to_play)
      if stop == last { break }
    }

    spec entering = cursor
    spec before = buffer[..end]
    word = @enter_long(edit cursor, is_first: end == 0)
    end = @symbols.alphabet.spell(word, edit buffer, end)
    prove @is_unpacking(cursor, before + @symbols.alphabet.spelled(word), to_play)
    to_spell -= 1
  }

  (replace(edit cursor.skip, 0), end)
}

// Spells a range of the top level as far as its first long symbol, and returns where it stopped.
inline fn Grammar.spell_while_short(
  self,
  from: Int,
  to: Int,
  edit buffer: Buffer,
  edit end: Int,
) -> Int {
  proved require 0 <= from <= to <= @top.items().size,
    0 <= end < buffer_size - max_spelled * (to - from)
  claim from <= result <= to and result - from <= end - old end <= max_spelled * (result - from)
  claim result == from or end - old end >= @starts.lengths[from]
  claim buffer[..end] + @strokes_from(result) == (old buffer)[..old end] + @strokes_from(from)

  alphabet = @symbols.alphabet
  words = @symbols.words[..]
  @top.visit_while(from, to, (index, symbol) => {
    invariant from <= index <= to and index - from <= end - old end <= max_spelled * (index - from)
    invariant index == from or end - old end >= @starts.lengths[from]
    invariant buffer[..end] + @strokes_from(index) == (old buffer)[..old end] + @strokes_from(from)

    word = words[symbol]
    prove symbol == @top.items()[index]
    proof sequence_from(self, index)
    if is_short(word) { end = alphabet.spell(word, edit buffer, end) }

    is_short(word)
  })
}

// Descends the next symbol, which may be long, and returns the word of its first short one. At the
// start of a batch, it passes over whatever short symbols a jump has skipped.
fn Grammar.enter_long(self, edit cursor: Cursor, is_first: Bool) -> Word {
  proved require @has_symbols_of(cursor), not is_first or @has(cursor)
  proved require not cursor.pending.is_empty() or cursor.next_top < @top.items().size
  claim @has_symbols_of(cursor) and @symbols.alphabet.holds(result) and result >> 56 >= 1
  claim if is_first {
    0 <= cursor.skip < result >> 56
      and @symbols.alphabet.spelled(result)[cursor.skip..] + @ahead(cursor) == @to_play(old cursor)
  } else {
    cursor.skip == old cursor.skip
      and @symbols.alphabet.spelled(result) + @ahead(cursor) == @ahead(old cursor)
  }

  symbol = cursor.pending.pop() else {
    cursor.next_top += 1
    @top.get(cursor.next_top - 1)
  }

  prove @ahead(old cursor) == expansion(@symbols.halves.items(), symbol) + @ahead(cursor)
  skip = if is_first { cursor.skip } else { 0 }
  (word, offset) = @symbols.descend_to_play(symbol, skip, edit cursor.pending)
  if is_first { cursor.skip = offset }
  word
}
