// Reading strokes from a grammar.
//
// Symbols are a few strokes long, and no processor can predict how many. So they're spelled into a
// buffer a batch at a time, with no branch that depends on a short symbol's length.

part of peal

// This many symbols are about ten rows. Larger batches gain little, and waste more after a jump.
const batch_size = 32

// Spelling the last symbol writes one byte more than it could have.
const buffer_size = max_spelled * batch_size + 1

type Buffer = [u8; buffer_size]
type Offset = Int where 0 <= it <= buffer_size

// Returns the bell that rings at a position, or none if there's no such stroke.
pub simd fn Grammar.stroke_at(self, position: Int) -> u8? {
  claim result == @sequence().get(position)
  claim never panics
  claim terminates
  claim never allocates

  if not 0 <= position < @size { return none }
  @top.prefetch(@starts.near(position) + 16)
  (index, top_offset) = @starts.locate(position)
  proof sequence_from(self, index)
  (word, offset) = @symbols.descend(@top.get(index), top_offset)
  @symbols.code.stroke(word, offset)
}

// Returns `count` strokes from a position on, or none if they aren't all there.
pub simd fn Grammar.strokes(self, position: Int, count: Int) -> List<u8>? {
  if not 0 <= position <= @size or not 0 <= count <= @size - position { return none }
  var strokes = List<u8>(), buffer: Buffer = [0; buffer_size], cursor = @cursor_at(position)
  strokes.reserve_exact(count)
  while strokes.size < count {
    // A symbol of ringing is about four strokes, so a short passage seldom needs a second batch.
    wanted = count - strokes.size
    (from, to) = @unpack(edit cursor, edit buffer, min(wanted / 4 + 3, batch_size))
    strokes.extend(buffer[from..from + min(to - from, wanted)])
  }

  strokes
}

// Returns a player whose next stroke is the one at `position`. At `size` it has nothing to play,
// and outside 0..=size the result is none.
pub inline fn Grammar.play_from(self, position: Int) -> Player? {
  if not 0 <= position <= @size { return none }
  Player { grammar: self, cursor: @cursor_at(position) }
}

// Plays strokes in order. It borrows its grammar, and holds one batch of strokes, and one symbol
// for each level of rules.
pub type Player {
  grammar: read Grammar,
  cursor: Cursor,
  buffer: Buffer = [0; buffer_size],
  at: Offset = 0,
  end: Offset = 0,
}

pub Player is Iterator {
  // Returns the next stroke, or none at the end.
  inline fn next(edit self) -> u8? {
    if @at >= @end {
      (@at, @end) = @grammar.unpack(edit @cursor, edit @buffer, batch_size)
      if @at >= @end { return none }
    }

    bell = @buffer[@at]
    @at += 1
    bell
  }
}

// Where the next batch starts.
type Cursor {
  pending: List<Symbol> = [],  // What's left of a long top-level symbol, last first.
  next_top: Size,
  skip: Int = 0,  // Just after a jump, how far it landed into the next top-level symbol.
}

inline fn Grammar.cursor_at(self, position: Int) -> Cursor {
  if position == @size { return Cursor { next_top: @top.size() } }

  // Fetch the first batch's symbols while the marks are on their way.
  near = @starts.near(position)
  for ahead in [0, batch_size, 2 * batch_size] { @top.prefetch(near + ahead) }
  (next_top, skip) = @starts.locate(position)
  Cursor { next_top, skip }
}

// Spells the next `count` short symbols, or as many as there are, and returns where their strokes
// start and end in the buffer.
simd fn Grammar.unpack(self, edit cursor: Cursor, edit buffer: Buffer, count: Int) -> (Int, Int) {
  require 0 < count <= batch_size

  code = @symbols.code
  words = @symbols.words[..]
  var end = 0, to_spell = count
  while to_spell > 0 {
    if cursor.pending.last() is some(symbol) {
      word = words[symbol]
      if is_short(word) {
        cursor.pending.pop()
        end = code.spell(word, edit buffer, end)
        to_spell -= 1
        continue
      }
    } else {
      last = min(cursor.next_top + to_spell, @top.size())
      stop = @top.visit_while(cursor.next_top, last, symbol => {
        word = words[symbol]
        if is_short(word) { end = code.spell(word, edit buffer, end) }
        is_short(word)
      })

      to_spell -= stop - cursor.next_top
      cursor.next_top = stop
      if stop == last { break }
    }

    end = code.spell(@enter_long(edit cursor, is_first: end == 0), edit buffer, end)
    to_spell -= 1
  }

  (replace(edit cursor.skip, 0), end)
}

// Descends the next symbol, which may be long, and returns the word of its first short one. At the
// start of a batch, it passes over whatever short symbols a jump has skipped.
fn Grammar.enter_long(self, edit cursor: Cursor, is_first: Bool) -> Word {
  symbol = cursor.pending.pop() else {
    cursor.next_top += 1
    @top.get(cursor.next_top - 1)
  }

  skip = if is_first { cursor.skip } else { 0 }
  (word, offset) = @symbols.descend_to_play(symbol, skip, edit cursor.pending)
  if is_first { cursor.skip = offset }
  word
}
