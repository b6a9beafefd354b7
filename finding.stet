// Finding a row of a touch by its bells.

part of peal

import ./notation
import ./repeats { Repeat }

// A row's number, and the position of its first stroke.
pub data FoundRow { row: Int, position: Int }

pub data BadRow {}

BadRow is Shown {
  fn text(self) -> Text {
    "a row needs each of the touch's bells just once, and nothing else"
  }
}

// Finds the first whole row with the bells that are written, as in "15623478". Returns none if
// it's never rung, or if the grammar is of bare strokes.
pub fn Grammar.find_row(self, text: Str) -> FoundRow? fails BadRow {
  outline = try @outline
  wanted = notation.parse_row(text, outline.bells) else fail BadRow {}
  end = Repeat { from: outline.rows, to: outline.rows }
  var from = 0
  for repeat in repeats.find(@symbols, @top, outline.bells) + [end] {
    for row in from..repeat.from {
      position = row * outline.bells
      if @strokes(position, outline.bells) == wanted { return FoundRow { row, position } }
    }

    from = repeat.to
  }

  none
}
