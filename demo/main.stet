// Rings a peal of an invented method, stores it, and jumps to a passage in the middle.

import peal
import ../ringing

const bells = 8
const rows = 5040
const passage_row = 3200

fn main() {
  method = ringing.Method.invent(bells, seed: 1)
  Console.print("Method: {method.notation()}")

  saved = peal.build(method.ring(rows, seed: 1)).save()
  grammar = peal.load(saved)
  Console.print(
    "{grammar.size} strokes in {grammar.rule_count()} rules, saved in {saved.size} bytes"
  )

  // A simulator would call `next` each time that a bell is due.
  var player = grammar.play_from(passage_row * bells) else panic("the passage is in the peal")
  for row in passage_row..passage_row + 6 {
    var line = "Row {row}:"
    for _ in 0..bells {
      line.add(" {player.next() else panic("the row is in the peal")}")
    }

    Console.print(line)
  }
}
