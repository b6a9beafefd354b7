// Rings a peal of an invented method, stores it, and jumps to a passage in the middle. Then rings a
// peal of Cambridge, and jumps to its third bob and to a course end.

import peal
import ../ringing

const bells = 8
const rows = 5040
const passage_row = 3200
const course_end = "15623478"

fn main() {
  practise_invented()
  practise_cambridge()
}

fn practise_invented() {
  method = ringing.Method.invent(bells, seed: 1)
  Console.print("Method: {method.notation()}")

  saved = peal.build(method.ring(rows, seed: 1)).save()
  grammar = peal.load(saved)
  Console.print(
    "{grammar.size} strokes in {grammar.rule_count()} rules, saved in {saved.size} bytes"
  )

  play_rows(grammar, passage_row * bells, passage_row)
}

fn practise_cambridge() {
  saved = peal.ring_composition(
    bells,
    lead: "x38x14x1258x36x14x58x16x78,12",
    bob: "14",
    single: "1234",
    calling: "ppbpppp ppbbppp pppbppb ppppppb ppppppb".repeat(5),
  ).save()

  touch = peal.load(saved)
  call = touch.call(2) else panic("the peal has three bobs")
  here = touch.locate(call.position) else panic("a call is in its touch")
  Console.print("Cambridge Surprise Major, from the third {call.kind}, in lead {call.lead}")
  play_rows(touch, call.position, here.row)

  found = touch.find_row(course_end) else panic("the peal has that course end")
  Console.print("And from the course end {course_end}")
  play_rows(touch, found.position, found.row)
}

fn play_rows(grammar: peal.Grammar, position: Int, first_row: Int) {
  // A simulator would call `next` each time that a bell is due.
  var player = grammar.play_from(position) else panic("the passage is in the peal")
  for row in first_row..first_row + 6 {
    var line = "Row {row}:"
    for _ in 0..bells {
      line.add(" {player.next() else panic("the row is in the peal")}")
    }

    Console.print(line)
  }
}
