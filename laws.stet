// The rules that take more than one call to state. Nothing here is compiled.

part of peal

// A grammar that was saved always loads, and as the same sequence. A touch has the same rows,
// leads and calls, and bare strokes still have none.
pub proof fn saved_grammar_loads(grammar: Grammar) {
  claim load(grammar.save()).sequence() == grammar.sequence()
  claim load(grammar.save()).outline() == grammar.outline()

  numbers_are_sound(grammar)
  numbers_fix_grammar(load(grammar.save()), grammar)
}

// From end to end: after building, saving and loading, any position has the original's stroke.
pub proof fn original_is_heard(strokes: [u8], position: Int) {
  claim if build(strokes) returns grammar {
    load(grammar.save()).stroke_at(position) == strokes.get(position)
  } by {
    saved_grammar_loads(build(strokes))
  }
}

// If a file loads, it's refused when it's cut short anywhere, whatever its last four bytes are
// then.
pub proof fn cut_file_is_refused(file: [u8], size: Size) {
  require size < file.size
  claim if load(file) succeeds { load(file[..size]) fails _ }

  cut = file[..size]
  if is_whole(file) and is_whole(cut) {
    varints.later_bytes_are_ignored(cut, file, header.size, size - 4, size - 4)
    varints.numbers_split(file, header.size, size - 4, file.size - 4)
    varints.more_numbers(file, header.size, size - 4, file.size - 4)
  }
}

// Bare strokes are refused just when their touch is, and in the same way.
pub proof fn ringing_is_refused_alike(method: Method, rows: Size, seed: Int) {
  claim if ring_invented(method, rows, seed) fails _ { method.ring(rows, seed) fails _ }
  claim if method.ring(rows, seed) fails TooLong(bare) {
    ring_invented(method, rows, seed) fails TooLong(touch) and touch == bare
  }

  claim if method.ring(rows, seed) fails TooManyRows(bare) {
    ring_invented(method, rows, seed) fails TooManyRows(touch) and touch == bare
  }
}

// A jump to a row plays that row, and asking where I am there agrees.
pub proof fn row_is_found(touch: Grammar, row: Int) {
  claim if touch.row_start(row) is some(start) and touch.bell_count() is some(bells) {
    touch.strokes(start, bells) is some(heard)
      and heard == row_in(touch.sequence(), bells, row)
      and touch.locate(start) is some(here)
      and here.row == row
      and here.place == 0
  }
}

// A stroke is in a lead just when it's from that lead's start up to the next one's, if any.
pub proof fn lead_is_found(touch: Grammar, lead: Int, position: Int) {
  claim if touch.lead_start(lead) is some(start) {
    touch.locate(start) is some(here) and here.lead == lead and here.place == 0
  }

  claim if touch.locate(position) is some(here) {
    touch.lead_start(here.lead) is not none
      and if touch.lead_start(lead) is some(start) { (start <= position) == (lead <= here.lead) }
  }
}

// A call is at the start of a row of its own lead, and is the next call there.
pub proof fn call_is_found(touch: Grammar, number: Int) {
  claim if touch.call(number) is some(call) {
    touch.locate(call.position) is some(here)
      and here.lead == call.lead
      and here.place == 0
      and here.next_call == number
  }

  if touch.outline() is some(outline) { outlines.calls_rise(outline) }
}

// The calls at or after a stroke are its next call and those that follow that.
pub proof fn no_call_is_missed(touch: Grammar, position: Int, number: Int) {
  claim if touch.locate(position) is some(here) and touch.call(number) is some(call) {
    (call.position >= position) == (here.next_call is some(next) and next <= number)
  }

  claim if touch.locate(position)?.next_call is some(next) { touch.call(next) is not none }

  if touch.outline() is some(outline) { outlines.calls_rise(outline) }
}

// A jump to a row that was found by its bells plays those bells, and asking where I am agrees.
pub proof fn found_row_is_heard(touch: Grammar, text: Str) {
  claim if touch.find_row(text) returns some(found) {
    touch.strokes(found.position, text.size) is some(heard)
      and heard == notation.bells_of(text.bytes)
      and touch.locate(found.position) is some(here)
      and here.row == found.row
      and here.place == 0
  }
}

// If I hear a row and write it down, it's found there or earlier.
pub proof fn heard_row_is_found(touch: Grammar, row: Int, text: Str) {
  require touch.bell_count() is some(bells) and notation.is_written_row(text.bytes, bells)
  claim if touch.row_start(row) is some(start)
      and touch.strokes(start, text.size) is some(heard)
      and heard == notation.bells_of(text.bytes) {
    touch.find_row(text) is some(found) and found.row <= row
  }
}
