// The rules that take more than one call to state. Nothing here is compiled.

part of peal

// A grammar that was saved always loads, and as the same sequence.
pub proof fn saved_grammar_loads(grammar: Grammar) {
  claim load(grammar.save()).sequence() == grammar.sequence()

  grammar_is_sound(grammar)
  numbers_fix_sequence(load(grammar.save()), grammar)
}

// From end to end: after building, saving and loading, any position has the original's stroke.
pub proof fn original_is_heard(strokes: [u8], position: Int) {
  claim if build(strokes) returns grammar {
    load(grammar.save()).stroke_at(position) == strokes.get(position)
  } by {
    saved_grammar_loads(build(strokes))
  }
}

// If a file loads, it's refused when it's cut short anywhere, whatever its last four bytes are
// then.
pub proof fn cut_file_is_refused(file: [u8], size: Size) {
  require size < file.size
  claim if load(file) succeeds { load(file[..size]) fails _ }

  cut = file[..size]
  if is_whole(file) and is_whole(cut) {
    varints.later_bytes_are_ignored(cut, file, header.size, size - 4, size - 4)
    varints.numbers_split(file, header.size, size - 4, file.size - 4)
    varints.more_numbers(file, header.size, size - 4, file.size - 4)
  }
}
