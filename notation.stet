// Reads place notation, such as "x16x16x16,12", and rows, such as "135246".

import ./basics { BellCount, Change, bell_letters, is_change, source, swaps_within }

const place_letters = ascii_set(bell_letters)

pub spec fn are_changes(changes: [Change], bells: Int) -> Bool {
  changes.size >= 1 and every change in changes { is_change(change, bells) }
}

// Returns the changes in the order that they're rung, or none if the notation is bad.
pub fn parse(text: Str, bells: BellCount) -> List<Change>? {
  claim if result is some(changes) { are_changes(changes, bells) }

  (before, after) = text.bytes.cut(',')
  first = try parse_side(before, bells)
  second = after else return first
  there_and_back(first) + there_and_back(try parse_side(second, bells))
}

fn there_and_back(changes: [Change]) -> List<Change> {
  changes.list() + changes[..changes.size - 1].reversed()
}

// Reads one change or more, with no comma among them.
fn parse_side(text: [u8], bells: BellCount) -> List<Change>? {
  claim if result is some(changes) { are_changes(changes, bells) }

  var changes = List<Change>(), at = 0
  while at < text.size {
    all_swap = text[at] is 'x' | '-'
    end = if all_swap { at + 1 } else { text.skip(at, place_letters) }
    if end == at { return none }
    changes.push(try change_making(if all_swap { [] } else { text[at..end] }, bells))
    if end == text.size { return changes }
    at = if text[end] == '.' { end + 1 } else { end }
  }

  none  // It's empty, or ends with a dot.
}

// Returns the change in which just the named places stay, or none if the others don't pair up.
fn change_making(places: [u8], bells: BellCount) -> Change? {
  claim if result is some(change) {
    is_change(change, bells) and every place in 0..bells {
      (source(change, place) == place) == places.has(bell_letters[place])
    }
  }

  var change: Change = 0, place = 0, made = 0
  while place < bells {
    invariant 0 <= place <= bells and swaps_within(change, 0, place)
    invariant 0 <= made <= places.size and every other in 0..bells {
      places[..made].has(bell_letters[other]) == (other < place and source(change, other) == other)
    }

    if places.get(made) == bell_letters[place] {
      made += 1
      place += 1
    } else {
      if place + 1 == bells { return none }
      change |= Change(1) << place
      place += 2
    }
  }

  // A place is left over if it's out of order, beyond the bells, or the second of a pair.
  if made == places.size { change } else { none }
}

// Whether a text has each bell's letter just once, and nothing else.
pub spec fn is_written_row(text: [u8], bells: BellCount) -> Bool {
  text.size == bells and every place, letter in text {
    bell_letters.bytes[..bells].has(letter) and not text[..place].has(letter)
  }
}

// The bell that each letter stands for.
pub spec fn bells_of(text: [u8]) -> [u8] { text.map(letter => bell_of(letter)) }

spec fn bell_of(letter: u8) -> u8 {
  match letter {
    '1'..='9' => letter - '0'
    '0' => 10
    'E' => 11
    'T' => 12
    'A'..='D' => letter - 'A' + 13
    else => 0
  }
}

// Returns a row's bells in the order that they strike, or none unless it has each just once.
pub fn parse_row(text: Str, bells: BellCount) -> List<u8>? {
  claim (result is not none) == is_written_row(text.bytes, bells)
  claim if result is some(row) { row == bells_of(text.bytes) }

  if text.size != bells { return none }
  var row = List<u8>()
  for place, letter in text.bytes {
    invariant row == bells_of(text.bytes[..place])
    invariant every done in 0..place {
      bell_letters.bytes[..bells].has(text.bytes[done])
        and not text.bytes[..done].has(text.bytes[done])
    }

    bell = u8(1 + try bell_letters.bytes[..bells].find(letter))
    if row.has(bell) { return none }
    row.push(bell)
  }

  row
}
