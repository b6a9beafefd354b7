test "a change swaps the places that it doesn't name" {
  expect parse("x", 6) == [0b10101] and parse("-", 6) == [0b10101]
  expect parse("14.36.123456", 6) == [0b10010, 0b01001, 0]
  expect parse("3", 5) == [0b1001]
  expect parse("1D.90ETABCD", 16) == [0x2aaa, 0x55]
}

test "a dot is optional beside a cross" {
  expect parse(each("x14xx", "x.14.x.x", "-14.x-"), 4) == [0b101, 0b010, 0b101, 0b101]
}

test "each side of a comma is rung forward and then backward" {
  expect try parse("x16x16x16,12", 6) == try parse("x.16.x.16.x.16.x.16.x.16.x.12", 6)
  expect try parse("3,1.5.1.5.1", 5) == try parse("3.1.5.1.5.1.5.1.5.1", 5)
  expect try parse("x14,12.34", 4) == try parse("x14x12.34.12", 4)
}

test "anything else is bad notation" {
  for text in ["", "x18", "x13", "x61", "x1", "x..16", "x16.", "x 16", "x16,", "x16,12,14"] {
    expect parse(text, 6) is none
  }

  for text in [".x", "x.", ",x", "x.,12", "x,.12", "X", "11", "1166", "1612", "4", "×", "16\n"] {
    expect parse(text, 6) is none
  }

  expect parse("x", 5) is none and parse("1t", 12) is none
}

// The plain version, which follows README.md's rules for notation. It gives each change as the
// places that stay.
fn plain_parse(text: Str, bells: Int) -> List<List<Int>>? {
  sides = text.split(',').list()
  if sides.size > 2 { return none }
  var all = List<List<Int>>()
  for side in sides {
    var changes = List<List<Int>>()
    for between_dots in side.replace("-", "x").split('.') {
      if between_dots.is_empty() { return none }
      for word in between_dots.replace("x", ".x.").split('.') {
        if not word.is_empty() { changes.push(try plain_places(word, bells)) }
      }
    }

    all.extend(changes)
    if sides.size == 2 { all.extend(changes.reversed()[1..]) }
  }

  all
}

fn plain_places(word: Str, bells: Int) -> List<Int>? {
  var places = List<Int>()
  if word != "x" {
    for letter in word.bytes { places.push(try "1234567890ETABCD".find(letter)) }
  }

  edges = [-1] + places + [bells]
  for at in 1..edges.size {
    between = edges[at] - edges[at - 1] - 1
    if between < 0 or between % 2 == 1 { return none }
  }

  places
}

fn expect_read_plainly(text: Str, bells: BellCount) {
  all_places = List.filled_by(bells, place => place)
  staying = parse(text, bells)?.map(change => {
    moving = Int(change) | (Int(change) << 1)
    all_places.filter(place => (moving >> place) & 1 == 0)
  })

  expect (text, staying) == (text, plain_parse(text, bells))
}

test "every short text is read as the plain version reads it" {
  bells = BellCount(each(4, 5))
  var texts: List<Text> = [""]
  for _ in 0..5 {
    texts = texts.flat_map(text => "x-.,12345".char_list().map(next => "{text}{next}"))
    for text in texts { expect_read_plainly(text, bells) }
  }
}

test "every set of places is read as the plain version reads it" {
  bells = BellCount(each(4..=16))
  var texts: List<Text> = [""]
  for next in "1234567890ETABCD".first_bytes(bells + 1).chars {
    texts += texts.map(text => "{text}{next}")
  }

  for text in texts { expect_read_plainly(text, bells) }
}

test "any text is read as the plain version reads it" (text: Text, bells: BellCount) {
  expect_read_plainly(text, bells)
}

test "a row has a letter for each bell" {
  expect parse_row("2143", 4) == [2, 1, 4, 3]
  expect parse_row("DCBATE0987654321", 16) == List.filled_by(16, place => u8(16 - place))
}

test "a short text is a row just when it's an order of rounds" {
  bells = BellCount(each(4, 5))
  rounds = "12345".bytes[..bells]
  var texts: List<Text> = [""]
  for _ in 0..5 {
    texts = texts.flat_map(text => "1234560 é".char_list().map(next => "{text}{next}"))
    for text in texts {
      expect (text, parse_row(text, bells) is not none) == (text, text.bytes.sorted() == rounds)
    }
  }
}
