// Rules that make a grammar vast or deep. Each is given by its two halves, and they're numbered
// from 256.

// Rules that expand to 1 2, then that twice, and so on. The last has 2^count strokes.
pub fn doublings(count: Size) -> List<(u32, u32)> { doubled([(1, 2)], times: count - 1) }

// Adds rules that are each the one before it twice.
pub fn doubled(take rules: List<(u32, u32)>, times: Size) -> List<(u32, u32)> {
  for _ in 0..times { rules.push((last_symbol(rules), last_symbol(rules))) }
  rules
}

// The first rule joins the first two strokes, and each of the others adds the next stroke to the
// rule before it.
pub fn chain_of(strokes: [u8]) -> List<(u32, u32)> {
  require strokes.size >= 2

  var rules: List<(u32, u32)> = [(strokes[0], strokes[1])]
  for bell in strokes[2..] { rules.push((last_symbol(rules), bell)) }
  rules
}

pub fn last_symbol(rules: [(u32, u32)]) -> u32 { u32(255 + rules.size) }

// The numbers that rules are saved as, which are each one's halves and its length.
pub fn rule_numbers(rules: [(u32, u32)]) -> List<u64> {
  var lengths = List.filled(256, u64(1)), numbers = List<u64>()
  for (left, right) in rules {
    length = lengths[left] + lengths[right]
    lengths.push(length)
    numbers.extend([u64(left), u64(right), length])
  }

  numbers
}
