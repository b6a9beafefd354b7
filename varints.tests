import random

// Numbers of up to `max_bits`, many of them at the edge of a size.
fn any_numbers(seed: u32, max_bits: Int) -> List<u64> {
  var rng = random.new(seed)
  List.filled_by(1 + rng.below(2 * group_size + 9), _ => {
    limit = 1 << (1 + rng.below(max_bits))
    u64([limit - 1, limit / 2, rng.below(limit)][rng.below(3)])
  })
}

fn one_by_one(numbers: [u64]) -> List<u8> {
  var bytes = List<u8>()
  for number in numbers { leb128.put(edit bytes, number) }
  bytes
}

// Reads bytes that have others around them, as they do in a file.
fn read_all(bytes: [u8]) -> List<u64>? {
  numbers = try read_small([u8(1)] + bytes + [0xff, 0xff, 0xff, 0xff], 1, 1 + bytes.size)
  numbers.map(number => u64(number))
}

test "numbers are written as they would be one by one" (seed: u32) {
  numbers = any_numbers(seed, each(14, 28, 29, 62))
  var bytes = List<u8>()
  for group in numbers.chunks(group_size) { put_group(edit bytes, group) }
  expect bytes == one_by_one(numbers)
}

test "small numbers are all read back" (seed: u32) {
  numbers = any_numbers(seed, each(7, 16, 28))
  expect read_all(one_by_one(numbers)) == numbers
}

test "a large number is never misread, wherever it is" {
  numbers = List.filled(each(0..10), u64(1))
    + [u64(1) << each(28, 32, 35)]
    + List.filled(each(0, 9), u64(2))
  expect (read_all(one_by_one(numbers)) else numbers) == numbers
}

test "a number that's cut short isn't read" { expect read_all([1, 0x80]) is none }
