// Why numbers that are written or read many at a time are the same as one at a time.

part of varints

// ## Writing

spec fn is_encoding(word: u32, size: u8, number: u64) -> Bool {
  size <= 4
    and leb128.encoding(number).size == size
    and every at in 0..Int(size) { leb128.encoding(number)[at] == byte_of(word, at) }
}
