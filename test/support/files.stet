// Writes and reads saved files by hand, for the tests and the scripts. It's the plain version of
// the format, so it uses none of the package's code.

import crc
import leb128

// A file of bare strokes with any numbers. Its checksum is true, so only their meaning can be
// wrong. The first number is at byte 5.
pub fn bare_file(numbers: [u64]) -> List<u8> { file_of("PEAL\x01", numbers) }

// The same for a touch.
pub fn touch_file(numbers: [u64]) -> List<u8> { file_of("PEALT", numbers) }

fn file_of(header: [u8], numbers: [u64]) -> List<u8> {
  var bytes = header.list()
  for number in numbers { leb128.put(edit bytes, number) }
  with_checksum(bytes)
}

// A touch with no calls, and one lead unless it has no rows. `rules` has each rule's halves and its
// length.
pub fn one_lead_file(bells: Int, rows: Int, top: [u64], rules: [u64] = []) -> List<u8> {
  counts = [bells * rows, rules.size / 3, top.size]
  outline = [4, bells, rows, max(rows, 1), min(rows, 1)]
  touch_file(counts.map(count => u64(count)) + rules + top + outline.map(count => u64(count)))
}

pub fn with_checksum(take bytes: List<u8>) -> List<u8> {
  bytes.put_le32(crc.crc32(0, bytes))
  bytes
}

pub fn without_checksum(file: [u8]) -> List<u8> {
  require file.size >= 4

  file[..file.size - 4].list()
}

// The numbers between a good file's header and its checksum.
pub fn numbers_in(file: [u8]) -> List<u64> {
  require file.size >= 9

  body = without_checksum(file)
  var numbers = List<u64>(), at = 5
  while leb128.read(body, edit at) is some(number) { numbers.push(number) }
  numbers
}
