// Replaces the commonest pairs by scanning the whole sequence for each. While symbols fit in a
// byte, that's quicker than listing where every pair is. There are under 256 scans, so it's still
// linear.
//
// It stops before any symbol would be next to itself, which in ringing takes a whole row. So its
// pairs never overlap, and two neighboring cells are a pair exactly when they hold different codes.

part of pairing

// A symbol's code is in its first and last cells, and this is in the others and around the
// sequence.
const blank: u8 = 255

const block_size = 64

type Scanner {
  cells: List<u8>,     // Stroke n is in cell n + 1, and the last block is padded.
  size: Size,          // The number of symbols.
  lengths: List<Int>,  // By code.
  census: Census,
  // Scratch space for a round. Only the blocks that have an occurrence are kept.
  blocks: List<Block>,
  found: List<u32> = [],  // The last cell of each occurrence's left half.
}

type Block { start: Int = 0, matches: u64 = 0 }

// Replaces common pairs for as long as it can. Returns the codes that are left, and their census,
// in which every pair that repeats is queued.
fn replace_by_scanning(strokes: [u8], bell_count: Int, take census: Census) -> (List<u8>, Census) {
  block_count = strokes.size / block_size + 1
  var cells: List<u8> = [blank]
  cells.reserve_exact(block_count * block_size + 16)
  cells.extend(strokes)
  cells.grow_to(block_count * block_size + 17, blank)
  var scanner = Scanner {
    cells,
    size: strokes.size,
    lengths: List.filled(bell_count, 1),
    census,
    blocks: List.filled(block_count + 1, Block {}),
  }

  scanner.replace_common()
  (compacted(scanner.cells, scanner.size), take scanner.census)
}

fn Scanner.replace_common(edit self) {
  for id in 1..PairId(@census.pairs.size) { @census.queue.push(id, @census.pairs[id].count) }
  while @lengths.size < blank {
    id = @census.queue.next_common(id => @census.pairs[id].count) else return
    if not @replace_pair(id) { return }
  }
}

// Returns false, with nothing changed, if two occurrences touch.
simd fn Scanner.replace_pair(edit self, id: PairId) -> Bool {
  (left, right) = (u8(@census.pairs[id].left), u8(@census.pairs[id].right))
  (left_length, right_length) = (@lengths[left], @lengths[right])
  count = Int(@census.pairs[id].count)
  @found.grow_to(count, 0)
  edit found = @found[..count]
  scan(@cells, left, right, edit @blocks)
  if not list_matches(@blocks, left_length + right_length, edit found) { return false }

  code = u8(@lengths.size)
  @lengths.push(left_length + right_length)
  @census.halves.push(Halves { left, right })
  @census.ids.grow_by(256, untracked)
  @census.pairs[id].count = 0
  @size -= count

  // By neighbor's code, plus 256 if it comes after.
  var counts = [u32(0); 512], neighbors = [u16(0); 513], neighbor_count = 0
  edit cells = @cells[..]
  for middle in found {
    (first, last) = (Int(middle) + 1 - left_length, Int(middle) + right_length)
    (cells[middle], cells[Int(middle) + 1]) = (blank, blank)
    (cells[first], cells[last]) = (code, code)
    for neighbor in [u16(cells[first - 1]), 256 + u16(cells[last + 1])] {
      neighbors[neighbor_count] = neighbor
      neighbor_count += Int(counts[neighbor] == 0)
      counts[neighbor] += 1
    }
  }

  for neighbor in neighbors[..neighbor_count] {
    other = u8(neighbor % 256)
    if other == blank { continue }
    (lost, made) = if neighbor < 256 {
      ((other, left), (other, code))
    } else {
      ((right, other), (code, other))
    }

    @census.pairs[@census.ids[key(lost.0, lost.1)]].count -= i32(counts[neighbor])
    if counts[neighbor] >= 2 {
      @census.queue.push(@census.add(made.0, made.1, counts[neighbor]), counts[neighbor])
    }
  }

  true
}

simd fn scan(cells: [u8], left: u8, right: u8, edit blocks: [Block]) {
  var kept = 0, start = 0
  while start + block_size < cells.size {
    matches = masks.bitmask_x64(k => (cells[start + k] == left) & (cells[start + k + 1] == right))
    blocks[kept] = Block { start, matches }
    kept += Int(matches != 0)
    start += block_size
  }
}

// Fills `found` from the blocks. Returns whether the occurrences, each of `length` cells, are
// apart.
inline fn list_matches(blocks: [Block], length: Int, edit found: [u32]) -> Bool {
  var at = 0, matches = blocks[0].matches, previous = -length - 1, are_apart = true
  for edit cell in found {
    middle = blocks[at].start + matches.trailing_zeros()
    cell = u32(middle)
    are_apart &= middle - previous != length
    previous = middle
    matches = masks.clear_first_set_bit(matches)
    next = blocks[at + 1].matches
    at += Int(matches == 0)
    matches = if matches == 0 { next } else { matches }
  }

  are_apart
}

// For each 8 bits, the positions of those that are set.
const set_bits: List<[u8; 16]> = List.filled_by(256, bits => {
  var positions = [u8(0); 16], count = 0
  for position in 0..8 {
    positions[count] = u8(position)
    count += (bits >> position) & 1
  }

  positions
})

// Returns each symbol's code once: the first symbol's, and then the right half of every pair.
simd fn compacted(cells: [u8], symbol_count: Size) -> List<u8> {
  var codes = List.filled(symbol_count + 16, cells[1]), size = 1, start = 0
  while start + block_size + 16 < cells.size {
    pairs = masks.bitmask_x64(k => {
      (left, right) = (cells[start + k], cells[start + k + 1])
      (left != blank) & (right != blank) & (left != right)
    })

    for eighth in 0..8 {
      kept = u8.wrap(pairs >> (8 * eighth))
      var row = [u8(0); 16], picked = [u8(0); 16]
      positions = set_bits[kept]
      for k in 0..16 { row[k] = cells[start + 8 * eighth + 1 + k] }
      for k in 0..16 { picked[k] = row[positions[k] & 15] }
      codes[size..size + 16].copy_from(picked)
      size += kept.count_ones()
    }

    start += block_size
  }

  codes.truncate(size)
  codes
}
