// Replaces the commonest pairs by scanning the whole sequence for each. While symbols fit in a
// byte, that's quicker than listing where every pair is. There are under 256 scans, so it's still
// linear.
//
// It stops before any symbol would be next to itself, which in ringing takes a whole row. So its
// pairs never overlap, and two neighboring cells are a pair exactly when they hold different codes.

part of pairing

// A symbol's code is in its first and last cells, and this is in the others and around the
// sequence.
const blank: u8 = 255

const block_size = 64

// Cells are scanned and replaced in chunks that fit in the fastest cache.
const chunk_blocks = 256
const chunk_size = chunk_blocks * block_size

// The last block is whole, and is followed by enough blanks to read a vector from anywhere in it.
const padding = 17

type Scanner {
  cells: List<u8>,   // The first is blank.
  size: Size,        // The number of symbols.
  spans: List<Int>,  // By code, how many cells a symbol has.
  census: Census,
  // Scratch space for a round. Only a chunk's blocks that have an occurrence are kept.
  blocks: List<Block>,
  found: List<u32> = [],  // The last cell of each occurrence's left half.
}

type Block { start: Int = 0, matches: u64 = 0 }

// The symbols next to a new one, by their code, plus 256 if they come after it.
type Tally {
  counts: [u32; 512] = [0; 512],
  neighbors: [u16; 513] = [0; 513],  // In order of first appearance.
  neighbor_count: Size = 0,
}

fn cell_count(symbol_count: Size) -> Int { (symbol_count + 1).round_up(block_size) + padding }

// Replaces common pairs for as long as it can. Returns the codes that are left, and their census,
// in which every pair that repeats is queued.
fn replace_by_scanning(strokes: [u8], bell_count: Int, take census: Census) -> (List<u8>, Census) {
  var cells: List<u8> = [blank]
  cells.reserve_exact(cell_count(strokes.size))
  cells.extend(strokes)
  cells.grow_to(cell_count(strokes.size), blank)
  var scanner = Scanner {
    cells,
    size: strokes.size,
    spans: List.filled(bell_count, 1),
    census,
    blocks: List.filled(min(strokes.size / block_size + 1, chunk_blocks) + 1, Block {}),
  }

  scanner.replace_common()
  scanner.compact()
  scanner.cells.truncate(scanner.size + 1)
  scanner.cells.remove(0)
  (take scanner.cells, take scanner.census)
}

fn Scanner.replace_common(edit self) {
  for id in 1..PairId(@census.pairs.size) { @census.queue.push(id, @census.pairs[id].count) }
  while @spans.size < blank {
    id = @census.queue.next_common(id => @census.pairs[id].count) else return
    if not @replace_pair(id) { return }
    if 6 * (@size + block_size + padding) < 5 * @cells.size { @compact() }
  }
}

// Returns false, with nothing changed, if two occurrences touch.
simd fn Scanner.replace_pair(edit self, id: PairId) -> Bool {
  (left, right, code) = (u8(@census.pairs[id].left), u8(@census.pairs[id].right), u8(@spans.size))
  (left_span, right_span) = (@spans[left], @spans[right])
  @found.grow_to(@census.pairs[id].count, 0)
  var tally = Tally {}, count = 0
  for start in 0..@cells.size - padding by chunk_size {
    end = min(start + chunk_size, @cells.size - padding)
    more = scan(@cells, start, end, left, right, edit @blocks)
    edit found = @found[count..count + more]
    list_matches(@blocks, edit found)
    join_cells(edit @cells, found, left_span, right_span, code, edit tally)
    count += more
  }

  if tally.counts[code] > 0 {
    @split(count, left, right)
    return false
  }

  @spans.push(left_span + right_span)
  @size -= count
  @census.halves.push(Halves { left, right })
  @census.ids.grow_by(256, untracked)
  @census.pairs[id].count = 0
  for neighbor in tally.neighbors[..tally.neighbor_count] {
    (other, times) = (u8(neighbor % 256), tally.counts[neighbor])
    if other == blank { continue }
    is_before = neighbor < 256
    lost = if is_before { key(other, left) } else { key(right, other) }
    @census.pairs[@census.ids[lost]].count -= i32(times)
    if times < 2 { continue }
    made =
      @census.add(if is_before { other } else { code }, if is_before { code } else { other }, times)
    @census.queue.push(made, times)
  }

  true
}

// Keeps the blocks from `from` to `to` that have a pair, and returns how often they have it.
simd fn scan(cells: [u8], from: Size, to: Size, left: u8, right: u8, edit blocks: [Block]) -> Int {
  require to + padding <= cells.size

  var kept = 0, start = from, count = 0
  while start + block_size <= to {
    matches = masks.bitmask_x64(k => (cells[start + k] == left) & (cells[start + k + 1] == right))
    blocks[kept] = Block { start, matches }
    kept += Int(matches != 0)
    count += matches.count_ones()
    start += block_size
  }

  count
}

// Fills `found` from the blocks, without a branch on how many matches each has.
inline fn list_matches(blocks: [Block], edit found: [u32]) {
  var at = 0, matches = blocks[0].matches
  for edit cell in found {
    cell = u32(blocks[at].start + matches.trailing_zeros())
    matches = masks.clear_first_set_bit(matches)
    next = blocks[at + 1].matches
    at += Int(matches == 0)
    matches = if matches == 0 { next } else { matches }
  }
}

inline fn join_cells(
  edit cells: [u8],
  found: [u32],
  left_span: Int,
  right_span: Int,
  code: u8,
  edit tally: Tally,
) {
  var neighbor_count = tally.neighbor_count
  for middle in found {
    (first, last) = (Int(middle) + 1 - left_span, Int(middle) + right_span)
    (before, after) = (u16(cells[first - 1]), 256 + u16(cells[last + 1]))
    cells.store_le16(middle, 257 * u16(blank))
    (cells[first], cells[last]) = (code, code)
    for neighbor in [before, after] {
      tally.neighbors[neighbor_count] = neighbor
      neighbor_count += Int(tally.counts[neighbor] == 0)
      tally.counts[neighbor] += 1
    }
  }

  tally.neighbor_count = neighbor_count
}

// Undoes the first `count` joins in `found`.
fn Scanner.split(edit self, count: Int, left: u8, right: u8) {
  for middle in @found[..count] {
    (@cells[Int(middle) + 1 - @spans[left]], @cells[middle]) = (left, left)
    (@cells[Int(middle) + 1], @cells[Int(middle) + @spans[right]]) = (right, right)
  }
}

// For each 8 bits, the positions of those that are set.
const set_bits: List<[u8; 16]> = List.filled_by(256, bits => {
  var positions = [u8(0); 16], count = 0
  for position in 0..8 {
    positions[count] = u8(position)
    count += (bits >> position) & 1
  }

  positions
})

fn Scanner.compact(edit self) {
  @cells = compacted(@cells, @size)
  @spans.fill(1)
}

// Gives each symbol one cell, by keeping the first symbol and then the right half of every pair.
simd fn compacted(cells: [u8], symbol_count: Size) -> List<u8> {
  var kept = List.filled(cell_count(symbol_count), blank), end = 2, start = 0
  kept[1] = cells[1]
  while start + block_size + padding <= cells.size {
    pairs = masks.bitmask_x64(k => {
      (left, right) = (cells[start + k], cells[start + k + 1])
      (left != blank) & (right != blank) & (left != right)
    })

    for eighth in 0..8 {
      bits = u8.wrap(pairs >> (8 * eighth))
      var row = [u8(0); 16], picked = [u8(0); 16]
      positions = set_bits[bits]
      for k in 0..16 { row[k] = cells[start + 8 * eighth + 1 + k] }
      for k in 0..16 { picked[k] = row[positions[k] & 15] }
      kept[end..end + 16].copy_from(picked)
      end += bits.count_ones()
    }

    start += block_size
  }

  kept[end..].fill(blank)
  kept
}
