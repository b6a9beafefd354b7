// Replaces pairs by keeping a list of where each one is.
//
// The sequence is never compacted. A *gap* is a position between two of the symbols that it started
// with, and each gap where two symbols meet holds the id of that pair. A symbol's *span* is how
// many of the starting symbols it covers, so the neighboring gaps are found by arithmetic.
//
// A pair's gaps are listed once, side by side and in order. Those that it loses stay in its list,
// and are passed over when it's replaced.

part of pairing

type Gap = u32

// A gap inside a symbol has this bit. The first such gap also says which symbol it is.
const inside: u32 = 1 << 31

// A symbol that's next to a new one, as twice its code, plus 1 if it comes after.
type Neighbor = u32

// Within a round, a neighbor's tally is this plus how often it's been seen. Then it's replaced by
// the id of the pair that the neighbor makes. That's less than this, so it needn't be cleared.
const unseen: u32 = 1 << 31

// A gap that's next to a new symbol, and so gets a new pair. Until it's tallied, `neighbor` has the
// gap's old pair in place of a code.
type Border { gap: Gap = 0, neighbor: Neighbor = 0 }

type Shape {
  span: u32 = 1,
  doubled: PairId = untracked,  // The pair of this symbol with itself.
}

// Pairs are looked up in batches of about this many gaps, so that their cache misses overlap.
const batch_gaps = 2048
const max_batch_pairs = 256

// With fewer gaps than this everything stays in the cache, and prefetching only costs time.
const prefetched_size = 100_000

type Lister {
  halves: List<Halves>,
  shapes: List<Shape>,  // By code.
  queue: Queue,
  pair_at: List<u32>,  // By gap, where gap n is just before the nth starting symbol.
  // For the first and last gaps inside a run of equal symbols, the other.
  other_end: List<Gap> = [],
  // These two have room to spare. The first spare pair says where the spare gaps start.
  pairs: List<Pair>,
  pair_count: Size,
  listed: List<Gap>,
  tallies: List<u32>,  // By neighbor.
  // Scratch space: the gaps that a batch will remove, those that a round gives a new pair, and
  // their different neighbors in order of first appearance.
  joined: List<Gap> = [],
  borders: List<Border> = [],
  neighbors: List<Neighbor> = [],
}

fn Lister.new(codes: [u8], take census: Census) -> Lister {
  Census { pairs: counted, ids, queue, halves, .. } = take census
  var pairs = counted, end = 0
  pair_count = pairs.size
  for edit pair in pairs[1..] {
    end += pair.count
    pair.listed_from = u32(end)
  }

  pairs.push(Pair { listed_from: u32(end) })
  pairs[untracked].listed_from = u32(codes.size)
  var listed = List<Gap>(), pair_at = List.filled(codes.size + 1, untracked)
  listed.reserve_exact(2 * codes.size)
  listed.grow_to(codes.size, 0)
  list_gaps(codes, ids, edit pairs, edit pair_at, edit listed)

  Lister {
    halves,
    shapes: List.filled(first_rule, Shape {}),
    queue,
    pair_at,
    pairs,
    pair_count,
    listed,
    tallies: List.filled(2 * first_rule, 0),
  }
}

simd fn list_gaps(
  codes: [u8],
  ids: [PairId],
  edit pairs: [Pair],
  edit pair_at: [u32],
  edit listed: [Gap],
) {
  require pair_at.size == codes.size + 1, codes.size <= max_strokes

  for gap in reverse 1..codes.size {
    place(Gap(gap), ids[codes.load_be16(gap - 1)], edit pairs, edit pair_at, edit listed)
  }
}

// Each list is filled from its end, which leaves `listed_from` at its start. Untracked gaps go in
// the spare room, which saves a branch.
inline fn place(gap: Gap, id: PairId, edit pairs: [Pair], edit pair_at: [u32], edit listed: [Gap]) {
  pair_at[gap] = id
  at = Int(pairs[id].listed_from) - 1
  listed[at] = gap
  pairs[id].listed_from = u32(at)
}

// Queues the pairs of a sequence that wasn't scanned, and so may have runs.
fn Lister.queue_all(edit self) {
  for id in 1..PairId(@pair_count) {
    if @pairs[id].left == @pairs[id].right { @track_runs(id) }
    @queue.push(id, @pairs[id].count)
  }
}

fn Lister.replace_all(edit self) {
  while @queue.next_common(id => @pairs[id].count) is some(id) {
    @joined.grow_to(Int(@pairs[id].count) + 1, 0)
    @find_gaps(id, 0)
    @replace_pair(id, 0)
  }

  // A new pair can't be commoner than the rule that it's made of, so one pass down is enough.
  for count in reverse 2..@queue.by_count.size {
    var done = 0
    while done < @queue.by_count[count].size { done += @replace_batch(count, done) }
    @queue.by_count[count] = []
  }
}

// Deals with some of the pairs that wait at a count, from `first` on, and returns how many.
simd fn Lister.replace_batch(edit self, count: Int, first: Int) -> Int {
  waiting =
    @queue.by_count[count][first..].first_items(min(batch_gaps / count + 1, max_batch_pairs))
  waiting_count = waiting.size

  // Those that still repeat, and of them, those that still have this count.
  var alive = [untracked; max_batch_pairs], alive_count = 0
  var ready = [untracked; max_batch_pairs + 1], ready_count = 0
  for id in waiting {
    alive[alive_count] = id
    alive_count += Int(@pairs[id].count >= 2)
    ready[ready_count] = id
    ready_count += Int(@pairs[id].count == count)
  }

  ready[ready_count] = untracked
  @joined.grow_to(ready_count * count + 1, 0)
  is_large = @pair_at.size > prefetched_size
  if is_large {
    for id in ready[..ready_count] {
      @listed.prefetch(@pairs[id].listed_from)
      @listed.prefetch(Int(@pairs[id + 1].listed_from) - 1)
      @shapes.prefetch(@pairs[id].left)
      @shapes.prefetch(@pairs[id].right)
    }
  }

  for at, id in ready[..ready_count] { @find_gaps(id, at * count) }

  if is_large {
    for at, id in ready[..ready_count] {
      (left_span, right_span) = (@shapes[@pairs[id].left].span, @shapes[@pairs[id].right].span)
      if @pairs[id].left == @pairs[id].right { continue }
      for gap in @joined.chunk(at, count) {
        @pairs.prefetch(@pair_at[Int(gap) - left_span])
        @pairs.prefetch(@pair_at[Int(gap) + right_span])
      }
    }
  }

  // A pair that has kept its count has kept all the gaps that were just found.
  var at = 0
  for id in alive[..alive_count] {
    if @pairs[id].count == count {
      @replace_pair(id, at * count)
    } else {
      @queue.push(id, @pairs[id].count)
    }

    at += Int(ready[at] == id)
  }

  waiting_count
}

// Copies the gaps that a pair still has to `joined`, from `first` on. That needs room for one more.
inline fn Lister.find_gaps(edit self, id: PairId, first: Int) {
  if @pairs[id].left == @pairs[id].right { return }
  var at = first
  for gap in @listed[@pairs[id].listed_from..@pairs[id + 1].listed_from] {
    @joined[at] = gap
    at += Int(@pair_at[gap] == id)
  }
}

// Makes a rule for a pair, and replaces its occurrences, whose gaps are in `joined` from `first`
// on.
inline fn Lister.replace_pair(edit self, id: PairId, first: Int) {
  Pair { left, right, count, .. } = @pairs[id]
  (left_shape, right_shape) = (@shapes[left], @shapes[right])
  code = Code(@shapes.size)
  @halves.push(Halves { left, right })
  @shapes.push(Shape { span: left_shape.span + right_shape.span })
  if (left_shape.doubled | right_shape.doubled) != untracked { @prepare_runs(id, first) }

  @make_room(count)
  if count == 2 and @joined[first + 1] - @joined[first] != left_shape.span + right_shape.span {
    @pairs[id].count = 0
    return @join_two([@joined[first], @joined[first + 1]], code, left_shape.span, right_shape.span)
  }

  // Where occurrences touch, the new symbol is its own neighbor. The replaced pair is never before
  // itself, so its left half is free to say so.
  @pairs[id].left = code
  border_count = join(
    @joined[first..first + count],
    id,
    code,
    left_shape.span,
    right_shape.span,
    edit @pair_at,
    edit @pairs,
    edit @borders,
  )
  neighbor_count = tally(edit @borders[..border_count], edit @pairs, edit @tallies, edit @neighbors)
  @pairs[id].count = 0
  first_new = @pair_count
  @pairs[untracked].listed_from = @pairs[first_new].listed_from + u32(border_count)
  @pair_count = add_pairs(@neighbors[..neighbor_count], code, first_new, edit @pairs, edit @tallies)
  if @pair_count == first_new { return }

  place_borders(@borders[..border_count], @tallies, edit @pairs, edit @pair_at, edit @listed)
  doubled = @tallies[2 * Int(code)]
  if doubled != untracked { @track_runs(doubled) }
  for new in first_new..@pair_count { @queue.push(PairId(new), @pairs[new].count) }
}

// Half of all rules replace just two occurrences. If those don't touch, they need no tallies.
inline fn Lister.join_two(edit self, gaps: [Gap; 2], code: Code, left_span: u32, right_span: u32) {
  for gap in gaps {
    @pair_at[gap] = inside
    @pair_at[Int(gap) - left_span + 1] = inside | code
  }

  if @take_two(gaps[0] - left_span, gaps[1] - left_span) is some(before) {
    @add_twice(@pairs[before].left, code, gaps[0] - left_span, gaps[1] - left_span)
  }

  if @take_two(gaps[0] + right_span, gaps[1] + right_span) is some(after) {
    @add_twice(code, @pairs[after].right, gaps[0] + right_span, gaps[1] + right_span)
  }
}

// Takes two gaps from their pairs. If they had the same tracked pair, returns it.
inline fn Lister.take_two(edit self, one: Gap, other: Gap) -> PairId? {
  id = replace(edit @pair_at[one], untracked)
  other_id = replace(edit @pair_at[other], untracked)
  @pairs[id].count -= 1
  @pairs[other_id].count -= 1
  if (id == other_id) & (id != untracked) { id } else { none }
}

fn Lister.add_twice(edit self, left: Code, right: Code, first: Gap, second: Gap) {
  id = PairId(@pair_count)
  from = @pairs[id].listed_from
  @pairs[id] = Pair { left, right, count: 2, listed_from: from }
  @pairs[id + 1].listed_from = from + 2
  @pair_count += 1
  (@listed[from], @listed[from + 1]) = (first, second)
  (@pair_at[first], @pair_at[second]) = (id, id)
  @queue.push(id, 2)
}

// Each occurrence can change two gaps. Lists grow a little at a time, so that the memory that's
// cleared for them is still in the cache when it's used.
inline fn Lister.make_room(edit self, count: Int) {
  if @neighbors.size <= 2 * count {
    @borders.grow_to(2 * count + 1, Border {})
    @neighbors.grow_to(2 * count + 1, 0)
  }

  if @tallies.size < 2 * @shapes.size { @tallies.grow_by(256, 0) }
  if @pairs.size <= @pair_count + count { @pairs.grow_to(@pair_count + count + 128, Pair {}) }
  listed_size = Int(@pairs[@pair_count].listed_from) + 2 * count
  if @listed.size < listed_size { @listed.grow_to(listed_size + 512, 0) }
}

// Joins the two symbols at each gap, and takes the gaps on either side from their pairs. Returns
// how many of those were tracked.
inline fn join(
  joined: [Gap],
  id: PairId,
  code: Code,
  left_span: u32,
  right_span: u32,
  edit pair_at: [u32],
  edit pairs: [Pair],
  edit borders: [Border],
) -> Int {
  var at = 0, border_count = 0
  while at < joined.size {
    gap = Int(joined[at])
    start = gap - left_span
    var end = gap + right_span
    pair_at[gap] = inside
    pair_at[start + 1] = inside | code
    at += 1

    // Occurrences that touch become a run of the new symbol.
    while at < joined.size and joined[at] == end + left_span {
      pairs[replace(edit pair_at[end], untracked)].count -= 1
      borders[border_count] = Border { gap: Gap(end), neighbor: 2 * id }
      border_count += 1
      pair_at[end + left_span] = inside
      pair_at[end + 1] = inside | code
      end += left_span + right_span
      at += 1
    }

    before = replace(edit pair_at[start], untracked)
    borders[border_count] = Border { gap: Gap(start), neighbor: 2 * before }
    border_count += Int(before != untracked)
    after = replace(edit pair_at[end], untracked)
    borders[border_count] = Border { gap: Gap(end), neighbor: 2 * after + 1 }
    border_count += Int(after != untracked)
  }

  border_count
}

// Takes each border off its old pair's count, and adds it to its neighbor's tally. Returns how many
// different neighbors there are.
inline fn tally(
  edit borders: [Border],
  edit pairs: [Pair],
  edit tallies: [u32],
  edit neighbors: [Neighbor],
) -> Int {
  var neighbor_count = 0
  for edit border in borders {
    edit pair = pairs[border.neighbor / 2]
    pair.count -= 1
    (left, right) = (2 * u32(pair.left), 2 * u32(pair.right) + 1)
    neighbor = if border.neighbor % 2 == 0 { left } else { right }
    border.neighbor = neighbor
    seen = tallies[neighbor]
    tallies[neighbor] = max(seen, unseen) + 1
    neighbors[neighbor_count] = neighbor
    neighbor_count += Int(seen < unseen)
  }

  neighbor_count
}

// Pairs each neighbor with the new symbol, and keeps the pairs that repeat. Returns the new number
// of pairs.
inline fn add_pairs(
  neighbors: [Neighbor],
  code: Code,
  pair_count: Int,
  edit pairs: [Pair],
  edit tallies: [u32],
) -> Int {
  var next = pair_count, end = pairs[pair_count].listed_from
  for neighbor in neighbors {
    count = tallies[neighbor] - unseen
    repeats = u32(count >= 2)
    tallies[neighbor] = PairId(next) * repeats
    end += count * repeats
    other = neighbor / 2
    left = if neighbor % 2 == 0 { other } else { code }
    pairs[next] = Pair {
      count: i32(count),
      listed_from: end,
      left,
      right: if neighbor % 2 == 0 { code } else { other },
    }

    next += repeats
  }

  pairs[next].listed_from = end
  next
}

inline fn place_borders(
  borders: [Border],
  tallies: [u32],
  edit pairs: [Pair],
  edit pair_at: [u32],
  edit listed: [Gap],
) {
  for border in reverse borders {
    place(border.gap, tallies[border.neighbor], edit pairs, edit pair_at, edit listed)
  }
}

// Links the ends of each run of a doubled pair, and takes the overlaps out of its count.
fn Lister.track_runs(edit self, id: PairId) {
  code = @pairs[id].left
  @shapes[code].doubled = id
  @other_end.grow_to(@pair_at.size, 0)
  span = @shapes[code].span
  gaps = @listed[@pairs[id].listed_from..@pairs[id + 1].listed_from]
  var first = 0, count = 0
  for last, gap in gaps {
    if gaps.get(last + 1) == gap + span { continue }
    @other_end[gaps[first]] = gap
    @other_end[gap] = gaps[first]
    count += (last - first) / 2 + 1
    first = last + 1
  }

  @pairs[id].count = i32(count)
}

// Does what's needed before replacing a pair if either half has runs.
fn Lister.prepare_runs(edit self, id: PairId, first: Int) {
  Pair { left, right, count, .. } = @pairs[id]
  if left != right {
    for at in first..first + count {
      @shorten_run(@joined[at], -Int(@shapes[left].span), @shapes[left].doubled)
      @shorten_run(@joined[at], @shapes[right].span, @shapes[right].doubled)
    }

    return
  }

  // A run can lose a gap and keep its count, so its gaps are only found now. Of two occurrences
  // that overlap, the first is taken.
  var at = first, next_free = 0
  for gap in @listed[@pairs[id].listed_from..@pairs[id + 1].listed_from] {
    if @pair_at[gap] != id or gap < next_free { continue }
    next_free = Int(gap) + 2 * @shapes[left].span
    @joined[at] = gap
    at += 1
  }
}

// The gap that's a step from `joined` is about to change. If it's the end of a run, the next one
// becomes the end.
inline fn Lister.shorten_run(edit self, joined: Int, step: Int, doubled: PairId) {
  end = joined + step
  if doubled == untracked or @pair_at[end] != doubled { return }
  other = Int(@other_end[end])
  gaps_left = (other - end) / step

  // Every gap that changes is taken off its pair's count, but a run with an odd number of symbols
  // loses nothing.
  @pairs[doubled].count += i32(gaps_left % 2)
  if gaps_left > 0 {
    @other_end[end + step] = Gap(other)
    @other_end[other] = Gap(end + step)
  }
}

// Returns the codes of the symbols that are left, given those that it started with.
simd fn Lister.sequence(self, codes: [u8]) -> List<u32> {
  pair_at = @pair_at[..codes.size + 1]
  var top = List.filled(pair_at.count(held => held < inside), u32(0)), size = 0
  for gap, code in codes {
    next = pair_at[gap + 1]
    top[size] = if next >= inside { next - inside } else { code }
    size += Int(pair_at[gap] < inside)
  }

  top.truncate(size)
  top
}
