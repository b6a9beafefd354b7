// Replaces pairs by keeping a list of where each one is.
//
// The sequence is never compacted. A *gap* is a position between two of the symbols that it started
// with, and each gap where two symbols meet holds the id of that pair. A symbol's *span* is how
// many of the starting symbols it covers, so the neighboring gaps are found by arithmetic.
//
// A pair's gaps are listed once, side by side and in order. Those that it loses stay in its list,
// and are passed over when it's replaced.

part of pairing

import hint

type Gap = u32

// A gap inside a symbol has this bit. The first and last such gaps also say which symbol it is.
const inside: u32 = 1 << 31

// Which of `Pair.beside` is meant.
const before = 0
const after = 1

// One side of a pair, as twice its id, plus `before` or `after`.
type Side = u32

// A gap that's beside a new symbol, and which side of its old pair that is.
type Change { gap: Gap = 0, side: Side = 0 }

type Shape {
  span: u32 = 1,
  doubled: PairId = untracked,  // The pair of this symbol with itself.
}

type Lister {
  codes: [u8],        // The starting sequence.
  symbols: [Symbol],  // What each code stands for.
  rules: Rules,
  shapes: List<Shape>,  // By symbol.
  queue: Queue,
  pair_at: List<u32>,    // By gap, where gap n is just before code n.
  other_end: List<Gap>,  // For the first and last gaps inside a run of equal symbols, the other.
  // These two have room to spare. The first spare pair says where the spare gaps start.
  pairs: List<Pair>,
  pair_count: Size,
  listed: List<Gap>,
  // Scratch space for a round: the gaps that it removes, those that it gives a new pair, and their
  // different sides in order of first appearance.
  joined: List<Gap>,
  changes: List<Change>,
  sides: List<Side>,
}

fn Lister.new(
  codes: [u8],
  symbols: [Symbol],
  take census: Census,
  take rules: Rules,
  is_queued: Bool,
) -> Lister {
  Census { pairs: counted, ids, queue, .. } = take census
  var pairs = counted, end = 0
  pair_count = pairs.size
  for edit pair in pairs[1..] {
    end += pair.count
    pair.listed_from = u32(end)
  }

  pairs.push(Pair { listed_from: u32(end) })
  pairs[untracked].listed_from = u32(codes.size)
  var listed = List<Gap>(), pair_at = List.filled(codes.size + 1, untracked)
  listed.reserve_exact(2 * codes.size)
  listed.grow_to(codes.size, 0)
  list_gaps(codes, ids, edit pairs, edit pair_at, edit listed)

  var lister = Lister {
    codes,
    symbols,
    shapes: List.filled(rules.entries.size, Shape {}),
    rules,
    queue,
    pair_at,
    other_end: [],
    pairs,
    pair_count,
    listed,
    joined: [],
    changes: [],
    sides: [],
  }

  if not is_queued {
    lister.find_runs(ids)
    for id in 1..pair_count { lister.queue.push(PairId(id), lister.pairs[id].count) }
  }

  lister
}

// Each list is filled from its end, which leaves `listed_from` at its start. Untracked gaps go in
// the spare room, which saves a branch.
fn list_gaps(
  codes: [u8],
  ids: [PairId],
  edit pairs: [Pair],
  edit pair_at: [u32],
  edit listed: [Gap],
) {
  require pair_at.size == codes.size + 1, codes.size <= max_strokes

  for gap in reverse 1..codes.size {
    place(Gap(gap), ids[key(codes[gap - 1], codes[gap])], edit pairs, edit pair_at, edit listed)
  }
}

inline fn place(gap: Gap, id: PairId, edit pairs: [Pair], edit pair_at: [u32], edit listed: [Gap]) {
  pair_at[gap] = id
  at = Int(pairs[id].listed_from) - 1
  listed[at] = gap
  pairs[id].listed_from = u32(at)
}

fn Lister.find_runs(edit self, ids: [PairId]) {
  for bell in 0..ids.size / 256 {
    id = ids[key(u8(bell), u8(bell))]
    if id != untracked { @track_runs(Symbol(bell), id) }
  }
}

// Links the ends of each run of a symbol, and takes the overlaps out of its doubled pair's count.
fn Lister.track_runs(edit self, symbol: Symbol, id: PairId) {
  @shapes[symbol].doubled = id
  @other_end.grow_to(@pair_at.size, 0)
  span = @shapes[symbol].span
  gaps = @listed[@pairs[id].listed_from..@pairs[id + 1].listed_from]
  var first = 0, count = 0
  for last, gap in gaps {
    if gaps.get(last + 1) == gap + span { continue }
    @other_end[gaps[first]] = gap
    @other_end[gap] = gaps[first]
    count += (last - first) / 2 + 1
    first = last + 1
  }

  @pairs[id].count = i32(count)
}

fn Lister.replace_all(edit self) {
  while @queue.next_common(id => @pairs[id].count) is some(id) { @replace_pair(id) }

  // A new pair can't be commoner than the rule that it's made of, so one pass down is enough.
  var batch = [untracked; 32]
  for count in reverse 2..@queue.by_count.size {
    var done = 0
    while done < @queue.by_count[count].size {
      var size = 0
      for id in @queue.by_count[count][done..].first_items(batch.size) {
        batch[size] = id
        size += Int(@pairs[id].count >= 2)
        done += 1
      }

      for id in batch[..size] { @listed.prefetch(@pairs[id].listed_from) }
      for id in batch[..size] {
        from = Int(@pairs[id].listed_from)
        if @pairs[id].count == count {
          for gap in @listed[from..from + min(count, 8)] { @pair_at.prefetch(gap) }
        }
      }

      for id in batch[..size] {
        if @pairs[id].count == count {
          @replace_pair(id)
        } else {
          @queue.push(id, @pairs[id].count)
        }
      }
    }

    @queue.by_count[count] = []
  }
}

// The symbol that has a code, given the gap that would be inside it if it had more.
inline fn Lister.symbol_at(self, code: Int, inner: Int) -> Symbol {
  (marked, unjoined) = (@pair_at[inner], @symbols[@codes[code]])
  if marked >= inside { marked - inside } else { unjoined }
}

// Makes a rule for a pair, and replaces its occurrences from left to right.
simd fn Lister.replace_pair(edit self, id: PairId) {
  gaps = @listed[@pairs[id].listed_from..@pairs[id + 1].listed_from]
  if @joined.size < gaps.size { @joined.grow_to(gaps.size, 0) }
  var count = keep_gaps(gaps, id, @pair_at, edit @joined)

  first = Int(@joined[0])
  (left, right) = (@symbol_at(first - 1, first - 1), @symbol_at(first, first + 1))
  (left_span, right_span) = (@shapes[left].span, @shapes[right].span)
  span = left_span + right_span
  symbol = @rules.add(left, right)
  @shapes.push(Shape { span })
  if left == right {
    count = drop_overlaps(edit @joined[..count], span)
  } else if (@shapes[left].doubled | @shapes[right].doubled) != untracked {
    @shorten_runs(count, left, right)
  }

  @make_room(count)
  (change_count, side_count) = join(
    @joined[..count],
    id,
    inside | symbol,
    left_span,
    right_span,
    edit @pair_at,
    edit @pairs,
    edit @changes,
    edit @sides,
  )
  first_new = @pair_count
  @pairs[untracked].listed_from = @pairs[@pair_count].listed_from + u32(change_count)
  @pair_count = add_pairs(@sides[..side_count], first_new, edit @pairs)

  place_changes(@changes[..change_count], edit @pairs, edit @pair_at, edit @listed)
  doubled = @pairs[id].beside[before]
  if doubled != untracked { @track_runs(symbol, doubled) }
  for side in @sides[..side_count] { @pairs[side / 2].beside[side % 2] = 0 }
  @pairs[id].count = 0
  for new in first_new..@pair_count { @queue.push(PairId(new), @pairs[new].count) }
}

// Each occurrence can change two gaps. Lists grow a little at a time, so that the memory that's
// cleared for them is still in the cache when it's used.
inline fn Lister.make_room(edit self, count: Int) {
  if @sides.size <= 2 * count {
    @changes.grow_to(2 * count + 1, Change {})
    @sides.grow_to(2 * count + 1, 0)
  }

  if @pairs.size <= @pair_count + count { @pairs.grow_to(@pair_count + count + 128, Pair {}) }
  listed_size = Int(@pairs[@pair_count].listed_from) + 2 * count
  if @listed.size < listed_size { @listed.grow_to(listed_size + 512, 0) }
}

// Copies the gaps that a pair still has to `kept`, and returns how many there are.
inline fn keep_gaps(gaps: [Gap], id: PairId, pair_at: [u32], edit kept: [Gap]) -> Int {
  require gaps.size <= kept.size

  var count = 0
  for gap in gaps {
    kept[count] = gap
    count += Int(pair_at[gap] == id)
  }

  count
}

// Of two occurrences that overlap, keeps the first. Returns how many are left.
fn drop_overlaps(edit gaps: [Gap], span: Int) -> Int {
  var count = 0, next_free = 0
  for at in 0..gaps.size {
    if gaps[at] < next_free { continue }
    next_free = Int(gaps[at]) + span
    gaps[count] = gaps[at]
    count += 1
  }

  count
}

// Takes the halves of a new rule off the ends of any runs that they're in.
fn Lister.shorten_runs(edit self, count: Int, left: Symbol, right: Symbol) {
  hint.no_inline()
  for at in 0..count {
    @shorten_run(@joined[at], -Int(@shapes[left].span), @shapes[left].doubled)
    @shorten_run(@joined[at], @shapes[right].span, @shapes[right].doubled)
  }
}

// The gap that's a step from `joined` is about to change. If it's the end of a run, the next one
// becomes the end.
inline fn Lister.shorten_run(edit self, joined: Int, step: Int, doubled: PairId) {
  end = joined + step
  if doubled == untracked or @pair_at[end] != doubled { return }
  other = Int(@other_end[end])
  gaps_left = (other - end) / step

  // Every gap that changes is taken off its pair's count, but a run with an odd number of symbols
  // loses nothing.
  @pairs[doubled].count += i32(gaps_left % 2)
  if gaps_left > 0 {
    @other_end[end + step] = Gap(other)
    @other_end[other] = Gap(end + step)
  }
}

inline fn join(
  joined: [Gap],
  id: PairId,
  mark: u32,
  left_span: Int,
  right_span: Int,
  edit pair_at: [u32],
  edit pairs: [Pair],
  edit changes: [Change],
  edit sides: [Side],
) -> (Int, Int) {
  var at = 0, change_count = 0, side_count = 0
  while at < joined.size {
    gap = Int(joined[at])
    start = gap - left_span
    var end = gap + right_span
    (pair_at[start + 1], pair_at[gap], pair_at[end - 1]) = (mark, mark, mark)
    at += 1

    // Occurrences that touch become a run of the new symbol. Its doubled pair is counted as the
    // replaced one's `before`, which is never used otherwise.
    while at < joined.size and joined[at] == end + left_span {
      hint.cold_path()
      pairs[pair_at[end]].count -= 1
      note(
        end,
        id,
        before,
        edit pairs,
        edit changes,
        edit change_count,
        edit sides,
        edit side_count,
      )
      (pair_at[end + 1], pair_at[end + left_span]) = (mark, mark)
      end += left_span + right_span
      pair_at[end - 1] = mark
      at += 1
    }

    note(
      start,
      pair_at[start],
      before,
      edit pairs,
      edit changes,
      edit change_count,
      edit sides,
      edit side_count,
    )
    note(
      end,
      pair_at[end],
      after,
      edit pairs,
      edit changes,
      edit change_count,
      edit sides,
      edit side_count,
    )
  }

  pairs[untracked].beside = [0, 0]
  (change_count, side_count)
}

inline fn note(
  gap: Int,
  id: PairId,
  which: Int,
  edit pairs: [Pair],
  edit changes: [Change],
  edit change_count: Int,
  edit sides: [Side],
  edit side_count: Int,
) {
  seen = pairs[id].beside[which]
  side = Side(2 * Int(id) + which)
  pairs[id].beside[which] = seen + 1
  changes[change_count] = Change { gap: Gap(gap), side }
  change_count += 1
  sides[side_count] = side
  side_count += Int(seen == 0)
}

// Moves each side's count from its old pair to a new one, which is only kept if it repeats. Returns
// the new number of pairs.
inline fn add_pairs(sides: [Side], pair_count: Int, edit pairs: [Pair]) -> Int {
  var next = pair_count, end = pairs[pair_count].listed_from
  for side in sides {
    count = pairs[side / 2].beside[side % 2]
    repeats = u32(count >= 2)
    pairs[side / 2].count -= i32(count)
    pairs[side / 2].beside[side % 2] = PairId(next) * repeats
    end += count * repeats
    pairs[next] = Pair { count: i32(count), listed_from: end }
    next += repeats
  }

  pairs[next] = Pair { listed_from: end }
  next
}

inline fn place_changes(
  changes: [Change],
  edit pairs: [Pair],
  edit pair_at: [u32],
  edit listed: [Gap],
) {
  for change in reverse changes {
    id = pairs[change.side / 2].beside[change.side % 2]
    place(change.gap, id, edit pairs, edit pair_at, edit listed)
  }
}

fn Lister.sequence(self) -> List<Symbol> {
  var top = List.filled(@pair_at.count(held => held < inside), Symbol(0)), size = 0
  for gap in 0..@codes.size {
    top[size] = @symbol_at(gap, gap + 1)
    size += Int(@pair_at[gap] < inside)
  }

  top.truncate(size)
  top
}
