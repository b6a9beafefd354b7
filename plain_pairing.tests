// The simple builder, which the tuned one has to match rule for rule, ties included.
//
// It finds a grammar by replacing the commonest adjacent pair until none repeats (Re-Pair), in time
// and memory that are linear in the number of strokes.
//
// The sequence is never compacted. A *gap* is a position between two of the original strokes, and
// each gap where two symbols meet holds the id of that pair. A symbol covers as many strokes as it
// expands to, so the neighboring gaps are found by arithmetic and need no links.
//
// All of a pair's occurrences appear in the round that makes its newer symbol. So its gaps are
// listed once, side by side and in order, and it never has to be looked up in a hash table. After
// that its count only falls, so its list and its place in the queue are corrected only when it
// reaches the front.

import ./rules { Rules, Symbol, first_rule }

// There are fewer than three pairs and three listed gaps for each stroke, so at this size their
// indexes still fit in 32 bits.
const max_strokes = 1 << 30

type Gap = u32
type PairId = u32

// Marks a gap that's inside a symbol, and the end of a queue. Its entry in `pairs` is never used.
const no_pair: PairId = 0

type Pair {
  left: Symbol,
  right: Symbol,
  count: u32 = 0,  // How many could be replaced, so a run of three equal symbols counts as one.
  listed_from: u32 = 0,  // Where its gaps are in `listed`, including those that it has since lost.
  listed_size: u32 = 0,
  next_queued: PairId = no_pair,
}

// The pairs that had one count when they were queued. Taking the oldest first keeps rules shallow:
// a long repeated passage is joined in halves, where newest first would add a stroke at a time.
type Queue { first: PairId = no_pair, last: PairId = no_pair }

type Builder {
  rules: Rules,
  first_symbol: Symbol,
  pair_at: List<PairId>,  // By gap, where gap n is just before stroke n.
  other_end: List<Gap>,   // For the first and last gaps inside a run of equal symbols, the other.
  pairs: List<Pair>,
  listed: List<Gap>,
  queues: List<Queue>,  // By count.
  // By symbol, the latest pair that had it before or after a new rule.
  before_new: List<PairId>,
  after_new: List<PairId>,
  // These hold one round's gaps: those that it removes, and those that it gives a new pair.
  joined: List<Gap>,
  changed: List<Gap>,
}

// Returns the rules, and the top-level sequence.
pub fn find_rules(strokes: [u8]) -> (Rules, List<Symbol>) {
  require strokes.size <= max_strokes

  if strokes.is_empty() { return (Rules.new(), []) }
  var builder = Builder.new(strokes)

  // A new pair can't be commoner than the rule that it's made of, so one pass down is enough.
  for count in reverse 2..builder.queues.size {
    while builder.dequeue(count) is some(id) {
      if builder.pairs[id].count == count { builder.replace_pair(id) } else { builder.enqueue(id) }
    }
  }

  top = builder.sequence()
  (take builder.rules, top)
}

fn Builder.new(strokes: [u8]) -> Builder {
  var builder = Builder {
    rules: Rules.new(),
    first_symbol: strokes[0],
    pair_at: List.filled(strokes.size, no_pair),
    other_end: List.filled(strokes.size, Gap(0)),
    pairs: [Pair { left: 0, right: 0 }],
    listed: [],
    queues: [],
    before_new: List.filled(first_rule, no_pair),
    after_new: List.filled(first_rule, no_pair),
    joined: [],
    changed: [],
  }

  builder.pair_bells(strokes)
  builder
}

// Counts, lists and queues the pairs of the original strokes.
fn Builder.pair_bells(edit self, strokes: [u8]) {
  first_new = @pairs.size
  bells = Int(strokes.max() else 0) + 1
  var ids = List.filled(bells * bells, no_pair), run_start = 0
  for gap in 1..strokes.size {
    (left, right) = (strokes[gap - 1], strokes[gap])
    key = Int(left) * bells + right
    if ids[key] == no_pair { ids[key] = @add_pair(left, right) }
    if left == right { @link_run(run_start + 1, gap) } else { run_start = gap }
    @place(ids[key], gap, is_counted: left != right or (gap - run_start) % 2 == 1)
  }

  commonest = @pairs.max_by(pair => pair.count)?.count else 0
  @queues.grow_to(Int(commonest) + 1, Queue {})
  @admit_pairs(first_new)
  for gap in 1..strokes.size { @list(Gap(gap)) }
}

// Makes a rule for a pair, and replaces its occurrences from left to right.
fn Builder.replace_pair(edit self, id: PairId) {
  pair = @pairs[id]
  symbol = @rules.add(pair.left, pair.right)
  left_length = @rules.length(pair.left)
  length = @rules.length(symbol)
  @before_new.push(no_pair)
  @after_new.push(no_pair)
  @join(id, length)

  first_new = @pairs.size
  @changed.clear()
  var doubled = no_pair, at = 0
  while at < @joined.size {
    // Occurrences that touch become one run of the new symbol, from `start` to `end`.
    start = Int(@joined[at]) - left_length
    var end = start + length, is_counted = true
    at += 1
    while at < @joined.size and @joined[at] == end + left_length {
      if doubled == no_pair { doubled = @add_pair(symbol, symbol) }
      if @pair_at[end] != id { @pairs[@pair_at[end]].count -= 1 }
      @change(doubled, end, is_counted)
      @link_run(start + length, end)
      is_counted = not is_counted
      end += length
      at += 1
    }

    if start == 0 {
      @first_symbol = symbol
    } else {
      before = @uncount(start, -left_length, id).left
      if @before_new[before] < first_new { @before_new[before] = @add_pair(before, symbol) }
      @change(@before_new[before], start, is_counted: true)
    }

    if end < @pair_at.size {
      after = @uncount(end, length - left_length, id).right
      if @after_new[after] < first_new { @after_new[after] = @add_pair(symbol, after) }
      @change(@after_new[after], end, is_counted: true)
    }
  }

  @admit_pairs(first_new)
  for at_changed in 0..@changed.size { @list(@changed[at_changed]) }
}

// Removes the gaps that a pair still has, and leaves them in `joined`. Of two occurrences that
// overlap, it takes the first.
fn Builder.join(edit self, id: PairId, length: Int) {
  pair = @pairs[id]
  @joined.clear()
  var next_free = 0
  for gap in @listed[pair.listed_from..pair.listed_from + pair.listed_size] {
    if @pair_at[gap] == id and gap >= next_free {
      @pair_at[gap] = no_pair
      @joined.push(gap)
      next_free = Int(gap) + length
    }
  }
}

// Takes a gap out of its pair's count, and returns that pair. If it's at the end of a run, the gap
// that's `inward` from it becomes the end.
inline fn Builder.uncount(edit self, gap: Int, inward: Int, replaced: PairId) -> Pair {
  id = @pair_at[gap]
  pair = @pairs[id]
  if pair.left != pair.right {
    @pairs[id].count -= 1
  } else if id != replaced {
    // A run only loses a pair if it had an even number of symbols.
    other = Int(@other_end[gap])
    gaps_left = (other - gap) / inward
    if gaps_left % 2 == 0 { @pairs[id].count -= 1 }
    if gaps_left > 0 { @link_run(gap + inward, other) }
  }

  pair
}

fn Builder.link_run(edit self, one_end: Int, other: Int) {
  @other_end[one_end] = Gap(other)
  @other_end[other] = Gap(one_end)
}

fn Builder.add_pair(edit self, left: Symbol, right: Symbol) -> PairId {
  @pairs.push(Pair { left, right })
  PairId(@pairs.size - 1)
}

inline fn Builder.place(edit self, id: PairId, gap: Int, is_counted: Bool) {
  @pair_at[gap] = id
  @pairs[id].listed_size += 1
  @pairs[id].count += u32(is_counted)
}

inline fn Builder.change(edit self, id: PairId, gap: Int, is_counted: Bool) {
  @place(id, gap, is_counted)
  @changed.push(Gap(gap))
}

// Queues the new pairs that repeat, and gives each an empty list with room for its gaps.
fn Builder.admit_pairs(edit self, first_new: Int) {
  var end = @listed.size
  for id in first_new..@pairs.size {
    edit pair = @pairs[id]
    if pair.count < 2 { continue }
    pair.listed_from = u32(end)
    end += replace(edit pair.listed_size, 0)
    @enqueue(PairId(id))
  }

  @listed.grow_to(end, 0)
}

// Adds a gap to the list of its new pair, if that was admitted.
inline fn Builder.list(edit self, gap: Gap) {
  edit pair = @pairs[@pair_at[gap]]
  if pair.count < 2 { return }
  @listed[pair.listed_from + pair.listed_size] = gap
  pair.listed_size += 1
}

// Puts a pair at the back of the queue for its count, or drops it if it no longer repeats.
fn Builder.enqueue(edit self, id: PairId) {
  count = @pairs[id].count
  if count < 2 { return }
  @pairs[id].next_queued = no_pair
  edit queue = @queues[count]
  if queue.first == no_pair { queue.first = id } else { @pairs[queue.last].next_queued = id }
  queue.last = id
}

fn Builder.dequeue(edit self, count: Int) -> PairId? {
  id = @queues[count].first
  if id == no_pair { return none }
  @queues[count].first = @pairs[id].next_queued
  id
}

fn Builder.sequence(self) -> List<Symbol> {
  var symbols: List<Symbol> = [@first_symbol]
  for id in @pair_at {
    if id != no_pair { symbols.push(@pairs[id].right) }
  }

  symbols
}
