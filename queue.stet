// The pairs that wait to be replaced. The highest count comes first, and then the pair that was
// queued at that count first. One whose count falls is only queued again when it reaches the front.
//
// Taking the oldest first keeps rules shallow: a long repeated passage is joined in halves, where
// newest first would add a stroke at a time.

pub type PairId = u32

// Few pairs can be common, so those go in a heap, and there needn't be a list for every count.
pub type Queue { common: Heap<Waiting>, arrivals: Int, pub by_count: List<List<PairId>> }

pub data Waiting { count: Int, arrival: Int, id: PairId }

// A pair is common if its count is at least `common_count`.
pub fn Queue.new(common_count: Size) -> Queue {
  Queue { common: Heap(), arrivals: 0, by_count: List.filled(common_count, []) }
}

// Drops a pair that doesn't repeat.
pub inline fn Queue.push(edit self, id: PairId, count: Int) {
  if count >= @by_count.size {
    @push_common(id, count)
  } else if count >= 2 {
    @by_count[count].push(id)
  }
}

fn Queue.push_common(edit self, id: PairId, count: Int) {
  @arrivals += 1
  @common.push(Waiting { count, arrival: @arrivals, id }, is_before)
}

// Returns the commonest pair without removing it, or none if no pair is common. A count can fall
// while its pair waits. Such a pair is only queued again when it reaches the front.
pub inline fn Queue.next_common(edit self, count_of: fn(PairId) -> Int) -> PairId? {
  loop {
    Waiting { count, id, .. } = try @common.peek()
    if count_of(id) == count { return id }
    @common.pop(is_before)
    @push(id, count_of(id))
  }
}

fn is_before(a: Waiting, b: Waiting) -> Bool {
  a.count > b.count or (a.count == b.count and a.arrival < b.arrival)
}
