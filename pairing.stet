// Finds a grammar by replacing the commonest adjacent pair until none repeats (Re-Pair), in time
// and memory that are linear in the number of strokes.
//
// All of a pair's occurrences appear in the round that makes its newer symbol, and after that its
// count only falls. So a pair that doesn't repeat at first never will, and isn't tracked at all.

part listing, scanning

import masks
import ./queue { PairId, Queue }
import ./rules { Rules, Symbol, first_rule }

// There are fewer than three listed gaps for each stroke, and at least two for each pair. So at
// this size a list's index fits in 32 bits, and a pair's id in 31.
pub const max_strokes = 1 << 30

// Stands for every pair that isn't tracked, and for the two ends of the sequence.
const untracked: PairId = 0

// A pair is common if there's one in this many strokes.
const common_spacing = 400

type Pair {
  count: i32 = 0,  // How many could be replaced, so a run of three equal symbols counts as one.
  listed_from: u32 = 0,  // Where its gaps start in `listed`. They end where the next pair's start.
  // These are 0 between rounds. In one, they first count how often this pair is just before and
  // just after the pair that's being replaced, and then hold the ids of the pairs that it becomes.
  beside: [u32; 2] = [0, 0],
}

// The pairs of a sequence of bytes.
type Census {
  pairs: List<Pair>,
  halves: List<(u8, u8)>,  // By id.
  ids: List<PairId>,       // By `key`.
  queue: Queue,
  can_scan: Bool,  // It can't if a bell comes twice in a row, or would look like a blank cell.
}

inline fn key(left: u8, right: u8) -> Int { 256 * Int(left) + right }

// Returns the rules, and the top-level sequence.
pub fn find_rules(strokes: [u8]) -> (Rules, List<Symbol>) {
  require strokes.size <= max_strokes

  if strokes.is_empty() { return (Rules.new(), []) }
  var census = Census.of(strokes)
  if not census.can_scan {
    return finish(
      Lister.new(
        strokes,
        List.filled_by(256, bell => Symbol(bell)),
        census,
        Rules.new(),
        is_queued: false,
      )
    )
  }

  for id in 1..census.pairs.size { census.queue.push(PairId(id), census.pairs[id].count) }
  var scanner = Scanner.new(strokes, census)
  scanner.replace_common()
  Scanner { cells, size, symbols, rules, census: rest, .. } = take scanner
  codes = compacted(cells, size)
  finish(Lister.new(codes, symbols, rest, rules, is_queued: true))
}

fn finish(take lister: Lister) -> (Rules, List<Symbol>) {
  lister.replace_all()
  top = lister.sequence()
  (take lister.rules, top)
}

// Numbers the pairs in order of first appearance, and counts them with any overlaps.
fn Census.of(strokes: [u8]) -> Census {
  highest = strokes.max() else 0
  var table = List.filled(256 * (Int(highest) + 1), u32(0)), seen = List<(u8, u8)>()
  for at in 1..strokes.size {
    pair = key(strokes[at - 1], strokes[at])
    if table[pair] == 0 { seen.push((strokes[at - 1], strokes[at])) }
    table[pair] += 1
  }

  var census = Census {
    pairs: [Pair {}],
    halves: [(0, 0)],
    ids: table,
    queue: Queue.new(max(strokes.size / common_spacing, 8)),
    can_scan: highest < blank and seen.all(((left, right)) => left != right),
  }

  for (left, right) in seen {
    count = replace(edit census.ids[key(left, right)], untracked)
    if count >= 2 { _ = census.add(left, right, count) }
  }

  census
}

fn Census.add(edit self, left: u8, right: u8, count: u32) -> PairId {
  id = PairId(@pairs.size)
  @pairs.push(Pair { count: i32(count) })
  @halves.push((left, right))
  @ids[key(left, right)] = id
  id
}
