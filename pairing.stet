// Finds a grammar by replacing the commonest adjacent pair until none repeats (Re-Pair), in time
// and memory that are linear in the number of strokes.
//
// All of a pair's occurrences appear in the round that makes its newer symbol, and after that its
// count only falls. So a pair that doesn't repeat at first never will, and isn't tracked at all.

part listing

import ./queue { PairId, Queue }
import ./rules { Rules, Symbol, first_rule }

// There are fewer than three listed gaps for each stroke, and at least two for each pair. So at
// this size a list's index fits in 32 bits, and a pair's id in 31.
pub const max_strokes = 1 << 30

// Stands for every pair that isn't tracked, and for the two ends of the sequence.
const untracked: PairId = 0

// A pair is common if there's one in this many strokes.
const common_spacing = 400

type Pair {
  count: i32 = 0,  // How many could be replaced, so a run of three equal symbols counts as one.
  listed_from: u32 = 0,  // Where its gaps start in `listed`. They end where the next pair's start.
  // These are 0 between rounds. In one, they first count how often this pair is just before and
  // just after the pair that's being replaced, and then hold the ids of the pairs that it becomes.
  beside: [u32; 2] = [0, 0],
}

// The pairs of a sequence of bytes.
type Census {
  pairs: List<Pair>,
  ids: List<PairId>,  // By `key`.
  queue: Queue,
}

inline fn key(left: u8, right: u8) -> Int { 256 * Int(left) + right }

// Returns the rules, and the top-level sequence.
pub fn find_rules(strokes: [u8]) -> (Rules, List<Symbol>) {
  require strokes.size <= max_strokes

  if strokes.is_empty() { return (Rules.new(), []) }
  census = Census.of(strokes)
  symbols = List.filled_by(256, bell => Symbol(bell))
  var lister = Lister.new(strokes, symbols, census, Rules.new(), is_queued: false)
  lister.replace_all()
  top = lister.sequence()
  (take lister.rules, top)
}

// Numbers the pairs in order of first appearance, and counts them with any overlaps.
fn Census.of(strokes: [u8]) -> Census {
  var table = List.filled(256 * (Int(strokes.max() else 0) + 1), u32(0)), keys = List<Int>()
  for at in 1..strokes.size {
    pair = key(strokes[at - 1], strokes[at])
    if table[pair] == 0 { keys.push(pair) }
    table[pair] += 1
  }

  var pairs: List<Pair> = [Pair {}]
  for pair in keys {
    count = replace(edit table[pair], untracked)
    if count < 2 { continue }
    table[pair] = PairId(pairs.size)
    pairs.push(Pair { count: i32(count) })
  }

  Census { pairs, ids: table, queue: Queue.new(max(strokes.size / common_spacing, 8)) }
}
