// Finds a grammar by replacing the commonest adjacent pair until none repeats (Re-Pair), in time
// and memory that are linear in the number of strokes.
//
// All of a pair's occurrences appear in the round that makes its newer symbol, and after that its
// count only falls. So a pair that doesn't repeat at first never will, and isn't tracked at all.
//
// The first few dozen rules are found by scanning, and the rest by listing. They share one queue,
// so where one hands over to the other doesn't change the grammar.

part listing, scanning

import masks
import ./queue { PairId, Queue }
import ./rules { Rules, Symbol, first_rule }
import ./stroke_limit { max_strokes }

// Stands for every pair that isn't tracked, and for the two ends of the sequence.
const untracked: PairId = 0

// A pair is common, and worth a scan, if there's one in this many strokes.
const common_spacing = 500

// Scanning needs symbols that fit in a byte, so the builder numbers them its own way. Bells come
// first, and then the rules that scanning finds. Other rules start at `first_rule`.
type Code = u32 where it < 1 << 31

data Halves { left: Code, right: Code }

type Pair {
  left: Code = 0,
  right: Code = 0,
  count: i32 = 0,  // How many could be replaced, so a run of three equal symbols counts as one.
  listed_from: u32 = 0,  // Where its gaps start in `listed`. They end where the next pair's start.
}

// The pairs of a sequence of bytes, and the rules that led to it.
type Census {
  halves: List<Halves> = [],
  pairs: List<Pair> = [Pair {}],
  ids: List<PairId>,  // By `key`.
  queue: Queue,
}

// This is also what `load_be16` reads from two neighboring bytes.
inline fn key(left: u8, right: u8) -> Int { 256 * Int(left) + right }

// Returns the rules, and the top-level sequence.
pub fn find_rules(strokes: [u8]) -> (Rules, List<Symbol>) {
  // There are fewer than three listed gaps for each stroke, and at least two for each pair. So at
  // this size a list's index fits in 32 bits, and a pair's id in 31.
  require strokes.size <= max_strokes

  bell_count = Int(strokes.max() else return (Rules.new(), [])) + 1
  (census, has_runs) = Census.of(strokes, bell_count)
  if has_runs or bell_count > blank {
    var lister = Lister.new(strokes, census)
    lister.queue_all()
    return finish(lister, strokes, bell_count)
  }

  (codes, rest) = replace_by_scanning(strokes, bell_count, census)
  finish(Lister.new(codes, rest), codes, bell_count)
}

fn finish(take lister: Lister, codes: [u8], bell_count: Int) -> (Rules, List<Symbol>) {
  scanned = lister.halves.size
  lister.replace_all()
  var rules = Rules.new(), top = lister.sequence(codes)
  rules.reserve(lister.halves.size)
  for halves in lister.halves {
    _ = rules.add(
      symbol(halves.left, u32(bell_count), u32(scanned)),
      symbol(halves.right, u32(bell_count), u32(scanned)),
    )
  }

  renumber(edit top, u32(bell_count), u32(scanned))
  (rules, top)
}

simd fn renumber(edit codes: [u32], bell_count: u32, scanned: u32) {
  for edit code in codes { code = symbol(code, bell_count, scanned) }
}

inline fn symbol(code: u32, bell_count: u32, scanned: u32) -> Symbol {
  if code < bell_count {
    code
  } else if code < first_rule {
    code - bell_count + first_rule
  } else {
    code + scanned
  }
}

// Numbers the pairs in order of first appearance, and counts them with any overlaps. Also returns
// whether any bell comes twice in a row.
fn Census.of(strokes: [u8], bell_count: Int) -> (Census, Bool) {
  var counts = List.filled(256 * bell_count, u32(0))
  count_pairs(strokes, edit counts)

  // In ringing every pair soon appears, so this pass is short. It leaves the table empty.
  var found = List<(u8, u8, u32)>(), unfound = strokes.size - 1, at = 0
  while unfound > 0 {
    (left, right) = (strokes[at], strokes[at + 1])
    count = replace(edit counts[key(left, right)], 0)
    if count > 0 { found.push((left, right, count)) }
    unfound -= count
    at += 1
  }

  var census = Census { ids: counts, queue: Queue.new(max(strokes.size / common_spacing, 8)) }
  for (left, right, count) in found {
    if count >= 2 { _ = census.add(left, right, count) }
  }

  (census, found.any(((left, right, _)) => left == right))
}

fn count_pairs(strokes: [u8], edit counts: [u32]) {
  for at in 0..strokes.size - 1 { counts[strokes.load_be16(at)] += 1 }
}

fn Census.add(edit self, left: u8, right: u8, count: u32) -> PairId {
  id = PairId(@pairs.size)
  @pairs.push(Pair { left, right, count: i32(count) })
  @ids[key(left, right)] = id
  id
}
