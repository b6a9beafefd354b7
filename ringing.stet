// Invents simple methods, and rings them without repeating a row.

pub module

part proofs/ringing

import random { Rng }
import ./basics {
  Change, LeadEnding, Row, bell_letters, changed, is_change, rounds, source, sources, swaps_within,
}
import ./stroke_limit { max_strokes }

// Programs that add the package can't see those two modules, and reach these names from here.
pub const min_bells = basics.min_bells
pub const max_bells = basics.max_bells
pub type BellCount = basics.BellCount
pub type TooLong = stroke_limit.TooLong

pub spec fn row_in(strokes: [u8], bells: Int, row: Int) -> [u8] {
  basics.row_in(strokes, bells, row)
}

pub spec fn can_follow(before: [u8], row: [u8]) -> Bool { basics.can_follow(before, row) }

// For each place, the place that its bell comes from.
type Order = [u8; max_bells]
const unmoved: Order = [0, 1, 2, 3, 4, 5, 6, 7, 8, 9, 10, 11, 12, 13, 14, 15]

// In each lead the treble hunts to the back, and then the same changes in reverse bring it home.
// `changes` has all of a lead but its last change, which depends on how it ends.
pub type Method { pub readonly bells: BellCount, changes: List<Change> }
  where changes.size == 2 * bells - 1
  claim is_lead(@changes, @bells)

// The changes in a lead, and so its rows. The treble strikes in each place on its way to the back,
// and again on its way home.
internal inline fn Method.lead_size(self) -> Int {
  claim result == @changes.size + 1

  2 * @bells
}

// `found` is the most rows that can be had with the same method and seed.
pub data TooManyRows { found: Int }

TooManyRows is Shown {
  fn text(self) -> Text { "only {@found} rows were found before one would repeat" }
}

// The same seed always gives the same method.
pub fn Method.invent(bells: BellCount, seed: Int) -> Method {
  var rng = random.new(seed)
  loop {
    outward = List.filled_by(bells - 1, place => random_change(bells, place, edit rng))
    half_lead = random_swaps(0, bells - 1, edit rng)
    if half_lead == 0 { continue }  // The lead would come back through the same rows.
    proof mirrored_is_lead(outward, half_lead, bells)
    method = Method { bells, changes: outward + [half_lead] + outward.reversed() }
    if method.can_reach_every_row() { return method }
  }
}

// A change that moves the treble up from a place.
fn random_change(bells: BellCount, treble: Int, edit rng: Rng) -> Change {
  proved require 0 <= treble < bells - 1
  claim is_change(result, bells) and source(result, treble) == treble + 1

  below = random_swaps(0, treble, edit rng)
  above = random_swaps(treble + 2, bells, edit rng)
  below | (Change(1) << treble) | above
}

// Swaps most of the bells in the places from..to.
fn random_swaps(from: Int, to: Int, edit rng: Rng) -> Change {
  proved require 0 <= from <= max_bells, 0 <= to <= max_bells
  claim swaps_within(result, from, to)

  var change: Change = 0, place = from
  while place + 1 < to {
    invariant from <= place <= max_bells and swaps_within(change, from, min(place, to))

    is_swapped = rng.chance(0.8)
    if is_swapped { change |= Change(1) << place }
    place += if is_swapped { 2 } else { 1 }
  }

  change
}

// Whether plain leads take the bell from one place through all the others behind the treble, and
// the distance from 2nds to 3rds on that cycle has no factor in common with its length. Since a bob
// and a single differ by a swap of just those two places, calls can then give any order.
fn Method.can_reach_every_row(self) -> Bool {
  lead_head = changed(@lead_end(rounds), @ending_change(:plain))
  var cycle: List<Int> = [1]
  while lead_head[cycle[cycle.size - 1]] != 2 { cycle.push(lead_head[cycle[cycle.size - 1]] - 1) }

  cycle.size == @bells - 1 and cycle.find(2) is some(distance) and distance.gcd(cycle.size) == 1
}

// Returns a plain lead in place notation, with a dot between changes, as in "x.14.x.14.x.14.x.12".
pub fn Method.notation(self) -> Text {
  (@changes + [@ending_change(:plain)]).map(change => @places_made(change)).join(".")
}

fn Method.places_made(self, change: Change) -> Text {
  moving = Int(change) | (Int(change) << 1)
  var places = ""
  for place in 0..@bells {
    if (moving >> place) & 1 == 0 { places.add(bell_letters[place..place + 1]) }
  }

  if places.is_empty() { "x" } else { places }
}

// Returns the strokes of `rows` different rows, starting with rounds. The seed chooses the calls.
// It gives up at the first row that takes them over `peal.max_strokes`.
pub fn Method.ring(self, rows: Size, seed: Int) -> List<u8> fails TooManyRows | TooLong {
  // stroke_limit.stet says why the limit is spelled out.
  claim if succeeds { result.size == rows * @bells and result.size <= 1 << 30 }
  claim if fails TooLong(fault) {
    rows * @bells > 1 << 30 and fault.strokes == ((1 << 30) / @bells + 1) * @bells
  }

  // No row repeats.
  claim if succeeds {
    every later in 0..rows {
      every earlier in 0..later {
        row_in(result, @bells, earlier) != row_in(result, @bells, later)
      }
    }
  }

  // It starts in rounds, and no bell moves more than one place from one row to the next.
  claim if succeeds and rows > 0 { row_in(result, @bells, 0) == rounds[..@bells] }
  claim if succeeds {
    every row in 1..rows {
      can_follow(row_in(result, @bells, row - 1), row_in(result, @bells, row))
    }
  }

  (strokes, _) = @ring_and_call(rows, seed)
  strokes
}

// Does the same as `ring`, and also returns how each lead ends. The last lead's end is never rung,
// and is given as plain.
internal simd fn Method.ring_and_call(self, rows: Size, seed: Int) -> (List<u8>, List<LeadEnding>)
    fails TooManyRows | TooLong {
  claim if succeeds { is_true_ringing(result.0, @bells, rows) }
  claim if succeeds { result.1.size == rows.ceil_div(@lead_size()) }

  // One row over the limit is enough to refuse, and many more might not fit in memory.
  sought = min(rows, max_strokes / @bells + 1)
  lead = @lead_orders()
  leads = sought.ceil_div(lead.size)
  (heads, calling) = @compose(lead[lead.size - 1], leads, seed)
  if sought * @bells > max_strokes { fail TooLong { strokes: sought * @bells } }

  // Each row is written with all 16 places, and the next overwrites those beyond the method's
  // bells.
  var strokes = List.filled(heads.size * lead.size * @bells + max_bells, u8(0)), at = 0
  spec var written = 0
  for lead_index, head in heads {
    invariant written == lead_index * lead.size and at == written * @bells and at <= strokes.size

    for step, order in lead {
      invariant written == lead_index * lead.size + step
        and at == written * @bells
        and at <= strokes.size
      invariant has_rows(strokes[..at], self, heads, written)

      spec before = strokes[..at]
      strokes[at..at + max_bells].copy_from(reordered(head, order))
      prove strokes[..at + @bells] == before + @rung(heads, written)
      proof one_more_row(before, self, heads, written)
      at += @bells
      spec written += 1
    }
  }

  spec all = strokes[..at]
  strokes.truncate(rows * @bells)
  proof rows_are_true(all, strokes, self, heads, rows)
  (strokes, calling[..leads].list())
}

// Every lead moves its bells in the same way, so each of its rows is a fixed order of its first.
fn Method.lead_orders(self) -> List<Order> {
  claim result.size == @lead_size()
  claim every step, order in result { is_order(order, @changes, step) }

  var orders: List<Order> = [unmoved]
  for change in @changes { orders.push(changed(orders[orders.size - 1], change)) }

  orders
}

// Returns the first row of each lead and how it ends, found by a depth-first search that tries each
// lead once.
//
// A lead is symmetrical, so two leads have a row in common only if they start with the same row, or
// one is the other backward. That's why only their first and last rows need remembering.
simd fn Method.compose(self, to_end: Order, leads: Int, seed: Int) -> (List<Row>, List<LeadEnding>)
    fails TooManyRows {
  proved require is_order(to_end, @changes, @lead_size() - 1)

  // The search takes memory for each lead, so it never goes beyond the one that passes the limit.
  proved require (leads - 1) * @lead_size() * @bells <= 1 << 30
  claim if succeeds {
    result.1.size == result.0.size >= leads and @is_composition(result.0)
  }

  to_next = LeadEnding.all.map(ending => changed(to_end, @ending_change(ending)))
  var rng = random.new(seed)
  var tried = Set.of([tried_key(rounds), tried_key(reordered(rounds, to_end))])
  var heads: List<Row> = [rounds], calling: List<LeadEnding> = [:plain], longest = 1
  prove every ending: LeadEnding {
    to_next[Int(ending)] == changed(to_end, @ending_change(ending))
  }

  while heads.size < leads {
    invariant @is_composition(heads)  // No two leads so far share a row.
    invariant every earlier in heads {
      tried.has(tried_key(earlier)) and tried.has(tried_key(reordered(earlier, to_end)))
    }

    head = heads.last() else fail TooManyRows { found: longest * @lead_size() }
    endings = endings_to_try(edit rng)
    if endings.first_where(
      ending => not tried.has(tried_key(reordered(head, to_next[Int(ending)])))
    ) is some(ending) {
      next = reordered(head, to_next[Int(ending)])
      prove not tried.has(tried_key(next))
      proof one_more_lead(self, heads, next, to_end, @ending_change(ending))
      tried.extend([tried_key(next), tried_key(reordered(next, to_end))])
      heads.push(next)
      calling[calling.size - 1] = ending
      calling.push(:plain)
      longest = max(longest, heads.size)
    } else {
      heads.pop()
      calling.pop()
    }
  }

  (heads, calling)
}

// How the search remembers a row that it has tried: in four bits for each place, which are enough
// to tell the bells apart. A Row always has 16 bytes, so two loads pack it with no loop. That
// interleaves the places, unlike finding.stet's `index_key`, but the keys are only tested for
// equality.
inline fn tried_key(row: Row) -> u64 {
  low_bits: u64 = 0x0f0f_0f0f_0f0f_0f0f
  (row.load_le64(0) & low_bits) | ((row.load_le64(8) & low_bits) << 4)
}

inline fn reordered(row: Row, order: Order) -> Row {
  claim every place in 0..max_bells { result[place] == row[order[place] % max_bells] }

  var next = row
  for place in 0..max_bells { next[place] = row[order[place] % max_bells] }
  next
}

// Most leads are plain, and singles are rare.
fn endings_to_try(edit rng: Rng) -> [LeadEnding; 3] {
  match rng.below(10) {
    0 => [:single, :plain, :bob]
    1..=2 => [:bob, :plain, :single]
    else => [:plain, :bob, :single]
  }
}

// The last change of a lead, which is 12 for a plain one, 14 for a bob and 1234 for a single.
fn Method.ending_change(self, ending: LeadEnding) -> Change {
  claim is_change(result, @bells) and source(result, 0) == 0

  var change: Change = match ending {
    :plain => 0b100
    :bob => 0b010
    :single => 0
  }

  for place in 4..@bells - 1 by 2 { change |= Change(1) << place }
  change
}

// The last row of the lead that starts with `head`.
fn Method.lead_end(self, head: Row) -> Row {
  var row = head
  for change in @changes { row = changed(row, change) }
  row
}
