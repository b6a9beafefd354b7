# peal
Stores a peal's bell strokes as a pair-replacement grammar, so that a simulator can start playing at any stroke without unpacking what comes before. It also rings real compositions and invented methods, and finds their rows, leads and calls.

Add it to your project with `stet add DIR bells/peal`, where DIR is this folder. Then:

```stet
import bells/peal
import bells/peal/ringing

fn main() {
  strokes = ringing.Method.invent(bells: 8, seed: 1).ring(rows: 5040, seed: 1)
  saved = peal.build(strokes).save()

  grammar = peal.load(saved)
  row = grammar.strokes(3200 * 8, 8) else panic("the row is in the peal")
  Console.print("{row.map(bell => Int(bell))}")  // [1, 6, 4, 3, 7, 2, 5, 8]
}
```

A stroke is a bell's number, and can be any byte. Positions count from 0.

| Call | What it does |
|-|-|
| `peal.build(strokes)` | Replaces the commonest adjacent pair with a rule until no pair repeats. Over 2^30 strokes it fails with `TooLong`. |
| `grammar.stroke_at(position)` | Returns one stroke, or none if there's no such stroke. |
| `grammar.strokes(position, count)` | Returns a passage, or none if it isn't all there or has over 2^30 strokes. |
| `grammar.play_from(position)` | Returns an iterator over the strokes from there to the end, however many those are, or none outside `0..=size`. |
| `grammar.size`, `rule_count()`, `top_size()` | Count the strokes, the rules and the top-level symbols. |
| `grammar.save()`, `peal.load(bytes)` | Convert to bytes and back, whether it's a touch or bare strokes. `load` fails with a `Damaged` that says what's wrong. The format is in saving.stet. |
| `ringing.Method.invent(bells, seed)` | Invents a method on 4 to 16 bells. `notation()` gives its place notation. |
| `method.ring(rows, seed)` | Rings from rounds, with bobs and singles that keep any row from repeating. It fails with `TooManyRows` if it can't find that many, or with `peal.TooLong` once it has found a row that passes 2^30 strokes. A peal of 5,040 rows needs 8 bells or more, and a million strokes need 9. |

`Method.invent` needs 4 to 16 bells, and `ring` and `ring_invented` need a count of rows that isn't negative. Anything else ends the program, so check those two first if a ringer typed them:

```stet
// Returns none if the ringer should be asked again.
fn invented(typed_bells: Int, typed_rows: Int) -> peal.Grammar? {
  bells = ringing.BellCount.of(typed_bells) else return none
  rows = Size.of(typed_rows) else return none
  peal.ring_invented(ringing.Method.invent(bells, seed: 1), rows, seed: 1)
}
```

`Size` stops at 2^56, so that check also turns away any larger count.

No call returns more than `peal.max_strokes` strokes at once. That's 2^30, which takes 1 GiB, and nothing that the package builds is longer. A small file can stand for a far longer peal. It still loads, and you can read shorter passages anywhere in it, or play on from any position.

## Touches
A *touch* is a grammar that also knows its rows, leads and calls. Those count from 0 too. This plays Cambridge from the third bob:

```stet
import bells/peal

fn main() {
  touch = peal.ring_composition(
    bells: 8,
    lead: "x38x14x1258x36x14x58x16x78,12",
    bob: "14",
    single: "1234",
    calling: "ppbpppp ppbbppp pppbppb ppppppb ppppppb".repeat(5),
  )

  call = touch.call(2) else panic("the peal has three bobs")
  for bell in touch.play_from(call.position) else panic("a call is in its touch") {
    Console.print("{bell}")  // 1, 3, 6, 5, 2, 7, 4, 8 and so on
  }
}
```

- A change is `x` or `-` if all swap, or else every place that stays, rising, from `1234567890ETABCD`. The other places have to pair up as neighbors.
- One dot separates changes, and is optional beside `x` or `-`. With one comma, each side is rung forward and then backward, without repeating its last change.
- A bob or a single replaces as many of the lead's last changes as it has, and can't be longer than the lead.
- The calling has `p`, `b` or `s` for each lead, and at least one. Spaces in it are ignored.
- Row 0 is rounds. The touch ends after its last lead, or as soon as rounds comes up in that lead. That closing rounds is stored, and is the only repeat allowed. A touch needn't come round.

| Call | What it does |
|-|-|
| `peal.ring_composition(bells, lead, bob, single, calling)` | Makes a touch on 4 to 16 bells. It fails with a `BadInput` that names the first bad input, a `FalseTouch` with the first repeating `row` and the one that it `repeats`, or `TooLong`. Any other number of bells is a bad input, and is checked first. |
| `peal.ring_invented(method, rows, seed)` | Makes a touch of `method.ring(rows, seed)`, with the calls that it chose. It fails with `TooManyRows` or `TooLong`, just as `ring` does. |
| `touch.bell_count()`, `row_count()`, `lead_count()`, `call_count()` | Count those. A call is a bob or a single whose first change is rung. |
| `touch.came_round()` | Says whether it ends in rounds. One row alone hasn't come round. |
| `touch.row_start(n)`, `lead_start(n)` | Return the position of a row's or a lead's first stroke. |
| `touch.call(n)` | Returns a call's `kind`, `lead` and `position`, which is the start of the row just before its first change. |
| `touch.locate(position)` | Returns a stroke's `lead`, `row` and `place`, and `next_call`, the number of the first call at or after it, if any. A calling's final row is in its last lead. |
| `touch.find_row(text)` | Returns the number, `row`, and the `position` of the first whole row with those bells, or none if it's never rung. It fails with `BadRow` unless the text has each of the touch's bells just once, and nothing else. |

Every stroke of a touch is from 1 up to its `bell_count()`. If a touch's file would play any other bell, and has no other fault, `load` refuses it as `no_such_bell`. A rule that's never played doesn't count.

Each of a touch's methods returns none if it's asked for something out of range, or on a grammar of bare strokes.

A row is written with a symbol for each bell, from `1234567890ETABCD`. Case matters, and spaces aren't allowed. In the Cambridge above, `touch.find_row("15623478")` gives row 448 at position 3,584, and rounds is row 0. On bare strokes the answer is none, whatever the text.

demo/main.stet jumps to a passage, to that bob and to that course end, and plays on from each. Build it with `stet build demo/main.stet -o tmp/demo`.

## Speed and size
bench/library.stet times a simulator's library: 30 long lengths of a million strokes and 300 peals, 45 million strokes in all, with 3.6 million jumps. Build it with `stet build bench/library.stet -o tmp/library`. These are the best of 12 runs on one core of a shared machine, where a typical run took 1.7 times as long.

| Ring | Build | Save | Load | Play it all | Jumps | Peak memory |
|-:|-:|-:|-:|-:|-:|-:|
| 15 ms | 829 ms | 15 ms | 59 ms | 53 ms | 278 ms | 57 MB |

These are from test/million.stet, which takes the number of strokes as its argument. Each seek also reads 24 strokes.

| Ringing on 12 bells | Build | 100,000 seeks | Play it all | Saved |
|-|-:|-:|-:|-:|
| 1 million strokes | 24 ms | 6 ms | 0.5 ms | 0.69 MB |
| 4 million | 132 ms | 15 ms | 3 ms | 2.6 MB |
| 16 million | 677 ms | 30 ms | 19 ms | 9.9 MB |

Building needs about 13 bytes for each stroke of ringing. A grammar then takes 12 bytes for each rule and 2 for each top-level symbol, or 16 and 4 if it has over 65,280 rules. Its index takes 1.25 bits for each stroke, or 8 bytes for each top-level symbol if that's less. Since rows never repeat, the rules are short: the million strokes above take 1.04 MB in memory, which is about a byte each.

A rule of up to 14 strokes holds them as well as its length, or of up to 7 if any bell is outside 1 to 16. A seek takes a step for each level of longer rules that it descends. So a grammar of over 64 levels, which ringing never needs, is played from a shallow *twin* with the same strokes (balancing.stet). That has up to seven times as many rules, and is never saved. These are for 100,000 jumps, by the slowest of the three ways of reading, in a typical run.

| Grammar | Levels | To anywhere | All to the deepest stroke |
|-|-:|-:|-:|
| A million strokes of ringing | 6 | 0.02 s | 0.02 s |
| A million of longer and longer prefixes | 1,371 | 0.08 s | 0.05 s |
| A million of nested passages | 1,984 | 0.08 s | 0.07 s |
| 768,000 strokes in a loaded chain of rules | 167,567 | 0.17 s | 0.05 s |

These are from a run of test/long_touches.stet on a busy machine, for the slowest of the touches that it rings, which has a lead to each change. Each lookup is followed by a jump that reads 24 strokes. A touch takes 16 bytes more than its grammar for each call and for each row.

| Touch | Make | Save and load | 100,000 lookups by number | 100,000 by bells |
|-|-:|-:|-:|-:|
| 1 million strokes | 67 ms | 13 ms | 24 ms | 59 ms |
| 4 million | 336 ms | 56 ms | 59 ms | 126 ms |
| 16 million | 1,479 ms | 265 ms | 105 ms | 164 ms |

The rows' bytes are an index for `find_row` (finding.stet). It has each row's bells, so a lookup is one binary search, however the touch was made. It's never saved, and is worked out whenever a touch is made or loaded, which is about half of a load. It passes over the rows that a rule repeats (repeats.stet), so even a vast hand-made touch is loaded or refused in time and memory in proportion to its file.

## What's proved
A grammar's *sequence* is all the strokes that it stands for (meaning.stet). That those are the strokes which you gave to `build` is checked on every call, as the next section says. The first three groups hold for every grammar, whether it was built or loaded.

**Reading**
- `stroke_at`, `strokes` and a player from `play_from` give exactly the sequence's strokes, from any position to the end. That holds however deep the rules are. They return none just when the position or the passage is out of range, or the passage has over 2^30 strokes.
- None of them can panic or loop forever, and `stroke_at` allocates nothing.

**Rules**
- No rule is part of itself. A rule's length is the number of strokes that it expands to, and is the sum of its two halves' lengths.
- Every top-level symbol is a bell or a rule, and their lengths add up to `size`.

**Saving and loading**
- A saved grammar always loads, and as the same sequence. A touch has the same bells, rows, leads and calls, and bare strokes still have none.
- `load` accepts a file just when it's in the saved format, its counts and checksum are right, each rule uses only bells and earlier rules, and all the lengths add up. A touch's rows, leads and calls also have to fit its number of strokes, and it has to play only its own bells. format.stet says that in full.
- A loaded grammar has just what its file states. Loading doesn't check the ringing, so a hand-made touch may repeat rows, have a row with a bell twice, or list calls that aren't rung.
- If you cut a good file short anywhere, it's refused.
- Neither `save` nor `load` can panic or loop forever.

**A touch's bells**
- Every stroke of a touch, whether it was composed, invented or loaded, is from 1 up to its number of bells.

**Building**
- `build` fails with `TooLong` just when it's given over 2^30 strokes.

**Ringing an invented method**
- When `ring` succeeds, it gives as many rows as were asked for, starting with rounds. No row repeats, and each is the one before it with some pairs of neighbors swapped, so no bell moves more than one place.
- The same holds for the strokes of a touch from `ring_invented`. It's only tested that the rows follow the method, and that the touch lists the leads and calls that were rung.
- `ring` never gives over 2^30 strokes. It fails with `TooLong` only if more were asked for, and that counts the strokes to the end of the first row that passes the limit.
- `ring` is refused just when `ring_invented` is, with the same refusal and the same number in it.

**Reading a composition**
- No number of bells, notation or calling makes reading panic. A composition is refused for its `bells` just when they're outside 4 to 16, whatever the other four inputs are.

**Ringing a composition.** These hold once the notation and the calling have been read. That the text is read rightly is only tested, apart from the first rule here.
- A change that's accepted keeps just the places that it names, and swaps the rest in pairs.
- The touch has exactly the rows that its changes and calling say. It ends after its last lead, or as soon as rounds comes up in that lead. proofs/composition.stet says that in full.
- It has the calling's leads, and just those of its bobs and singles whose first changes are rung.
- It starts in rounds, no bell moves more than one place, and no row repeats, except that the last may be rounds.
- A true touch is never called false. A `FalseTouch` has the first repeating row and the row that it repeats, and `TooLong` comes only if the rows pass 2^30 strokes.

**Finding my place,** in any touch, made or loaded. These go by the leads and calls that the touch lists. That those were really rung is only proved for a composition.
- `row_start`, `lead_start`, `call` and `locate` return none just when they're out of range or the strokes are bare. They can't panic.
- Playing from `row_start` gives that row. If a lead has k changes, lead n starts at row n × k.
- At the start of a row, a lead or a call, `locate` gives place 0 and that row, lead or call.
- At any stroke, `locate` gives its row and place, the last lead that has started, and the first call at or after it.
- `came_round` is true just when there's more than one row and the last is rounds.

**Finding a row by its bells,** in any touch, made or loaded
- If a row is found, playing from its position gives exactly the bells that were written, and `locate` there gives that row and place 0.
- A well-written row that the touch has is always found, as the first whole row that matches. One that it lacks gives none.
- `find_row` fails with `BadRow` just when the text isn't each of the touch's bells once. On bare strokes it always returns none. It can't panic or loop forever.

The proofs assume the claims of Stet's standard library, and that memory doesn't run out. They say nothing about time. laws.stet has the rules that take several calls, and proofs/ has the lemmas.

## What's checked at run time
- **That a built grammar's sequence is the original.** The search for rules isn't proved. Every `build` plays its grammar through, and panics if that differs from the strokes that it was given. The comparison is proved, so a grammar that `build` returns is never wrong.
- Indexes and sums in building and ringing, where the compiler can't prove them safe.

## What's only tested
- That `build`, `invent`, `ring`, `ring_composition` and `ring_invented` finish without a panic, and that `ring` finds enough rows: over half of all that there are on 5 to 7 bells, and a million strokes on 9.
- Each rule replaces a commonest pair, ties go as NOTES.md says, and no pair repeats at the end. Short inputs are compared with plain versions that recount for every rule, and long ones with the simpler builder in plain_pairing.tests. On a million strokes, the script checks that no rule is used more than the one before it, and that no pair repeats.
- Which `Damaged` a refused file gets, that a flipped bit is refused, and that an ordinary file of bare strokes takes the quick loader.
- That a file from before touches loads, and that its strokes save as the same bytes. Likewise for a touch that was saved before `find_row`.
- Reading notation and callings, and which of those texts a `BadInput` names. Every short text of notation, and every set of places, is compared with a plain version.
- That an invented touch has the same strokes as `ring`, and that its leads and calls are those that were rung.
- That `rule_count` and `top_size` are right.
- That the rows which are rung follow the method's `notation`, apart from bobs and singles, and are the same as a plain version's.
- That a jump or a lookup unpacks nothing before it, on a peal of 2^62 strokes.
- That a deep grammar gets a twin, and that the twin is shallow.
- That a program which adds the package builds, even with extreme constants for positions (test/import.sh).
- That `ring` gives the same 2^30 strokes as it did before it had a limit, and which refusal a far larger count gets (test/limits.stet). That script also reads passages of 2^30 strokes.
- The times. test/million.stet fails if 100,000 jumps take over a second in each of five tries, in any grammar that it builds or loads, or if a million strokes take over 5 s to build. test/long_touches.stet does the same for 100,000 lookups with their jumps, and for finding rows in false touches on every number of bells, and allows 3 s to make a touch.
