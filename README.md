# peal
Stores a peal's bell strokes as a pair-replacement grammar, so that a simulator can start playing at any stroke without unpacking what comes before. It also invents simple methods, and rings them.

Add it to your project with `stet add DIR bells/peal`, where DIR is this folder. Then:

```stet
import bells/peal
import bells/peal/ringing

fn main() {
  strokes = ringing.Method.invent(bells: 8, seed: 1).ring(rows: 5040, seed: 1)
  saved = peal.build(strokes).save()

  grammar = peal.load(saved)
  row = grammar.strokes(3200 * 8, 8) else panic("the row is in the peal")
  Console.print("{row.map(bell => Int(bell))}")  // [1, 6, 4, 3, 7, 2, 5, 8]
}
```

A stroke is a bell's number, and can be any byte. Positions count from 0.

| Call | What it does |
|-|-|
| `peal.build(strokes)` | Replaces the commonest adjacent pair with a rule until no pair repeats. Over 2^30 strokes it fails with `TooLong`. |
| `grammar.stroke_at(position)` | Returns one stroke, or none if there's no such stroke. |
| `grammar.strokes(position, count)` | Returns a passage, or none if it isn't all there. |
| `grammar.play_from(position)` | Returns an iterator over the strokes from there to the end, or none outside `0..=size`. |
| `grammar.size`, `rule_count()`, `top_size()` | Count the strokes, the rules and the top-level symbols. |
| `grammar.save()`, `peal.load(bytes)` | Convert to bytes and back. `load` fails with a `Damaged` that says what's wrong. The format is in saving.stet. |
| `ringing.Method.invent(bells, seed)` | Invents a method on 4 to 16 bells. `notation()` gives its place notation. |
| `method.ring(rows, seed)` | Rings from rounds, with bobs and singles that keep any row from repeating. It fails with `TooManyRows` if it can't find that many. A million strokes need 9 bells or more. |

A small file can stand for a vast peal, so look at `size` before you ask for all of one that you didn't build.

demo/main.stet jumps to a passage and plays on from it. Build it with `stet build demo/main.stet -o tmp/demo`.

## Speed and size
bench/library.stet times a simulator's library: 30 long lengths of a million strokes and 300 peals, 45 million strokes in all, with 3.6 million jumps. Build it with `stet build bench/library.stet -o tmp/library`. These are the best of 12 runs on one core of a shared machine, where a typical run took 1.7 times as long.

| Ring | Build | Save | Load | Play it all | Jumps | Peak memory |
|-:|-:|-:|-:|-:|-:|-:|
| 15 ms | 829 ms | 15 ms | 59 ms | 53 ms | 278 ms | 57 MB |

These are from test/million.stet, which takes the number of strokes as its argument. Each seek also reads 24 strokes.

| Ringing on 12 bells | Build | 100,000 seeks | Play it all | Saved |
|-|-:|-:|-:|-:|
| 1 million strokes | 24 ms | 6 ms | 0.5 ms | 0.69 MB |
| 4 million | 132 ms | 15 ms | 3 ms | 2.6 MB |
| 16 million | 677 ms | 30 ms | 19 ms | 9.9 MB |

Building needs about 13 bytes for each stroke of ringing. A grammar then takes 12 bytes for each rule and 2 for each top-level symbol, or 16 and 4 if it has over 65,280 rules. Its index takes 1.25 bits for each stroke, or 8 bytes for each top-level symbol if that's less. Since rows never repeat, the rules are short: the million strokes above take 1.04 MB in memory, which is about a byte each.

A rule of up to 14 strokes holds them as well as its length, or of up to 7 if any bell is outside 1 to 16. A seek takes a step for each level of longer rules that it descends.

## What's proved
- No bytes can make `load` panic or loop forever, short of running out of memory.
- In the table of rules that's built or loaded, no rule is part of itself, and each rule's length is the sum of its halves' lengths. Copying that table into the form that's played is only tested.
- Every top-level symbol is a bell or one of the grammar's rules.
- `stroke_at` allocates nothing.

## What's only tested
- Reading from any position gives the original's strokes.
- The top level's lengths add up to `size`. That's also checked whenever a grammar is built or loaded.
- Each rule replaces a commonest pair, and no pair repeats at the end. This is compared with a plain version that recounts for every rule, and with the simpler builder in plain_pairing.tests, which fixes how ties are broken.
- A saved grammar loads as the same sequence. A file is refused if it's cut short, has a flipped bit, or states circular rules or wrong lengths. The quick loader takes no file that the plain one refuses.
- Generated ringing repeats no row, moves no bell more than one place at a time, and is the same as a plain version's.
- The times above.

Indexes and sums in building, playing and ringing are checked at run time where the compiler can't prove them safe.
