# peal
Stores a peal's bell strokes as a pair-replacement grammar, so that a simulator can start playing at any stroke without unpacking what comes before. It also invents simple methods, and rings them.

Add it to your project with `stet add DIR bells/peal`, where DIR is this folder. Then:

```stet
import bells/peal
import bells/peal/ringing

fn main() {
  strokes = ringing.Method.invent(bells: 8, seed: 1).ring(rows: 5040, seed: 1)
  saved = peal.build(strokes).save()

  grammar = peal.load(saved)
  row = grammar.strokes(3200 * 8, 8) else panic("the row is in the peal")
  Console.print("{row.map(bell => Int(bell))}")  // [1, 6, 4, 3, 7, 2, 5, 8]
}
```

A stroke is a bell's number, and can be any byte. Positions count from 0.

| Call | What it does |
|-|-|
| `peal.build(strokes)` | Replaces the commonest adjacent pair with a rule until no pair repeats. Over 2^30 strokes it fails with `TooLong`. |
| `grammar.stroke_at(position)` | Returns one stroke, or none if there's no such stroke. |
| `grammar.strokes(position, count)` | Returns a passage, or none if it isn't all there. |
| `grammar.play_from(position)` | Returns an iterator over the strokes from there to the end, or none outside `0..=size`. |
| `grammar.size`, `rule_count()`, `top_size()` | Count the strokes, the rules and the top-level symbols. |
| `grammar.save()`, `peal.load(bytes)` | Convert to bytes and back. `load` fails with a `Damaged` that says what's wrong. The format is in saving.stet. |
| `ringing.Method.invent(bells, seed)` | Invents a method on 4 to 16 bells. `notation()` gives its place notation. |
| `method.ring(rows, seed)` | Rings from rounds, with bobs and singles that keep any row from repeating. It fails with `TooManyRows` if it can't find that many. A million strokes need 9 bells or more. |

A small file can stand for a vast peal, so look at `size` before you ask for all of one that you didn't build.

demo/main.stet jumps to a passage and plays on from it. Build it with `stet build demo/main.stet -o tmp/demo`.

## Speed and size
These are from test/million.stet, which takes the number of strokes as its argument. Each seek also reads 24 strokes.

| Ringing on 12 bells | Build | 100,000 seeks | Play it all | Saved |
|-|-:|-:|-:|-:|
| 1 million strokes | 48 ms | 25 ms | 6 ms | 0.69 MB |
| 4 million | 221 ms | 45 ms | 23 ms | 2.6 MB |
| 16 million | 1,134 ms | 44 ms | 103 ms | 9.9 MB |

Building needs about 25 bytes for each stroke of ringing. A grammar then takes 16 bytes for each rule and 4.5 for each top-level symbol. Since rows never repeat, the rules are short: the million strokes above take 1.6 MB in memory, which is more than a byte each. A seek takes a step for each level of rules that it descends.

## What's proved
- No bytes can make `load` panic or loop forever, short of running out of memory.
- In every grammar, built or loaded, no rule is part of itself, each rule's length is the sum of its halves' lengths, and the top level's lengths add up to `size`.
- `stroke_at` allocates nothing.

## What's only tested
- Reading from any position gives the original's strokes.
- Each rule replaces a commonest pair, and no pair repeats at the end. This is compared with a plain version that recounts for every rule.
- A saved grammar loads as the same sequence. A file is refused if it's cut short, has a flipped bit, or states circular rules or wrong lengths.
- Generated ringing repeats no row, and moves no bell more than one place at a time.
- The times above.

Indexes and sums in building, playing and ringing are checked at run time where the compiler can't prove them safe.
