# Reviews

## 2027-01-06, of fbfbeb8
I found no wrong answer, lost data or panic. There's one bug, in speed, and it takes a file that was crafted for it.

### Bug: `find_row` can take minutes on a loaded touch of a million strokes
- **Input.** A hand-made touch on 16 bells: the row `365B7AE802TD94C1` 62,499 times, and then `TB857CADE3241960` once. Its file has 1,000,025 bytes: `PEALT`; the numbers 1000000, 0 and 1000000; each stroke; the numbers 4, 16, 62500, 62500 and 1; and the checksum. Load it, and call `find_row("TB857CADE3241960")` 100,000 times.
- **Right answer.** Row 62,499 at 999,984, in a second at most for them all. That's rule 8 of NOTES.md, which holds `find_row` to it. README.md only warns of slow lookups near 2^63 strokes.
- **What it did.** It found the right row, but took 438 s, which is over 4 ms a lookup. With rounds as the repeated row, the same lookups took 24 ms.
- **How likely.** It won't happen by chance. I searched 30 million rows for such a pair, and a touch that the package rings can't repeat a row like this.

### Gaps for the owner to decide
Both are documented, and only matter if a simulator opens files from strangers.
- **A small file can end the program.** 582 bytes of doubling rules load as 2^62 strokes, and `strokes(0, size)` then stops the program, out of memory. Should `load` or `strokes` take a limit?
- **A loaded touch can ring bells that it doesn't have.** One on 4 bells with the strokes `1 2 3 4 0 200 9 9 1 2 3 4` loads, plays bells 0 and 200, and says that it came round. A simulator with one sound for each of `bell_count()` bells could crash. It's settled that loading doesn't check truth. Does that go for the bells' numbers too?

### What I tried
All of it ran through a program that imports the package, and was compared with models written in Python.
- **Compositions:** 15,000 random ones on 4 to 16 bells, true, false and mistyped. I compared each refusal, and for the 4,255 true ones the strokes and all the kinds of lookup, at their edges, before and after saving.
- **Invented methods:** 2,000 touches, with extreme seeds, 0 or 1 rows, and just as many rows as can be found or one more. Their calls were worked out again from the strokes. 3,000 peals on 8 bells and 200 long lengths on 9 all found enough rows.
- **Finding rows:** those that are there, missing, across two rows, or written with control characters or non-ASCII text. Also in 2,000 hand-made touches with repeated rows and deep rules.
- **Building:** 122,000 inputs with runs, ties, repeated passages and up to 256 different bells. For 20,000 I recounted the pairs at every rule.
- **Files:** the Grandsire's, cut at each byte, with each byte changed to every other value, doubled, and with a byte added. All were refused.
- **Times:** ten awkward sequences of a million strokes built in 0.21 s or less, and four million took about four times as long. On a million strokes, 100,000 jumps took 0.35 s at most, even in loaded chains of a million rules.
- **The largest input:** an invented touch of exactly 2^30 strokes took 139 s and 13 GB to make. It reloaded, and 100,000 lookups by bells took 0.4 s. One more row gave `TooLong`, as did one more bare stroke. A single bell repeated takes twice the memory, so I only built that to 2^26 strokes.
- README.md's two examples and the demo print what it says they do.
