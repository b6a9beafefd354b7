# Reviews

## 2027-01-06, of fbfbeb8
I found no wrong answer, lost data or panic. There's one bug, in speed, and it takes a file that was crafted for it.

### Bug: `find_row` can take minutes on a loaded touch of a million strokes
- **Input.** A hand-made touch on 16 bells: the row `365B7AE802TD94C1` 62,499 times, and then `TB857CADE3241960` once. Its file has 1,000,025 bytes: `PEALT`; the numbers 1000000, 0 and 1000000; each stroke; the numbers 4, 16, 62500, 62500 and 1; and the checksum. Load it, and call `find_row("TB857CADE3241960")` 100,000 times.
- **Right answer.** Row 62,499 at 999,984, in a second at most for them all. That's rule 8 of NOTES.md, which holds `find_row` to it. README.md only warns of slow lookups near 2^63 strokes.
- **What it did.** It found the right row, but took 438 s, which is over 4 ms a lookup. With rounds as the repeated row, the same lookups took 24 ms.
- **How likely.** It won't happen by chance. I searched 30 million rows for such a pair, and a touch that the package rings can't repeat a row like this.

### Gaps for the owner to decide
Both are documented, and only matter if a simulator opens files from strangers.
- **A small file can end the program.** 582 bytes of doubling rules load as 2^62 strokes, and `strokes(0, size)` then stops the program, out of memory. Should `load` or `strokes` take a limit?
- **A loaded touch can ring bells that it doesn't have.** One on 4 bells with the strokes `1 2 3 4 0 200 9 9 1 2 3 4` loads, plays bells 0 and 200, and says that it came round. A simulator with one sound for each of `bell_count()` bells could crash. It's settled that loading doesn't check truth. Does that go for the bells' numbers too?

### What I tried
All of it ran through a program that imports the package, and was compared with models written in Python.
- **Compositions:** 15,000 random ones on 4 to 16 bells, true, false and mistyped. I compared each refusal, and for the 4,255 true ones the strokes and all the kinds of lookup, at their edges, before and after saving.
- **Invented methods:** 2,000 touches, with extreme seeds, 0 or 1 rows, and just as many rows as can be found or one more. Their calls were worked out again from the strokes. 3,000 peals on 8 bells and 200 long lengths on 9 all found enough rows.
- **Finding rows:** those that are there, missing, across two rows, or written with control characters or non-ASCII text. Also in 2,000 hand-made touches with repeated rows and deep rules.
- **Building:** 122,000 inputs with runs, ties, repeated passages and up to 256 different bells. For 20,000 I recounted the pairs at every rule.
- **Files:** the Grandsire's, cut at each byte, with each byte changed to every other value, doubled, and with a byte added. All were refused.
- **Times:** ten awkward sequences of a million strokes built in 0.21 s or less, and four million took about four times as long. On a million strokes, 100,000 jumps took 0.35 s at most, even in loaded chains of a million rules.
- **The largest input:** an invented touch of exactly 2^30 strokes took 139 s and 13 GB to make. It reloaded, and 100,000 lookups by bells took 0.4 s. One more row gave `TooLong`, as did one more bare stroke. A single bell repeated takes twice the memory, so I only built that to 2^26 strokes.
- README.md's two examples and the demo print what it says they do.

## 2027-01-07, of 48a5f9c
I found no new bug. The code hasn't changed since the review above, so its bug and its two gaps still stand, and I looked elsewhere.

### Gaps for the owner to decide
- **A number of bells outside 4 to 16 ends the program.** If a simulator passes on a 3 or a 17 that its user typed, `ring_composition` panics, and `catch` gets no `BadInput`. `ring` does the same with -1 rows. The parameters' types say so, and the ticket only lists refusals for the four texts. But README.md gives the range just before "a `BadInput` that names the first bad input". Should the bells be refused too, or should README.md tell callers to check first?
- **`ring` has no limit on its memory.** Asking for 30 million million rows on 16 bells, which is more than there are, had taken 5 GB and was still searching when I stopped it after 20 s. On 12 bells, one row more than there are was refused after 11 s. It's settled that `ring` may search before it refuses. Does that hold where the search can't fit in memory? `ring_invented` refuses a million million rows on 16 bells in under 2 s.
- **A crafted file takes jumps to rule 5's limit, and just past it.** It has 15,384 chains of 64 rules, for 999,960 strokes. Each rule adds a bell on a random side, and each level's rules are shuffled. 100,000 jumps to the deepest strokes of random chains took 0.7 to 0.9 s. With 4 million unused rules mixed in, they took 0.96 to 1.12 s, where the rule allows a second. That's too close to call a bug on one machine, but README.md's slowest is 0.17 s.

### What I tried
All of it ran through programs that add the package.
- **Longer inputs to `build`,** with runs, cycles and copied passages, with and without a bell next to itself, with highest bells around 16 and 255, and with sizes around the powers of two. For 20,000 of up to 32,000 strokes and 600 of up to 260,000, a checker in C recounted the pairs at each of 4 million rules. Another 600,000 short ones and 6,000 of up to 2 million strokes reloaded and played back truly, and none of those long ones took a second to build.
- **Other builds:** JavaScript, Wasm, `--dev`, `--min` and `--no-avx512` all played the right strokes, and their saved files had the same checksum as the plain build's, over 320 sequences and 300 touches. An ARM build compiles, but I didn't run it, and this machine can't build for a Mac or Windows.
- **Shipping:** a program with README.md's Cambridge passes `stet release` and `stet prove deps`.
- **Ways to hold a touch:** as a constant, in a map, read by 64 tasks, and saved inside another grammar's strokes. A player that's copied partway plays on just as the first does.
- **Known answers:** I found every row of 2,000 invented touches by its bells. Where one had two leads or more, its `notation()` and calls, given to `ring_composition`, rang the same strokes and calls.
- **Rare seeds:** over 10 million methods on 4 to 10 bells, each rung as far as it would go. All reached over half of the rows. The fewest were 24 of 24, 80 of 120, 396 of 720, 3,304 of 5,040, and 29,056 on 8 bells.
- **The largest composition:** 2,097,151 leads on 16 bells, just under 2^30 strokes, took 123 s and 13 GB to make. It reloaded with the right strokes, and its last row was found. One more lead gave `TooLong`.
- **Files:** four, cut at each byte, were always refused as `truncated`. A touch of over 2^61 strokes, in a file of 2.5 MB, loaded in 0.7 s and 95 MB. In loaded grammars with chains nested inside chains, 100,000 jumps took 0.2 s at most.
