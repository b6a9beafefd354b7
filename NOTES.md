# Notes

## Open questions about the spec
- **Must generated ringing come back to rounds?** The spec only says that no row repeats. It starts in rounds and stops after the rows that were asked for.
- **What's "commonest" in a run?** Pairs are counted without overlap, since that's how many can be replaced: `1 1 1` has one pair, and `1 1 1 1` has two.

## Rules that must always hold
1. Wherever I start playing, I hear exactly the strokes that the original has there, up to its end.
2. A grammar that I saved loads as the same sequence.
3. A file that's cut short, has circular rules or has lengths that don't add up is refused, and no file crashes or hangs the loader.
4. Each rule replaces a pair that was the commonest at the time, and building goes on until no pair repeats.
5. Jumping to a stroke never unpacks what comes before it: 100,000 jumps take a second at most, and a million strokes build in close to linear time.
6. Generated ringing never repeats a row, and no bell moves more than one place from one row to the next.

## Other rules
- Of pairs that are equally common, the one that has waited longest at that count is replaced first. The same strokes always give the same grammar.
- A saved rule may only use earlier rules. One that uses a later rule is refused as circular, even if it closes no circle.
- Bytes after the end of a saved grammar are refused.
- The search for calls tries each lead once, so `ring` may fail before every possible row is used. On 6 to 9 bells it typically reaches two thirds of them or more.
