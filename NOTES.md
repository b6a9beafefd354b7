# Notes

## Open questions about the spec
- **Must generated ringing come back to rounds?** The spec only says that no row repeats. It starts in rounds and stops after the rows that were asked for.
- **What's "commonest" in a run?** Pairs are counted without overlap, since that's how many can be replaced: `1 1 1` has one pair, and `1 1 1 1` has two.
- **Should seven bells be able to ring a peal?** That takes all 5,040 of their rows. The search for calls tries each lead once and finds about 4,000, so `ring` fails with `TooManyRows`. Reaching them all would take another way of composing.
- **Does "no full expansion in memory" mean less memory than the strokes?** I took it to mean that nothing is unpacked. Ringing has few long repeats, so its grammar takes about a byte a stroke, as the strokes themselves would.
- **Should `ring` refuse an impossible number of rows at once?** It searches first, so that it can say how many can be had. That takes 14 s and 1.4 GB on 12 bells, and grows with the number of possible rows.

## Rules that must always hold
1. Wherever I start playing, I hear exactly the strokes that the original has there, up to its end.
2. A grammar that I saved loads as the same sequence.
3. A file that's cut short, has circular rules or has lengths that don't add up is refused, and no file crashes or hangs the loader.
4. Each rule replaces a pair that was the commonest at the time, and building goes on until no pair repeats.
5. Jumping to a stroke never unpacks what comes before it, and a million strokes build in close to linear time. In any grammar of up to a million strokes, built or loaded, and however deep its rules, 100,000 jumps take a second at most.
6. Generated ringing never repeats a row, and no bell moves more than one place from one row to the next.

## Other rules
- Ties go by a queue for each count, and the highest count's queue is served first. A pair joins the back of one when it first appears. If its count falls, it keeps its place until it reaches the front, and only then joins the back of the queue for the count that it has now. So a newer pair can be replaced before one that has had the same count for longer.
- Pairs that appear together are queued from left to right, except that a run of a new symbol queues its own pair before the one that leads into it. The same strokes always give the same grammar.
- A saved rule may only use earlier rules. One that uses a later rule is refused as circular, even if it closes no circle.
- A saved number that's padded with zero digits is accepted, up to ten bytes.
- Bytes after the end of a saved grammar are refused.
- The search for calls tries each lead once, so `ring` may fail before every possible row is used. On 6 to 9 bells it typically reaches two thirds of them or more.
