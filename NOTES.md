# Notes

## Open questions about the spec
- **Must generated ringing come back to rounds?** The spec only says that no row repeats. It starts in rounds and stops after the rows that were asked for.
- **What's "commonest" in a run?** Pairs are counted without overlap, since that's how many can be replaced: `1 1 1` has one pair, and `1 1 1 1` has two.
- **Which grammars get 100,000 jumps in a second?** I took the spec to mean those that `build` makes of up to a million strokes. A jump takes a step for each level of rules, and the deepest of those that I could find has 1,984. A file from another writer can have a level for every rule, and `load` neither refuses it nor reshapes it: at 200,000 levels, 100,000 jumps take about half a minute.

## Rules that must always hold
1. Wherever I start playing, I hear exactly the strokes that the original has there, up to its end.
2. A grammar that I saved loads as the same sequence.
3. A file that's cut short, has circular rules or has lengths that don't add up is refused, and no file crashes or hangs the loader.
4. Each rule replaces a pair that was the commonest at the time, and building goes on until no pair repeats.
5. Jumping to a stroke never unpacks what comes before it, and a million strokes build in close to linear time. In a grammar that `build` made of up to a million strokes, whether or not it's been saved and loaded since, 100,000 jumps take a second at most.
6. Generated ringing never repeats a row, and no bell moves more than one place from one row to the next.

## Other rules
- Ties go by a queue for each count, and the highest count's queue is served first. A pair joins the back of one when it first appears. If its count falls, it keeps its place until it reaches the front, and only then joins the back of the queue for the count that it has now. So a newer pair can be replaced before one that has had the same count for longer.
- Pairs that appear together are queued from left to right, except that a run of a new symbol queues its own pair before the one that leads into it. The same strokes always give the same grammar.
- A saved rule may only use earlier rules. One that uses a later rule is refused as circular, even if it closes no circle.
- A saved number that's padded with zero digits is accepted, up to ten bytes.
- Bytes after the end of a saved grammar are refused.
- The search for calls tries each lead once, so `ring` may fail before every possible row is used. On 6 to 9 bells it typically reaches two thirds of them or more.
