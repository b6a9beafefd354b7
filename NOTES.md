# Notes

## Open questions about the spec
None.

## Rules that must always hold
1. Wherever I start playing, I hear exactly the strokes that the original has there, up to its end.
2. A grammar that I saved loads as the same sequence.
3. A file that's cut short, has circular rules or has lengths that don't add up is refused, and no file crashes or hangs the loader.
4. Each rule replaces a pair that was the commonest at the time, and building goes on until no pair repeats.
5. Jumping to a stroke never unpacks what comes before it, and a million strokes build in close to linear time. In any grammar of up to a million strokes, built or loaded, and however deep its rules, 100,000 jumps take a second at most.
6. Invented ringing never repeats a row, and no bell moves more than one place from one row to the next.
7. A touch is exactly what its notation and calling say. No bell moves more than one place, and no row repeats, except closing rounds. A true one is never called false.
8. Jumping to a row, lead or call lands on its first stroke without unpacking what comes before, and asking where I am there agrees. On a million strokes, making a touch takes close to linear time, and 100,000 lookups, each with a jump, take a second at most.
9. A saved touch loads with the same strokes, rows, leads and calls. Its file is refused if those don't fit its number of strokes. Every file that the package saved from its own building or ringing still loads, and bare grammars save the same bytes.
10. If a row is found by its bells, playing from its position gives exactly those bells, and asking where I am there gives that row and place 0.
11. A row that a touch has is always found by its bells, whether the touch was composed, invented or loaded, even from an older file. Only a whole row counts, and I get the first that matches.
12. Every stroke of a touch, whether composed, invented or loaded, is one of its own bells.
13. In any touch of up to a million strokes, however it was made, 100,000 lookups of rows by their bells take a second at most, whether or not the rows are there.
14. One request never hands me more than 2^30 strokes at once, and within that limit I get exactly the strokes that I would without it. Playing on from a position has no limit.

## Other rules
- "No full expansion in memory" means that nothing is unpacked. A grammar needn't be smaller than its strokes.
- Pairs are counted without overlap: `1 1 1` has one pair, and `1 1 1 1` has two.
- Ties go by a queue for each count, and the highest count's queue is served first. A pair joins the back of one when it first appears. If its count falls, it keeps its place until it reaches the front, and only then joins the back of the queue for the count that it has now. So a newer pair can be replaced before one that has had the same count for longer.
- Pairs that appear together are queued from left to right, except that a run of a new symbol queues its own pair before the one that leads into it. The same strokes always give the same grammar.
- A saved rule may only use earlier rules. One that uses a later rule is refused as circular, even if it closes no circle.
- A saved number that's padded with zero digits is accepted, up to ten bytes.
- Bytes after the end of a saved grammar are refused.
- Invented ringing starts in rounds and stops after the rows that were asked for, so it never comes round.
- The search for calls tries each lead once, so `ring` may fail before every possible row is used, even on seven bells. On 6 to 9 bells it typically reaches two thirds of them or more. It searches before it refuses, even if the count is impossible, but only as far as the first row that passes 2^30 strokes.
- An invented touch has each lead that it has a row of, so its final row may start a lead. A calling's final row never does.
- A bob or a single may be written with a comma, as a lead may. Its length is counted once that's written out.
- Case matters in notation and in a calling, and a tab or a line break isn't a space.
- A change in which every place stays is good notation. It repeats a row, so it's false unless that row is closing rounds.
- A call counts even if its changes are the same as those that it replaces.
- A touch or bare ringing that's too long and has another fault gets the refusal that ringing meets first. Ringing stops at the first row that passes the limit, and `TooLong` counts the strokes to there.
- Loading doesn't check that a touch is true. A file that was made by hand loads if its checksum is right, its rows, leads and calls fit its number of strokes, and it only plays its own bells.
- If a hand-made touch has a row with a bell twice, asking for that is still a bad row.
