# Notes

## Open questions about the spec
- Should rule 5's second hold for a file that was crafted to be slow? In one with 15,384 shuffled chains of 64 rules and 16 million unused rules, 100,000 jumps take 0.9 to 1.2 s. Without the unused rules they have taken from 0.4 s to just over 1 s. The rule stands until the owner decides, so those files sometimes break it.

## Rules that must always hold
1. Wherever I start playing, I hear exactly the strokes that the original has there, up to its end. Jumping to a stroke, a row, a lead or a call never unpacks what comes before it.
2. A grammar that I saved loads as the same sequence, and a touch has the same rows, leads and calls. Every file that an older version saved from its own building or ringing still loads.
3. A file is refused if it's cut short, has circular rules or has lengths that don't add up, or if its rows, leads and calls don't fit its number of strokes. No file crashes or hangs the loader.
4. Each rule replaces a pair that was the commonest at the time, and building goes on until no pair repeats.
5. Building a million strokes, or making a touch of them, takes close to linear time. In any grammar of up to a million strokes, however it was made and however deep its rules, 100,000 jumps take a second at most. So do 100,000 lookups in a touch, each with a jump, whether they're by number or by bells, and whether or not the rows are there.
6. In invented ringing and in a composition, no bell moves more than one place from one row to the next, and no row repeats, except a composition's closing rounds. A composed touch is exactly what its notation and calling say, and a true one is never called false.
7. Jumping to a row, a lead or a call lands on its first stroke, and asking where I am there agrees.
8. A row that a touch has is always found by its bells, whether the touch was composed, invented or loaded. Only a whole row counts, and I get the first that matches. Playing from its position gives exactly those bells, and asking where I am there gives that row and place 0.
9. Every stroke of a touch, whether composed, invented or loaded, is one of its own bells.
10. One request never hands me more than 2^30 strokes at once. It's refused, and never cut short. Playing on from a position has no limit.

## Other rules
- "No full expansion in memory" means that nothing is unpacked. A grammar needn't be smaller than its strokes.
- Pairs are counted without overlap: `1 1 1` has one pair, and `1 1 1 1` has two.
- Ties go by a queue for each count, and the highest count's queue is served first. A pair joins the back of one when it first appears. If its count falls, it keeps its place until it reaches the front, and only then joins the back of the queue for the count that it has now. So a newer pair can be replaced before one that has had the same count for longer.
- Pairs that appear together are queued from left to right, except that a run of a new symbol queues its own pair before the one that leads into it. The same strokes always give the same grammar.
- A saved rule may only use earlier rules. One that uses a later rule is refused as circular, even if it closes no circle.
- A saved number that's padded with zero digits is accepted, up to ten bytes.
- Bytes after the end of a saved grammar are refused.
- A touch's file is refused for a bell that it doesn't have only if it has no other fault. A rule that's never played may have any bell.
- A player may start at the very end, where it has nothing to play.
- Invented ringing stops after the rows that were asked for, so it never comes round.
- The search for calls tries each lead once, so `ring` may fail before every possible row is used, even on seven bells. On 6 to 9 bells it typically reaches two thirds of them or more, and a million strokes need 9. It searches before it refuses, even if the count is impossible, but only as far as the first row that passes 2^30 strokes.
- An invented touch has each lead that it has a row of, so its final row may start a lead. A calling's final row never does.
- A composition's inputs are checked in this order: bells, lead, bob, single and calling.
- A bob or a single may be written with a comma, as a lead may. Its length is counted once that's written out.
- Case matters in notation, in a calling and in a row, and a tab or a line break isn't a space.
- A change in which every place stays is good notation. It repeats a row, so it's false unless that row is closing rounds.
- A call counts just when its first change is rung, even if its changes are the same as those that it replaces.
- A touch or bare ringing that's too long and has another fault gets the refusal that ringing meets first. Ringing stops at the first row that passes the limit, and `TooLong` counts the strokes to there.
