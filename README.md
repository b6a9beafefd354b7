# peal
This is a package for bell-ringing simulators. It lets a ringer jump straight to a difficult passage of a peal, without unpacking what comes before.

A *stroke* is one bell striking once, and a *row* has a stroke of each bell. The package stores strokes as a *grammar*, which it builds by replacing the commonest pair of neighbors with a rule until no pair repeats. Each rule knows how many strokes it stands for, and that's how any stroke is found quickly. A *touch* is a grammar that also knows its rows, leads and calls. Positions, rows, leads and calls all count from 0.

## Ring, save, load and jump
Add the package to your project with `stet add DIR bells/peal`, where DIR is this folder. This program rings a peal of Cambridge, saves it, loads it, and plays three rows from its third bob.

```stet
import bells/peal

fn main() {
  composed = peal.ring_composition(
    bells: 8,
    lead: "x38x14x1258x36x14x58x16x78,12",
    bob: "14",
    single: "1234",
    calling: "ppbpppp ppbbppp pppbppb ppppppb ppppppb".repeat(5),
  )

  saved = composed.save()  // These bytes can go in a file.
  touch = peal.load(saved)

  call = touch.call(2) else panic("the peal has three bobs")
  Console.print("The third bob is in lead {call.lead}, at stroke {call.position}.")

  // A simulator would call `next` each time that a bell is due.
  var player = touch.play_from(call.position) else panic("a call is in its touch")
  for _ in 0..3 {
    var row = ""
    for _ in 0..8 { row.add("{player.next() else panic("the peal goes on")}") }
    Console.print(row)
  }
}
```

It prints:

```text
The third bob is in lead 10, at stroke 2808.
13652748
16357284
61532748
```

If `load` is given a damaged file, it fails with a `Damaged` that says what's wrong. It doesn't check the ringing, so a file that was made by hand may repeat rows, have a row with a bell twice, or list calls that aren't rung.

## Writing a composition
A composition has 4 to 16 bells. Its lead, bob and single are in place notation.
- A change is `x` or `-` if all the bells swap. Otherwise it lists every place that stays, in rising order, from `1234567890ETABCD`. The other places have to pair up as neighbors.
- One dot separates changes, and is optional beside `x` or `-`. With one comma, each side is rung forward and then backward, without repeating its last change.
- A bob or a single replaces as many of the lead's last changes as it has, so it can't be longer than the lead.
- The calling has `p`, `b` or `s` for each lead, and needs at least one. Spaces in it are ignored.

The touch starts in rounds. It ends after its last lead, or as soon as rounds comes up in that lead, and it needn't come round. That closing rounds is stored, and is the only repeat allowed.

`ring_composition` fails with a `BadInput` that names the first bad input, or with a `FalseTouch` that gives the first repeating `row` and the one that it `repeats`.

## Playing, and finding your place
Each of these returns none if it's asked for something out of range.

| Call | What it returns |
|-|-|
| `play_from(position)` | An iterator over the strokes from there to the end |
| `stroke_at(position)`, `strokes(position, count)` | One stroke, or a passage |
| `row_start(n)`, `lead_start(n)` | The position where a row or a lead starts |
| `call(n)` | A bob's or a single's `kind` and `lead`, and the `position` of the row just before its first change |
| `locate(position)` | A stroke's `lead`, `row` and `place`, and the number of the `next_call` at or after it |
| `find_row("15623478")` | The number and position of the first row with those bells, or none if it's never rung |
| `size`, `bell_count()`, `row_count()`, `lead_count()`, `call_count()` | How many strokes, bells, rows, leads and calls there are |
| `came_round()` | Whether the touch ends in rounds, after one change or more |

`find_row` takes the same letters as place notation. It fails with `BadRow` unless the text has each of the touch's bells just once, and nothing else. `stet doc peal.stet` and `stet doc ringing.stet` list every call.

## Invented methods and bare strokes
The package can also invent a method, and ring it with bobs and singles that keep any row from repeating. It fails with `TooManyRows` if it can't find enough rows. A peal of 5,040 rows needs 8 bells or more. Asking for under 4 bells, over 16 or a negative number of rows ends the program, so check the numbers first if a ringer typed them.

```stet
import bells/peal
import bells/peal/ringing

// Returns none if the ringer should be asked again.
fn invented(typed_bells: Int, typed_rows: Int) -> peal.Grammar? {
  bells = ringing.BellCount.of(typed_bells) else return none
  rows = Size.of(typed_rows) else return none
  method = ringing.Method.invent(bells, seed: 1)
  peal.ring_invented(method, rows, seed: 1) catch _ { return none }  // There are too many rows.
}

fn main() {
  for (bells, rows) in [(8, 10), (3, 10), (17, 10), (8, -1), (4, 100), (16, 100_000_000)] {
    answer = invented(bells, rows).map(touch => "{touch.size} strokes") else "ask again"
    Console.print("{bells} bells, {rows} rows: {answer}")
  }
}
```

```text
8 bells, 10 rows: 80 strokes
3 bells, 10 rows: ask again
17 bells, 10 rows: ask again
8 bells, -1 rows: ask again
4 bells, 100 rows: ask again
16 bells, 100000000 rows: ask again
```

`peal.build(strokes)` stores any list of bytes, such as the strokes from `method.ring(rows, seed)`. These *bare strokes* play, save and load as a touch does, but every question about bells, rows, leads or calls gives none.

## Limits and speed
Building or ringing more than 2^30 strokes, which is `peal.max_strokes`, fails with `TooLong`. A small file can stand for a far longer peal. It loads and plays, but `strokes` returns none for a passage that's over the limit.

These times are for a million strokes, and vary with the machine.

| Job | Time |
|-|-:|
| Making a touch | 0.07 s |
| Saving it and loading it | 0.01 s |
| 100,000 jumps in ringing | 0.02 s |
| 100,000 lookups of rows by their bells, each with a jump | 0.06 s |
| 100,000 jumps in a file with one long chain of rules | 0.17 s |
| 100,000 jumps in a crafted file of 15,384 shuffled chains of 64 rules | 0.4 to 0.6 s |
| The same, with 16 million unused rules added | 0.9 to 1.2 s |

The crafted files are the slowest that are known, and ringing never makes anything like them. The first of them has also been measured at about a second.

A grammar of ringing takes about a byte for each stroke, and 13 while it's being built. A touch takes 16 more bytes for each row and each call. Loading takes time and memory in proportion to the file.

## What's proved
Stet's prover has shown that these hold for every input. The proofs assume that the standard library is right and that memory doesn't run out, and they say nothing about time.

- **Playing.** From any position, you get exactly the strokes that the grammar stands for. You get none only if you ask for something out of range or over the limit. Playing can't panic or loop forever.
- **Saving.** A saved grammar always loads, with the same strokes, bells, rows, leads and calls.
- **Loading.** A file loads just when it's in the format, its counts and checksum are right, each rule uses only bells and earlier rules, and its lengths add up. A touch's rows, leads and calls also have to fit its number of strokes, and it has to play only its own bells. A loaded grammar has just what its file states, and a good file that's cut short is refused. Neither saving nor loading can panic or loop forever.
- **Compositions.** Once its text has been read, a touch has exactly the rows, leads and calls that its changes and calling say. No bell moves more than one place at a time, and no row repeats except closing rounds. A true touch is never called false, and a `FalseTouch` names the first repeat. Reading the text can't panic.
- **Invented ringing.** If it succeeds, it starts in rounds and has as many rows as you asked for. No row repeats, and no bell moves more than one place at a time. `ring` and `ring_invented` refuse the same requests in the same way.
- **Finding your place.** Every row, lead and call that a touch lists has a position, and `locate` there agrees. `came_round` is true just when there's more than one row and the last is rounds.
- **Finding a row.** `find_row` gives the first whole row with those bells, and gives none only if the touch has no such row. It can't panic or loop forever.
- **Bells and limits.** Every stroke of a touch is one of its own bells. `build` refuses just the lists that are over 2^30 strokes, and `ring` and `strokes` never return more than that.

The search for rules isn't proved. Instead, it's **checked on every call** that a new grammar plays the strokes that it was built from, and the program panics if it doesn't. Some indexes and sums in building and ringing are checked at run time too.

## What's only tested
- Notation and callings are read as this page describes, and a `BadInput` names the right text.
- Building and ringing finish without a panic. Each rule replaces a commonest pair, no pair repeats at the end, and the counts of rules and top-level symbols are right.
- Invented ringing follows its method and finds enough rows. Its touch has the same strokes as `ring` gives, and lists the leads and calls that were rung.
- A refused file gets the right `Damaged`, and a flipped bit is noticed.
- Files from older versions load, and save as the same bytes.
- A jump or a lookup unpacks nothing before it.
- On a million strokes, 100,000 jumps or lookups take a second at most, and building takes a few seconds at most. The crafted files above aren't among those tests.

## Where things are
The code is in this folder, and each file's heading says what it does. Start with peal.stet, which has the grammar, and making.stet, which makes touches. The saved format is at the top of saving.stet. NOTES.md has the rules that must always hold, and the finer ones that this page leaves out.

A function's claims are at the top of its body. Those that take several calls are in laws.stet, and the lemmas are in proofs/. Run `stet prove` to prove them all.

There are three kinds of tests, and `stet test --scripts` runs them all.
- The .tests files beside the code test each module from inside, mostly against a plain, slow version.
- The files in tests/ use the package as a caller would.
- The scripts in test/ time large inputs, try the limits, and build programs that add the package, including the two on this page. Helpers for all three kinds are in test/support/.

demo/main.stet is a longer example, and bench/library.stet is a benchmark. Build either with `stet build FILE -o tmp/program`.
