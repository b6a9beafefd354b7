#!/bin/sh
# Adds the package to a new program, and calls each reader with constant positions. Inline code is
# checked again in its caller, so an importer's build can fail where this package's passes.
set -eu

package=$PWD
program=$(mktemp -d)
trap 'rm -rf "$program"' EXIT
cd "$program"
stet new . tool empty > /dev/null
stet add "$package" bells/peal > /dev/null

cat > src/main.stet <<'END'
import bells/peal
import bells/peal/ringing

fn main() {
  strokes = ringing.Method.invent(bells: 8, seed: 1).ring(rows: 5040, seed: 1)
  grammar = peal.load(peal.build(strokes).save())
  row = grammar.strokes(3200 * 8, 8) else panic("the row is in the peal")
  Console.print("{row.map(bell => Int(bell))}")
  read_outside(grammar)

  touch = peal.load(peal.ring_composition(5, "3,1.5.1.5.1", "3.1", "3.123", "pbpbps pbpbps").save())
  call = touch.call(2) else panic("the touch has three calls")
  Console.print("{call.kind} in lead {call.lead} at {call.position}")
  found = touch.find_row("13524") else panic("the touch has every row")
  Console.print("row {found.row} at {found.position}")
  _ = touch.find_row("1352") catch peal.BadRow(_) { Console.print("bad row") }
  read_outside(touch)
  read_outside(peal.ring_invented(ringing.Method.invent(bells: 8, seed: 1), rows: 17, seed: 1))
  for (bells, calling) in [(3, "q"), (6, "q"), (6, "pppppp")] {
    _ = peal.ring_composition(bells, "x16x16x16,12", "14", "1234", calling) catch e {
      match e {
        peal.BadInput(input) => Console.print("bad {input.name}")
        peal.FalseTouch(fault) => Console.print("{fault.row} repeats {fault.repeats}")
        peal.TooLong(_) => Console.print("too long")
      }
    }
  }
}
END

# Each call has its own function, since the compiler checks less closely after the first.
count=0
calls=
for at in 'Int.min_value()' -1 '1 << 32' '1 << 62' 'Int.max_value() - 3' 'Int.max_value()'; do
  for call in "stroke_at($at)" "strokes($at, 1)" "strokes(0, $at)" "play_from($at)" \
    "row_start($at)" "lead_start($at)" "call($at)" "locate($at)"; do
    count=$((count + 1))
    echo "fn finds_$count(grammar: peal.Grammar) -> Bool { grammar.$call is not none }"
    calls="$calls  if finds_$count(grammar) { Console.print(\"$call\") }\n"
  done
done >> src/main.stet

printf "fn read_outside(grammar: peal.Grammar) {\n$calls}\n" >> src/main.stet
stet build
heard=$(tmp/main)
test "$heard" = "[1, 6, 4, 3, 7, 2, 5, 8]
single in lead 5 at 290
row 70 at 350
bad row
bad bells
bad calling
60 repeats 0"
