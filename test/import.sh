#!/bin/sh
# Adds the package to a new program, and calls each reader with constant positions. Inline code is
# checked again in its caller, so an importer's build can fail where this package's passes.
set -eu

package=$PWD
program=$(mktemp -d)
trap 'rm -rf "$program"' EXIT
cd "$program"
stet new . tool empty > /dev/null
stet add "$package" bells/peal > /dev/null

cat > src/main.stet <<'END'
import bells/peal
import bells/peal/ringing

fn main() {
  strokes = ringing.Method.invent(bells: 8, seed: 1).ring(rows: 5040, seed: 1)
  grammar = peal.load(peal.build(strokes).save())
  row = grammar.strokes(3200 * 8, 8) else panic("the row is in the peal")
  Console.print("{row.map(bell => Int(bell))}")
  read_outside(grammar)
}
END

# Each call has its own function, since the compiler checks less closely after the first.
count=0
calls=
for at in 'Int.min_value()' -1 '1 << 32' '1 << 62' 'Int.max_value() - 3' 'Int.max_value()'; do
  for call in "stroke_at($at)" "strokes($at, 1)" "strokes(0, $at)" "play_from($at)"; do
    count=$((count + 1))
    echo "fn finds_$count(grammar: peal.Grammar) -> Bool { grammar.$call is not none }"
    calls="$calls  if finds_$count(grammar) { Console.print(\"$call\") }\n"
  done
done >> src/main.stet

printf "fn read_outside(grammar: peal.Grammar) {\n$calls}\n" >> src/main.stet
stet build
heard=$(tmp/main)
test "$heard" = "[1, 6, 4, 3, 7, 2, 5, 8]"
