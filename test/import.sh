#!/bin/sh
# Adds the package to a new program, and calls each reader with constant positions. Inline code is
# checked again in its caller, so an importer's build can fail where this package's passes.
set -eu

package=$PWD
program=$(mktemp -d)
trap 'rm -rf "$program"' EXIT
cd "$program"
stet new . tool empty > /dev/null
stet add "$package" bells/peal > /dev/null

cat > src/main.stet <<'END'
import bells/peal
import bells/peal/ringing

fn main() {
  strokes = ringing.Method.invent(bells: 8, seed: 1).ring(rows: 5040, seed: 1)
  grammar = peal.load(peal.build(strokes).save())
  row = grammar.strokes(3200 * 8, 8) else panic("the row is in the peal")
  Console.print("{row.map(bell => Int(bell))}")
  if grammar.play_from(Int.max_value() - 3) is not none { panic("that's outside the peal") }
}
END

stet build
test "$(tmp/main)" = "[1, 6, 4, 3, 7, 2, 5, 8]"
