#!/bin/sh
# Adds the package to a new program that uses each of its public names, in code or in a claim. Some
# only forward to a private module, so nothing else would notice if they were lost.
set -eu

package=$PWD
program=$(mktemp -d)
trap 'rm -rf "$program"' EXIT
cd "$program"
stet new . tool empty > /dev/null
stet add "$package" bells/peal > /dev/null

cat > src/main.stet <<'END'
import bells/peal {
  BadInput, BadRow, Call, CallKind, Damaged, FalseTouch, FoundRow, Grammar, Location, Player,
  TooLong, build, load, max_strokes, ring_composition, ring_invented,
}
import bells/peal/ringing {
  BellCount, Method, TooManyRows, can_follow, max_bells, min_bells, row_in,
}

data Values {
  call: Call = Call { kind: CallKind.bob, lead: 0, position: 0 },
  found: FoundRow = FoundRow { row: 0, position: 0 },
  here: Location = Location { lead: 0, row: 0, place: 0, next_call: none },
}

fn main() {
  Console.print("{min_bells} to {max_bells} bells, {max_strokes} strokes, {Values {}.call.kind}")
  Console.print("{TooLong { strokes: 5 }}")
  _ = first_rows(max_bells) catch e {
    match e {
      TooManyRows(_) => panic("two rows can be found")
      TooLong(_) => panic("two rows aren't too long")
    }
  }
}

// The proof needs what `ring` claims, and what `row_in` and `can_follow` mean.
fn first_rows(bells: BellCount) -> List<u8> {
  claim if succeeds { row_in(result, bells, 1) == result[bells..] }
  claim if succeeds { can_follow(row_in(result, bells, 0), row_in(result, bells, 1)) }
  claim if succeeds { result[..bells] != result[bells..] and result[bells] <= 2 }

  Method.invent(bells, seed: 1).ring(rows: 2, seed: 1)
}

pub fn failures(_: BadInput, _: BadRow, _: Damaged, _: FalseTouch) {}

pub fn grammars(method: Method) -> List<Grammar> {
  [ring_composition(4, "x", "x", "x", "p"), ring_invented(method, 1, 1), load(build([]).save())]
}

pub spec fn terms(grammar: Grammar, player: Player) -> Int {
  grammar.sequence().size + grammar.numbers().size + player.remaining().size
}

pub proof fn laws(touch: Grammar, method: Method, text: Str) {
  peal.saved_grammar_loads(touch)
  peal.original_is_heard([], 0)
  peal.cut_file_is_refused([0], 0)
  peal.ringing_is_refused_alike(method, 0, 0)
  peal.row_is_found(touch, 0)
  peal.lead_is_found(touch, 0, 0)
  peal.call_is_found(touch, 0)
  peal.no_call_is_missed(touch, 0, 0)
  peal.found_row_is_heard(touch, text)
  if touch.bell_count() is not none and touch.find_row(text) succeeds {
    peal.heard_row_is_found(touch, 0, text)
  }
}
END

stet prove first_rows
stet build
test "$(tmp/main)" = "4 to 16 bells, 1073741824 strokes, bob
5 strokes is over the limit of 1073741824"
