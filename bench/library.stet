// Times a simulator's library of generated ringing, with a different invented method for each
// piece. Every piece is built, saved, loaded and kept. Then each is played through, and then each
// is given jumps to random strokes. The digests on standard output should never change.

import crc
import peal
import random
import ../ringing

data Plan { bells: ringing.BellCount, strokes: Size, jumps: Size }
type Piece { plan: Plan, grammar: peal.Grammar }

fn plans() -> List<Plan> {
  long_lengths =
    List.filled_by(30, i => Plan { bells: 9 + i % 8, strokes: 1_000_000, jumps: 100_000 })
  peals =
    List.filled_by(300, i => Plan { bells: 8 + i % 5, strokes: 5040 * (8 + i % 5), jumps: 2000 })
  long_lengths + peals
}

type Stopwatch { lap_start: MonotonicTime, totals: Map<Text, Duration> = Map() }

// Charges the time since the last lap to a job.
fn Stopwatch.lap(edit self, job: Str) {
  start = replace(edit @lap_start, Clock.monotonic())
  @totals.get_or_insert(job, 0s) += @lap_start - start
}

fn main() {
  var watch = Stopwatch { lap_start: Clock.monotonic() }
  var library = List<Piece>(), saved_digest: u32 = 0, saved_size = 0
  for seed, plan in plans() {
    strokes = ringing.Method.invent(plan.bells, seed).ring(plan.strokes.ceil_div(plan.bells), seed)
    watch.lap("ring")
    built = peal.build(strokes[..plan.strokes])
    watch.lap("build")
    saved = built.save()
    watch.lap("save")
    library.push(Piece { plan, grammar: peal.load(saved) })
    saved_digest = crc.crc32c(saved_digest, saved)
    saved_size += saved.size
    watch.lap("load")
  }

  var heard: u64 = 0
  for piece in library { heard +%= play_through(piece) }
  watch.lap("play")
  var rng = random.new(1)
  for piece in library { heard +%= jump_about(piece, edit rng) }
  watch.lap("jump")

  Console.print("saved {saved_size} bytes, digest {saved_digest}; heard {heard}")
  for job, time in watch.totals { Log.line("{job} {time.ms()} ms") }
}

// Returns a digest that depends on the order of the strokes.
fn hear(digest: u64, bell: u8) -> u64 { digest.rotate_left(5) +% bell }

fn play_through(piece: Piece) -> u64 {
  var digest: u64 = 0
  for bell in piece.grammar.play_from(0) else panic("a piece has a start") {
    digest = hear(digest, bell)
  }

  digest
}

// In turn, a jump reads one stroke, fetches two rows or plays on for ten rows.
fn jump_about(piece: Piece, edit rng: random.Rng) -> u64 {
  Plan { bells, strokes, jumps } = piece.plan
  var digest: u64 = 0
  for jump in 0..jumps {
    at = rng.below(strokes - 10 * bells)
    match jump % 3 {
      0 => digest = hear(digest, piece.grammar.stroke_at(at) else panic("no such stroke"))
      1 => {
        passage = piece.grammar.strokes(at, 2 * bells) else panic("no such passage")
        for bell in passage { digest = hear(digest, bell) }
      }
      else => {
        var player = piece.grammar.play_from(at) else panic("no such stroke")
        for _ in 0..10 * bells {
          digest = hear(digest, player.next() else panic("it ended early"))
        }
      }
    }
  }

  digest
}
