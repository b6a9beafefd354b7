// The scripts' limit on time: 100,000 jumps or lookups get a second.

pub const requests = 100_000

const limit = 1s
const tries = 5

// Times a job that makes the requests, and gives it a few tries in case the machine is busy. If
// none is in time, the script fails. A job that could take minutes may stop at the deadline that
// it's given, since that try has failed by then. Without a limit, the first try counts.
pub fn time_requests<E>(what: Str, has_limit: Bool, job: fn(MonotonicTime) fails E) -> Duration {
  for _ in 0..tries {
    start = Clock.monotonic()
    job(start + limit)
    time = Clock.monotonic() - start
    if time <= limit or not has_limit { return time }
  }

  panic("slow {what}")
}
