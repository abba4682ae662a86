// Runs each call at the largest sizes: on terms that are very deep, very wide or exponential once
// they're substituted, in long runs of calls, on matches that fail beside large terms, and with
// large tables in the Syntax. A recursion would overflow the stack here, and a quadratic step or a
// needless copy would miss the time limit. The checks are in large/, by topic.

part large/fixed_parts, large/generalising, large/matching, large/schemes, large/signatures
part large/tables, large/terms, large/unifying

import unify { Generalisation, Scheme, Syntax, Unifier }

const size = 200_000
const many = 100_000
const time_limit = 60s

fn main() {
  run_unifying()
  run_matching()
  run_generalising()
  run_schemes()
  run_fixed_parts()
  run_signatures()
  run_tables()
}

fn run<E>(name: Str, is_right: fn() -> Bool fails E, limit: Duration = time_limit) fails E {
  start = Clock.monotonic()
  if not is_right() { panic("a wrong answer") }
  elapsed = Clock.monotonic() - start
  Console.print("{name}: {elapsed.ms()} ms")
  if elapsed > limit { panic("too slow") }
}

// Stops as soon as the time is up, since a slow call would otherwise take many minutes.
fn is_always_quick<E>(count: Int, is_right: fn(Int) -> Bool fails E) -> Bool fails E {
  start = Clock.monotonic()
  for at in 0..count {
    if not is_right(at) { return false }
    if at % 100 == 0 and Clock.monotonic() - start > 10s { panic("too slow") }
  }

  true
}
