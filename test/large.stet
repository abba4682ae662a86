// Runs each call at the largest sizes: on terms that are very deep, very wide or exponential once
// they're substituted, in long runs of calls, on matches that fail beside large terms, and with
// large tables in the Syntax. A recursion would overflow the stack here, and a quadratic step or a
// needless copy would miss the time limit. The checks are in large/, by topic.

part large/fixed_parts, large/generalising, large/matching, large/schemes, large/signatures
part large/tables, large/terms, large/unifying

import unify { Generalisation, Scheme, Syntax, Unifier }

const size = 200_000
const many = 100_000

fn main() {
  run_unifying()
  run_matching()
  run_generalising()
  run_schemes()
  run_fixed_parts()
  run_signatures()
  run_tables()
}

// A check that's under way. It stops the script, and gives its name, if anything is wrong or late.
type Check { name: Str, limit: Duration, start: MonotonicTime }

// The limit is on the whole check, including the time that it takes to build its terms.
fn run<E: Shown>(name: Str, body: fn(Check) fails E, limit: Duration = 60s) {
  check = Check { name, limit, start: Clock.monotonic() }
  body(check) catch e { check.stop("a call failed: {e}") }
  check.keep_time()
  Console.print("{name}: {check.elapsed().ms()} ms")
}

// This looks at the clock too, so a slow loop stops when its time is up, and not minutes later.
fn Check.that(self, statement: Str, is_true: Bool) {
  if not is_true { @stop("it's false that {statement}") }
  @keep_time()
}

fn Check.keep_time(self) {
  if @elapsed() > @limit { @stop("it took more than {@limit}") }
}

fn Check.elapsed(self) -> Duration { Clock.monotonic() - @start }

fn Check.stop(self, problem: Str) {
  Log.line("{@name}: {problem}")
  panic("a check failed")
}
