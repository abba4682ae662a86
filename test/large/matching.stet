// Matches that fail, which should cost only what they compare.

part of large

fn run_matching() {
  run("patterns at each tail", patterns_at_each_tail, 10s)
  run("failures beside large terms", failures_beside_large_terms, 10s)
}

fn mismatch_at(pattern: Term, subject: Term) -> List<Size>? {
  _ = terms.try_pattern(pattern, subject) catch e { return e.path }
  none
}

// Tries two patterns at each tail of a list, as a rewriter does.
fn patterns_at_each_tail(check: Check) {
  var list = leaf(3)
  for _ in 0..size { list = cons(leaf(1), list) }
  (at_root, at_tail) = (nested(1, :variable(0)), cons(:variable(0), nested(1, :variable(1))))
  var tail: read Term = list
  for at in 0..=size {
    if at > 0 { tail = children_of(tail)[1] }
    expected: List<Size> = if at < size { [1] } else { [] }
    check.that("one pattern fails at the root", mismatch_at(at_root, tail) is some([]))
    check.that("the other fails at the tail", mismatch_at(at_tail, tail) == expected)
  }
}

// Only its root has to be read to tell it from another.
fn large(symbol: Int) -> Term { :node(symbol, [nested(size / 10, leaf(1))]) }

// Each has a pattern, a subject that it doesn't match, and the path. There's one for each way to
// fail, and large terms are on both sides, in a variable's value and to the right of the failure.
fn large_mismatches() -> List<(Term, Term, List<Size>)> {
  x = Term.variable(0)
  [
    (large(1), large(2), []),
    (large(1), :node(1, [large(1), large(1)]), []),
    (large(1), x, []),
    (cons(x, leaf(1)), cons(large(1), large(2)), [1]),
    (cons(large(1), large(3)), cons(large(2), large(3)), [0]),
    (cons(x, x), cons(large(1), large(2)), [1]),
    (cons(x, x), cons(cons(large(1), large(3)), cons(large(2), large(3))), [1, 0]),
  ]
}

fn failures_beside_large_terms(check: Check) {
  for index, (pattern, subject, path) in large_mismatches() {
    statement = "mismatch {index} is at {path}"
    for _ in 0..many { check.that(statement, mismatch_at(pattern, subject) == path) }
  }
}
