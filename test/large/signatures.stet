// Checking large signatures, and many small ones.

part of large

fn run_signatures() {
  run("exponential signatures", exponential_signatures)
  run("a signature that's shared differently", differently_shared_signature, 10s)
  run("a deep and wide signature", deep_and_wide_signature)
  run("many signatures", many_signatures, 10s)
}

fn uncovered_at(
  unifier: Unifier<Term, Int>,
  scheme: Scheme<Term, Int>,
  signature: Scheme<Term, Int>,
) -> List<Size>? {
  unifier.check_signature(scheme, signature) catch e { return e.path }
  none
}

// One scheme doubles by its own bindings, and the other by the Unifier's.
fn exponential_signatures(check: Check) {
  (xs, values) = doubling(0)
  (unifier, last) = (terms.unify(xs, values), Term.variable(size))
  (general, sharing) = (unifier.scheme_of(last), Unifier.new(terms).scheme_of(last, [last]))
  twice = unifier.scheme_of(pair(:variable(-1), :variable(-1)))
  uneven = unifier.scheme_of(pair(last, :variable(size - 1)))
  check.that("a scheme covers itself", uncovered_at(unifier, general, general) is none)
  check.that("quantifying covers sharing", uncovered_at(unifier, general, sharing) is none)
  check.that(
    "the reverse fails at the bottom",
    uncovered_at(unifier, sharing, general)?.size == size,
  )
  check.that("uneven halves fail at the bottom", uncovered_at(unifier, twice, uneven)?.size == size)
}

// Each variable is a pair of two in the next layer, so every stride gives the same body.
fn layered_scheme(stride: Int) -> Scheme<Term, Int> {
  width = size / 40
  below = row(size - width, at => {
    next_layer = (at / width + 1) * width
    pair(
      :variable(next_layer + at * stride % width),
      :variable(next_layer + (at * stride + 1) % width),
    )
  })

  var unifier = terms.unify(row(size - width, at => :variable(at)), below)
  unifier.unify(row(width, at => :variable(size - width + at)), row(width, _ => leaf(1)))
  unifier.scheme_of(:variable(0))
}

// Each part meets thousands of others, so it isn't enough to remember the pairs that were compared.
fn differently_shared_signature(check: Check) {
  (scheme, signature) = (layered_scheme(3), layered_scheme(7))
  check.that("it's covered", uncovered_at(Unifier.new(terms), scheme, signature) is none)
}

fn deep_and_wide_signature(check: Check) {
  unifier = Unifier.new(terms)
  general = unifier.scheme_of(nested(size, variables_from(0)))
  special = unifier.scheme_of(nested(size, wide(at => :variable(at % (size - 1)))))
  check.that("the special one is covered", uncovered_at(unifier, general, special) is none)

  path = uncovered_at(unifier, special, general)
  check.that("the reverse fails at the bottom", path?.size == size + 1)
  check.that("the reverse fails at the last child", path?.last() == size - 1)
}

// None of these checks leads to the Unifier's many other bindings.
fn many_signatures(check: Check) {
  (xs, values) = doubling(0)
  unifier = terms.unify(xs, values)
  scheme = Unifier.new(terms).scheme_of(pair(:variable(-1), :variable(1)), [:variable(1)])
  for at in 0..many {
    signature = unifier.scheme_of(pair(leaf(at), :variable(1)), [:variable(1)])
    check.that("each is covered", uncovered_at(unifier, scheme, signature) is none)
  }
}
