// Unifying terms that are deep, wide or exponential, and long runs of equations. The deep and wide
// ones are matched and generalised too.

part of large

fn run_unifying() {
  run("deep terms", deep_terms)
  run("wide terms", wide_terms)
  run("exponential terms", exponential_terms)
  run("exponential values reused", exponential_values_reused)
  run("nested values", nested_values)
  run("many calls", many_calls)
  run("a long chain", long_chain)
  run("many aliases", many_aliases)
}

fn failure_path(left: Term, right: Term) -> List<Size>? {
  _ = terms.unify(left, right) catch e { return e.path }
  none
}

fn deep_terms(check: Check) {
  (pattern, one, two) = (nested(size, :variable(0)), nested(size, leaf(1)), nested(size, leaf(2)))
  found = terms.generalise(one, two, () => :variable(0))
  check.that("unifying makes them equal", is_same(terms.unify(pattern, one).apply(pattern), one))
  check.that(
    "matching gives the subject",
    is_same(terms.substitute(pattern, terms.match_pattern(pattern, one)), one),
  )
  check.that("the template is the pattern", is_same(found.template, pattern))
  check.that("the clash is at the bottom", failure_path(one, two)?.size == size)
  check.that("the occurs check fails at the root", failure_path(:variable(0), pattern)?.size == 0)
}

fn wide_terms(check: Check) {
  (pattern, one) = (wide(at => :variable(at)), wide(at => leaf(at)))
  found = generalise(terms, one, wide(at => leaf(at + 1)))
  check.that("unifying makes them equal", terms.unify(pattern, one).apply(pattern) == one)
  check.that("matching and generalising agree", terms.match_pattern(pattern, one) == found.left)
  check.that("the template is the pattern", found.template == pattern)
}

fn exponential_terms(check: Check) {
  (xs, x_values) = doubling(0)
  (ys, y_values) = doubling(size + 1)
  (last_x, last_y) = (Term.variable(size), Term.variable(2 * size + 1))
  unifier = terms.unify(:node(0, [xs, ys, last_x]), :node(0, [x_values, y_values, last_y]))
  check.that("X0 is bound to Y0", unifier.resolve(:variable(0)) == :variable(size + 1))
  check.that("the last value has every level", depth_of(unifier.apply(last_x)) == size)
  check.that(
    "X0 can't be the last value",
    failure_path(:node(0, [xs, :variable(0)]), :node(0, [x_values, last_x])) is some([1]),
  )
}

// Later calls can name an exponential value by its variable, and what they save stays small.
fn exponential_values_reused(check: Check) {
  (xs, values) = doubling(0)
  (last, first_new) = (Term.variable(size), size + 1)
  var unifier = terms.unify(xs, values)
  unifier.unify(:variable(first_new), last)
  unifier.unify(pair(:variable(first_new + 1), :variable(first_new + 2)), :variable(first_new))
  half = unifier.apply(:variable(first_new + 2))
  check.that("half of the value has one level fewer", depth_of(half) == size - 1)
}

// X0 is a deep term, and X0 = s(X1), X1 = s(X2) and so on bind a variable to each of its subterms.
fn nested_values(check: Check) {
  deep = nested(size, leaf(1))
  unifier = terms.unify(
    :node(0, [:variable(0), wide(at => :variable(at))]),
    :node(0, [deep, wide(at => nested(1, :variable(at + 1)))]),
  )

  check.that("X0 is the whole term", is_same(unifier.apply(:variable(0)), deep))
  check.that("the last variable is the leaf", unifier.get(size) == leaf(1))
}

// Each call puts another variable at the end of the chain that starts at X0.
fn many_calls(check: Check) {
  var unifier = Unifier.new(terms)
  for at in 1..=size { unifier.unify(:variable(0), :variable(at)) }
  unifier.unify(:variable(size / 2), leaf(1))
  check.that("X0 is the leaf", unifier.get(0) == leaf(1))
  check.all_stand_for(unifier, leaf(1))
}

// No call here leads to an earlier binding.
fn long_chain(check: Check) {
  var unifier = Unifier.new(terms)
  for at in 0..size { unifier.unify(:variable(at), :variable(at + 1)) }
  check.that("X0 is the last variable", unifier.get(0) == :variable(size))
  check.all_stand_for(unifier, :variable(size))
}

// Every variable is an alias of X0, and is then used once.
fn many_aliases(check: Check) {
  var unifier = terms.unify(:variable(0), leaf(1))
  for at in 1..=size { unifier.unify(:variable(at), :variable(0)) }
  for at in 1..=size { unifier.unify(:variable(at), leaf(1)) }
  check.all_stand_for(unifier, leaf(1))
}

// Reads each variable by a call of its own, as a type checker does when it has finished.
fn Check.all_stand_for(self, unifier: Unifier<Term, Int>, value: Term) {
  for at in 0..=size {
    @that("each variable resolves to the value", unifier.resolve(:variable(at)) == value)
    @that("each variable applies to the value", unifier.apply(:variable(at)) == value)
  }
}
