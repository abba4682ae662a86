// Making large schemes, and many instances.

part of large

fn run_schemes() {
  run("an exponential scheme", exponential_scheme, 10s)
  run("many instances", many_instances, 10s)
  run("a deep and wide scheme", deep_and_wide_scheme)
  run("a large environment", large_environment)
  run("an instance that skips many", instance_skips_many)
}

// The supply carries on from the variable `next`.
fn instance_of(
  edit unifier: Unifier<Term, Int>,
  scheme: Scheme<Term, Int>,
  edit next: Int,
) -> Term {
  unifier.instantiate(scheme, () => {
    next += 1
    :variable(next - 1)
  }).term
}

fn exponential_scheme(check: Check) {
  (xs, values) = doubling(0)
  var unifier = terms.unify(xs, values), next = size + 1
  scheme = unifier.scheme_of(:variable(size))
  (v, one) = (Term.variable(next), instance_of(edit unifier, scheme, edit next))
  (w, other) = (Term.variable(next), instance_of(edit unifier, scheme, edit next))
  check.that("the instances start apart", unifier.apply(v) != unifier.apply(w))

  unifier.unify(one, other)
  check.that("only X0 is free in the term", unifier.free_variables(:variable(size)) == [0])
  check.that("only X0 is quantified", scheme.quantified_variables() == [0])
  check.that("unifying joins the instances", unifier.apply(v) == unifier.apply(w))
  check.that("X0 is still free", unifier.get(0) is none)
  check.that("an instance has every level", depth_of(unifier.apply(one)) == size)
}

// None of these calls leads to the Unifier's many other bindings.
fn many_instances(check: Check) {
  (xs, values) = doubling(0)
  var unifier = terms.unify(xs, values), next = size + many + 1
  prelude = [unifier.scheme_of(pair(:variable(-1), :variable(-1)))]
  for at in 1..=many {
    instance = instance_of(edit unifier, prelude[0], edit next)
    quantified = unifier.scheme_of(instance, schemes: prelude).quantified_variables()
    check.that("an instance's scheme quantifies its fresh variable", quantified == [next - 1])
    unifier.unify(instance, pair(leaf(1), :variable(size + at)))
  }

  results = unifier.apply(row(many, at => :variable(size + at + 1)))
  check.that("each result is the leaf", results == row(many, _ => leaf(1)))
}

// The large term is both in the scheme's own term and in a binding.
fn deep_and_wide_scheme(check: Check) {
  (large, renamed) = (nested(size, variables_from(0)), nested(size, variables_from(size)))
  var unifier = terms.unify(:variable(-1), large), next = size
  scheme = unifier.scheme_of(pair(large, :variable(-1)))
  instance = instance_of(edit unifier, scheme, edit next)
  check.that("both parts are renamed", is_same(unifier.apply(instance), pair(renamed, renamed)))
}

// Every term and scheme in the environment leads to the same bindings.
fn large_environment(check: Check) {
  (xs, values) = doubling(0)
  last = Term.variable(size)
  schemes = List.filled(size, Unifier.new(terms).scheme_of(last, [last]))
  unifier = terms.unify(xs, values)
  scheme = unifier.scheme_of(pair(:variable(0), :variable(-1)), List.filled(size, last), schemes)
  check.that("X0 isn't quantified", scheme.quantified_variables() == [-1])
  check.that("X0 is free in the environment", schemes[0].free_variables(unifier) == [0])
}

// The supply starts with the variables that are bound, in a value, quantified and shared.
fn instance_skips_many(check: Check) {
  var unifier = terms.unify(variables_from(0), variables_from(size)), next = 0
  shared = variables_from(3 * size)
  scheme = unifier.scheme_of(pair(variables_from(2 * size), shared), [shared])
  instance = instance_of(edit unifier, scheme, edit next)
  expected = pair(variables_from(4 * size), shared)
  check.that("it takes the first usable variables", unifier.apply(instance) == expected)
}
