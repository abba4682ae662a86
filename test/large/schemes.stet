// Making large schemes, and many instances.

part of large

fn run_schemes() {
  run("an exponential scheme", exponential_scheme, 10s)
  run("many instances", many_instances, 10s)
  run("a deep and wide scheme", deep_and_wide_scheme)
  run("a large environment", large_environment)
  run("an instance that skips many", instance_skips_many)
}

// The supply carries on from the variable `next`.
fn instance_of(
  edit unifier: Unifier<Term, Int>,
  scheme: Scheme<Term, Int>,
  edit next: Int,
) -> Term {
  unifier.instantiate(scheme, () => {
    next += 1
    :variable(next - 1)
  }).term
}

fn exponential_scheme() -> Bool {
  (xs, values) = doubling(0)
  var unifier = terms.unify(xs, values), next = size + 1
  scheme = unifier.scheme_of(:variable(size))
  (v, one) = (Term.variable(next), instance_of(edit unifier, scheme, edit next))
  (w, other) = (Term.variable(next), instance_of(edit unifier, scheme, edit next))
  were_apart = unifier.apply(v) != unifier.apply(w)
  unifier.unify(one, other)
  unifier.free_variables(:variable(size)) == [0]
    and scheme.quantified_variables() == [0]
    and were_apart
    and unifier.apply(v) == unifier.apply(w)
    and unifier.get(0) is none
    and depth_of(unifier.apply(one)) == size
}

// None of these calls leads to the Unifier's many other bindings.
fn many_instances() -> Bool {
  (xs, values) = doubling(0)
  var unifier = terms.unify(xs, values), next = size + many + 1
  prelude = [unifier.scheme_of(pair(:variable(-1), :variable(-1)))]
  for at in 1..=many {
    instance = instance_of(edit unifier, prelude[0], edit next)
    if unifier.scheme_of(instance, schemes: prelude).quantified_variables() != [next - 1] {
      return false
    }

    unifier.unify(instance, pair(leaf(1), :variable(size + at)))
  }

  unifier.apply(row(many, at => :variable(size + at + 1))) == row(many, _ => leaf(1))
}

// The large term is both in the scheme's own term and in a binding.
fn deep_and_wide_scheme() -> Bool {
  (large, renamed) = (nested(size, variables_from(0)), nested(size, variables_from(size)))
  var unifier = terms.unify(:variable(-1), large), next = size
  scheme = unifier.scheme_of(pair(large, :variable(-1)))
  instance = instance_of(edit unifier, scheme, edit next)
  is_same(unifier.apply(instance), pair(renamed, renamed))
}

// Every term and scheme in the environment leads to the same bindings.
fn large_environment() -> Bool {
  (xs, values) = doubling(0)
  last = Term.variable(size)
  schemes = List.filled(size, Unifier.new(terms).scheme_of(last, [last]))
  unifier = terms.unify(xs, values)
  scheme = unifier.scheme_of(pair(:variable(0), :variable(-1)), List.filled(size, last), schemes)
  scheme.quantified_variables() == [-1] and schemes[0].free_variables(unifier) == [0]
}

// The supply starts with the variables that are bound, in a value, quantified and shared.
fn instance_skips_many() -> Bool {
  var unifier = terms.unify(variables_from(0), variables_from(size)), next = 0
  shared = variables_from(3 * size)
  scheme = unifier.scheme_of(pair(variables_from(2 * size), shared), [shared])
  instance = instance_of(edit unifier, scheme, edit next)
  unifier.apply(instance) == pair(variables_from(4 * size), shared)
}
