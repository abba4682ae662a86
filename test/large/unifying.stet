// Unifying terms that are deep, wide or exponential, and long runs of equations.

part of large

fn run_unifying() {
  run("deep terms", deep_terms)
  run("wide terms", wide_terms)
  run("exponential terms", exponential_terms)
  run("exponential values reused", exponential_values_reused)
  run("nested values", nested_values)
  run("many calls", many_calls)
  run("a long chain", long_chain)
  run("many aliases", many_aliases)
}

fn failure_path(left: Term, right: Term) -> List<Size>? {
  _ = terms.unify(left, right) catch e { return e.path }
  none
}

fn deep_terms() -> Bool {
  (pattern, one, two) = (nested(size, :variable(0)), nested(size, leaf(1)), nested(size, leaf(2)))
  found = terms.generalise(one, two, () => :variable(0))
  is_same(terms.unify(pattern, one).apply(pattern), one)
    and is_same(terms.substitute(pattern, terms.match_pattern(pattern, one)), one)
    and is_same(found.template, pattern)
    and failure_path(one, two)?.size == size
    and failure_path(:variable(0), pattern)?.size == 0
}

fn wide_terms() -> Bool {
  (pattern, one) = (wide(at => :variable(at)), wide(at => leaf(at)))
  found = generalise(terms, one, wide(at => leaf(at + 1)))
  terms.unify(pattern, one).apply(pattern) == one
    and terms.match_pattern(pattern, one) == found.left
    and found.template == pattern
}

fn exponential_terms() -> Bool {
  (xs, x_values) = doubling(0)
  (ys, y_values) = doubling(size + 1)
  (last_x, last_y) = (Term.variable(size), Term.variable(2 * size + 1))
  unifier = terms.unify(:node(0, [xs, ys, last_x]), :node(0, [x_values, y_values, last_y]))
  unifier.resolve(:variable(0)) == :variable(size + 1)
    and depth_of(unifier.apply(last_x)) == size
    and failure_path(:node(0, [xs, :variable(0)]), :node(0, [x_values, last_x])) is some([1])
}

// Later calls can name an exponential value by its variable, and what they save stays small.
fn exponential_values_reused() -> Bool {
  (xs, values) = doubling(0)
  (last, first_new) = (Term.variable(size), size + 1)
  var unifier = terms.unify(xs, values)
  unifier.unify(:variable(first_new), last)
  unifier.unify(pair(:variable(first_new + 1), :variable(first_new + 2)), :variable(first_new))
  depth_of(unifier.apply(:variable(first_new + 2))) == size - 1
}

// X0 is a deep term, and X0 = s(X1), X1 = s(X2) and so on bind a variable to each of its subterms.
fn nested_values() -> Bool {
  deep = nested(size, leaf(1))
  unifier = terms.unify(
    :node(0, [:variable(0), wide(at => :variable(at))]),
    :node(0, [deep, wide(at => nested(1, :variable(at + 1)))]),
  )

  is_same(unifier.apply(:variable(0)), deep) and unifier.get(size) == leaf(1)
}

// Each call puts another variable at the end of the chain that starts at X0.
fn many_calls() -> Bool {
  var unifier = Unifier.new(terms)
  for at in 1..=size { unifier.unify(:variable(0), :variable(at)) }
  unifier.unify(:variable(size / 2), leaf(1))
  unifier.get(0) == leaf(1) and all_stand_for(unifier, leaf(1))
}

// No call here leads to an earlier binding.
fn long_chain() -> Bool {
  var unifier = Unifier.new(terms)
  for at in 0..size { unifier.unify(:variable(at), :variable(at + 1)) }
  unifier.get(0) == :variable(size) and all_stand_for(unifier, :variable(size))
}

// Every variable is an alias of X0, and is then used once.
fn many_aliases() -> Bool {
  var unifier = terms.unify(:variable(0), leaf(1))
  for at in 1..=size { unifier.unify(:variable(at), :variable(0)) }
  for at in 1..=size { unifier.unify(:variable(at), leaf(1)) }
  all_stand_for(unifier, leaf(1))
}

// Reads each variable by a call of its own, as a type checker does when it has finished.
fn all_stand_for(unifier: Unifier<Term, Int>, value: Term) -> Bool {
  for at in 0..=size {
    variable = Term.variable(at)
    if unifier.resolve(variable) != value or unifier.apply(variable) != value { return false }
  }

  true
}
