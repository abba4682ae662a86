// Instances of schemes whose parts have no quantified variable.

part of large

fn run_fixed_parts() {
  run("many fixed parts", many_fixed_parts, 10s)
  run("many schemes with one name", many_schemes_with_one_name, 10s)
  run("many parts with one name", many_parts_with_one_name, 10s)
  run("exponential fixed parts", exponential_fixed_parts, 20s)
  run("deep and wide fixed parts", deep_and_wide_fixed_parts)
}

// The second instance reuses all of the first one's values, which differ only in their constants.
fn many_fixed_parts(check: Check) {
  values = wide(at => nested(1, leaf(at + 1)))
  scheme = unlabelled.unify(variables_from(0), values).scheme_of(variables_from(0))
  var unifier = Unifier.new(unlabelled), next = 0
  (one, other) =
    (instance_of(edit unifier, scheme, edit next), instance_of(edit unifier, scheme, edit next))
  check.that("both instances are the body", unifier.apply(pair(one, other)) == pair(values, values))
  check.that("each value is copied once", next <= size + 2)
}

// Every scheme has X0 = f(c), with another constant, and the Unifier binds X0 to something large.
fn many_schemes_with_one_name(check: Check) {
  var unifier = unlabelled.unify(:variable(0), wide(at => leaf(at))), next = 1
  for at in 0..many {
    value = nested(1, leaf(at))
    scheme = unlabelled.unify(:variable(0), value).scheme_of(:variable(0))
    instance = instance_of(edit unifier, scheme, edit next)
    check.that("each instance has its own value", unifier.apply(instance) == value)
  }
}

// One scheme has all of those values, and only their labels tell them apart.
fn many_parts_with_one_name(check: Check) {
  var unifier = Unifier.new(terms), other = Unifier.new(terms), next = 1
  var gathered = List<Term>()
  for at in 0..many {
    scheme = terms.unify(:variable(0), nested(1, leaf(at))).scheme_of(:variable(0))
    gathered.push(instance_of(edit unifier, scheme, edit next))
  }

  instance = instance_of(edit other, unifier.scheme_of(:node(0, gathered)), edit next)
  expected = row(many, at => nested(1, leaf(at)))
  check.that("each part has its own value", other.apply(instance) == expected)
}

fn doubled_constant(symbol: Int) -> Scheme<Term, Int> {
  (xs, values) = doubling(0)
  unlabelled.unify(pair(:variable(0), xs), pair(leaf(symbol), values)).scheme_of(:variable(size))
}

// The two schemes have the same names and shapes, and differ only at the bottom.
fn exponential_fixed_parts(check: Check) {
  var unifier = Unifier.new(unlabelled), next = 0
  schemes = [doubled_constant(1), doubled_constant(2)]
  instances = [0, 1, 0].map(at => instance_of(edit unifier, schemes[at], edit next))
  check.that("the third instance is the first", instances[2] == instances[0])
  check.that("each scheme is copied once", next == 2 * (size + 1))

  var path: List<Size>? = none
  unifier.unify(instances[0], instances[1]) catch e { path = e.path }
  check.that("the two clash at the bottom", path?.size == size)
}

fn deep_and_wide_fixed_parts(check: Check) {
  fixed = nested(size, wide(at => leaf(at)))
  var unifier = terms.unify(:variable(-1), fixed), next = 1
  scheme = unifier.scheme_of(cons(cons(fixed, :variable(-1)), :variable(0)))
  _ = instance_of(edit unifier, scheme, edit next)
  expected = cons(cons(fixed, fixed), :variable(next))
  instance = instance_of(edit unifier, scheme, edit next)
  check.that("the second instance is the body", is_same(unifier.apply(instance), expected))
}
