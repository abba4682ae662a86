import random
import sim
import tasks
import unify { Instantiation, NoUnifier, Scheme, Unifier }
import ./model
import ./samples { random_term }
import ./supplies { counting }
import ./terms { Term, expanded, parse, show, show_bindings, terms, unifier_of }

// With the prefix V, the supply is V1, V2 and so on.
fn instantiate(
  edit unifier: Unifier<Term, Text>,
  scheme: Scheme<Term, Text>,
  prefix: Str,
) -> Instantiation<Term, Text> {
  var supply = counting(prefix)
  unifier.instantiate(scheme, () => supply.next())
}

fn show_instance(
  edit unifier: Unifier<Term, Text>,
  scheme: Scheme<Term, Text>,
  prefix: Str,
) -> Text {
  instance = instantiate(edit unifier, scheme, prefix)
  show(unifier.apply(instance.term))
}

test "a term with no variables is its own instance" {
  var unifier = unifier_of("X = f(Z, Y); Y = g(W, Z)")
  scheme = unifier.scheme_of(parse("f(a)"))
  expect show_instance(edit unifier, scheme, "V") == "f(a)"
}

test "two instances can be used at different types" {
  var unifier = Unifier.new(terms)
  scheme = unifier.scheme_of(parse("fn(A, A)"))
  first = instantiate(edit unifier, scheme, "V").term
  second = instantiate(edit unifier, scheme, "W").term
  expect show(unifier.apply(first)) == "fn(V1, V1)"
  expect show(unifier.apply(second)) == "fn(W1, W1)"

  unifier.unify(first, parse("fn(int, R)"))
  unifier.unify(second, parse("fn(bool, S)"))
  expect show(unifier.apply(parse("t(R, S, A)"))) == "t(int, bool, A)"
}

test "a shared variable follows later bindings" {
  var unifier = unifier_of("P = list(B); T = fn(C, pair(B, A))")
  scheme = unifier.scheme_of(parse("T"), [parse("P")])
  first = instantiate(edit unifier, scheme, "V")
  expect show(unifier.apply(first.term)) == "fn(V1, pair(B, V2))"
  expect show_bindings(first.fresh) == "A = V2; C = V1"

  unifier.unify(parse("B"), parse("int"))
  expect show(unifier.apply(first.term)) == "fn(V1, pair(int, V2))"
  expect show_instance(edit unifier, scheme, "W") == "fn(W1, pair(int, W2))"
}

test "a quantified variable isn't confused with another of the same name" {
  var unifier = Unifier.new(terms)
  scheme = unifier.scheme_of(parse("fn(A, B)"), [parse("B")])
  unifier.unify(parse("B"), parse("list(A)"))
  expect show_instance(edit unifier, scheme, "V") == "fn(V1, list(A))"

  unifier.unify(parse("A"), parse("int"))
  expect show_instance(edit unifier, scheme, "W") == "fn(W1, list(int))"
}

test "a supplied variable is skipped if the scheme or the Unifier has it" {
  var unifier = unifier_of("V1 = list(V2)")
  scheme = unifier.scheme_of(parse("t(V3, V4, A)"), [parse("V4")])
  instance = instantiate(edit unifier, scheme, "V")
  expect show(unifier.apply(instance.term)) == "t(V5, V4, V6)"
  expect show_bindings(instance.fresh) == "A = V6; V3 = V5"
}

test "a supply that starts again skips an earlier instance's fresh variables" {
  var unifier = Unifier.new(terms), other = Unifier.new(terms)
  scheme = unifier.scheme_of(parse("fn(A, A)"))
  first = instantiate(edit unifier, scheme, "V").term
  second = instantiate(edit unifier, scheme, "V").term
  expect show(unifier.apply(first)) == "fn(V1, V1)"
  expect show(unifier.apply(second)) == "fn(V2, V2)"
  expect unifier.unify(first, parse("fn(int, int)")) succeeds
  expect unifier.unify(second, parse("fn(bool, bool)")) succeeds
  expect show_instance(edit other, scheme, "V") == "fn(V1, V1)"
}

test "an instance doesn't bind an earlier one's fresh or shared variables" {
  of_x = unifier_of("X = int").scheme_of(parse("X"))
  var unifier = Unifier.new(terms)
  scheme = unifier.scheme_of(parse("fn(A, V2)"), [parse("V2")])
  first = instantiate(edit unifier, scheme, "V").term
  expect show_instance(edit unifier, of_x, "V") == "int"
  expect show(unifier.apply(first)) == "fn(V1, V2)"
  expect unifier.get("V1") is none and unifier.get("V2") is none
}

test "a scheme works with another Unifier" {
  scheme = unifier_of("X = pair(A, A)").scheme_of(parse("fn(X, X)"))
  var other = unifier_of("X = int; A = bool")
  expect show_instance(edit other, scheme, "V") == "fn(pair(V1, V1), pair(V1, V1))"
  expect show(other.apply(parse("t(X, A)"))) == "t(int, bool)"
}

test "an instance has its own body, whatever a Unifier binds the same names to" {
  var unifier = unifier_of("X = list(Y)")
  first = unifier.scheme_of(parse("X"))
  unifier.unify(parse("Y"), parse("int"))
  second = unifier.scheme_of(parse("X"))
  expect show_instance(edit unifier, first, "V") == "list(V1)"
  expect show_instance(edit unifier, second, "V") == "list(int)"

  var other = unifier_of("X = list(Y); Y = bool"), third = unifier_of("X = list(Y)")
  expect show_instance(edit other, second, "V") == "list(int)"
  expect show_instance(edit third, second, "V") == "list(int)"
  expect third.get("Y") is none
}

test "another Unifier can be supplied with the variables that were bound in the first" {
  scheme = unifier_of("V2 = f(V1, V3); V1 = g(V3); V3 = h(A)").scheme_of(parse("V2"))
  var other = Unifier.new(terms)
  expect show_instance(edit other, scheme, "V") == "f(g(h(V1)), h(V1))"
}

test "a failure's variables are skipped by its so_far, and not by the Unifier that refused it" {
  var unifier = unifier_of("V1 = V1")
  scheme = unifier.scheme_of(parse("A"))
  (left, right) = (parse("f(V1, a)"), parse("f(g(V2), b)"))
  var so_far = Unifier.new(terms)
  unifier.unify(left, right) catch e { so_far = e.so_far }
  expect show_instance(edit so_far, scheme, "V") == "V3"
  expect show_instance(edit unifier, scheme, "V") == "V1"
}

const identity: Scheme<Term, Text> =
  Unifier.new(terms).scheme_of(:node("fn", [:variable("A"), :variable("A")]))

test "a copy of a Unifier skips the instances that were made before it, and no later ones" {
  var unifier = Unifier.new(terms)
  expect show_instance(edit unifier, identity, "V") == "fn(V1, V1)"

  var copied = copy unifier
  expect show_instance(edit copied, identity, "V") == "fn(V2, V2)"
  expect show_instance(edit unifier, identity, "V") == "fn(V2, V2)"
}

test "a failure's so_far is a Unifier of its own, which knows of no instances" {
  var unifier = Unifier.new(terms), so_far = Unifier.new(terms)
  expect show_instance(edit unifier, identity, "V") == "fn(V1, V1)"

  (left, right) = (parse("f(X, a)"), parse("f(b, c)"))
  unifier.unify(left, right) catch e { so_far = e.so_far }
  expect unifier.unify(left, right) fails NoUnifier { reason: :clash, path: [1], .. }
  expect show_instance(edit so_far, identity, "V") == "fn(V1, V1)"

  so_far.unify(parse("Y"), parse("g(X)"))
  expect so_far.get("Y") == parse("g(b)")
  expect so_far.unify(parse("Y"), parse("g(c)")) fails NoUnifier { reason: :clash, path: [0], .. }
  expect unifier.get("X") is none and unifier.get("Y") is none
  expect show_instance(edit unifier, identity, "V") == "fn(V2, V2)"
}

// Returns `t(a, …, a)`.
fn row(child_count: Size) -> Term { :node("t", List.filled(child_count, parse("a"))) }

test "a part of 15 nodes stays in its instance" {
  var unifier = Unifier.new(terms)
  scheme = unifier.scheme_of(row(14))
  for _ in 0..2 {
    expect instantiate(edit unifier, scheme, "V").term == row(14)
  }

  expect unifier.bound_variables().is_empty()
}

test "a part of 16 nodes gets a variable in each instance" {
  var unifier = Unifier.new(terms)
  scheme = unifier.scheme_of(row(15))
  for variable in [parse("V1"), parse("V2")] {
    expect instantiate(edit unifier, scheme, "V").term == variable
    expect unifier.apply(variable) == row(15)
  }

  expect unifier.bound_variables() == ["V1", "V2"]
}

// Makes 1,000 instances in a new Unifier. Returns the last, and how many bindings they leave.
fn after_many_instances(scheme: Scheme<Term, Text>) -> (Text, Size) {
  var unifier = Unifier.new(terms)
  for _ in 1..1000 { _ = instantiate(edit unifier, scheme, "V") }
  last = show_instance(edit unifier, scheme, "V")
  (last, unifier.bound_variables().size)
}

test "a large part is copied once if it was a variable's value, and otherwise for each instance" {
  r = show(row(20))
  maker = unifier_of("R = {r}")
  expect after_many_instances(maker.scheme_of(parse("fn(R, A)"))) == ("fn({r}, V1001)", 1)
  expect after_many_instances(maker.scheme_of(parse("fn({r}, A)"))) == ("fn({r}, V1999)", 1000)
}

test "a part with only shared variables follows their bindings in each Unifier" {
  var unifier = unifier_of("X = list(B)"), other = Unifier.new(terms)
  scheme = unifier.scheme_of(parse("fn(A, X)"), [parse("B")])
  first = instantiate(edit unifier, scheme, "V").term
  expect show(unifier.apply(first)) == "fn(V1, list(B))"

  unifier.unify(parse("B"), parse("int"))
  expect show(unifier.apply(first)) == "fn(V1, list(int))"
  expect show_instance(edit unifier, scheme, "V") == "fn(V3, list(int))"
  expect show_instance(edit other, scheme, "V") == "fn(V1, list(B))"
}

test "a supply that repeats itself, or gives no variable, is a panic" {
  unifier = unifier_of("X = f(A, B)")
  scheme = unifier.scheme_of(parse("f(X, X)"))

  // The fault is in a quantified variable's place, in a skipped one's, or in that of a further one.
  supply = each("V V W U", "a V W U", "X X V W U", "V W V U", "V W a U").words().map(parse)
  sim.allow_panics(1)
  expect tasks.isolated(() => {
    var own = copy unifier, left = copy supply
    own.instantiate(scheme, () => left.remove(0))
  }) fails tasks.StopReport { .. }
}

// It's often large enough to get a variable of its own, and may or may not have a quantified one.
fn large_term(edit rng: random.Rng) -> Term {
  :node("t", List.filled(rng.below(20), parse("a")) + [random_term(edit rng, 1)])
}

// The supply starts with the variables of the random terms, in any order, and goes on to those that
// earlier instances took. `earlier` has the Unifier's instances as the model made them. Returns the
// instance.
fn check_instance(
  edit unifier: Unifier<Term, Text>,
  scheme: Scheme<Term, Text>,
  expected: model.Scheme,
  edit earlier: List<Term>,
  edit rng: random.Rng,
) -> Term {
  before = expanded(unifier)
  were = earlier.map(term => unifier.apply(term))
  var first: List<Text> = ["U", "V", "W", "X", "Y", "Z"], supplied = List<Text>()
  rng.shuffle(edit first)
  instance = unifier.instantiate(scheme, () => {
    name = first.pop() else "N{supplied.size}"
    supplied.push(name)
    :variable(name)
  })

  var skipped = model.variables(:node("all", before.values() + earlier + [expected.body]))
  skipped.extend(before.keys() + expected.quantified)
  usable = supplied.filter(name => not skipped.has(name))
  count = expected.quantified.size
  expect instance.fresh.keys() == expected.quantified
  expect instance.fresh.values() == usable[..count].map(name => Term.variable(name))
  expect unifier.apply(instance.term) == model.substitute(expected.instance(instance.fresh), before)
  expect expanded(unifier).filter((name, _) => not usable[count..].has(name)) == before
  expect earlier.map(term => unifier.apply(term)) == were
  earlier.push(expected.instance(instance.fresh))
  instance.term
}

test "instances that are made between equations are the textbook's" (seed: Int) {
  var rng = random.new(seed), unifier = Unifier.new(terms)
  var schemes = List<(Scheme<Term, Text>, model.Scheme)>(), instance = parse("a")
  var earlier = List<Term>()
  for _ in 0..12 {
    if rng.below(5) == 0 { (unifier, earlier) = (Unifier.new(terms), []) }
    unifier.unify(random_term(edit rng, 0), random_term(edit rng, 2)) catch _ {}
    unifier.unify(random_term(edit rng, 2), instance) catch _ {}

    term = Term.node("f", [random_term(edit rng, 2), instance, large_term(edit rng)])
    environment = [random_term(edit rng, 2)]
    schemes.push(
      (unifier.scheme_of(term, environment), model.scheme_of(term, environment, expanded(unifier)))
    )

    (scheme, expected) = schemes[rng.below(schemes.size)]
    instance = check_instance(edit unifier, scheme, expected, edit earlier, edit rng)
  }
}
