// Runs of lets, in which each scheme is made from instances of earlier ones.

import random
import unify { Scheme, Unifier }
import ./supplies { Supply, counting }
import ./terms { Term, parse, terms }

const rounds = 200

// One supply carries on from call to call.
type Checker { known: Unifier<Term, Text>, supply: Supply<Term> = counting("V") }

fn Checker.variable(edit self) -> Term { @supply.next() }

fn Checker.instance(edit self, scheme: Scheme<Term, Text>) -> Term {
  @known.instantiate(scheme, () => @supply.next()).term
}

// Returns what an instance of a function's scheme gives for a `bool`.
fn Checker.called(edit self, scheme: Scheme<Term, Text>) -> Term {
  (called, returned) = (@instance(scheme), @variable())
  @known.unify(called, function(parse("bool"), returned))
  returned
}

// Makes each of X1 to X200 a pair of the one before it.
fn Checker.double_from(edit self, first: Str) {
  @known.unify(parse("X0"), parse(first))
  for at in 0..rounds {
    @known.unify(parse("X{at + 1}"), parse("pair(X{at}, X{at})"))
  }
}

fn pair(take first: Term, take second: Term) -> Term { :node("pair", [first, second]) }

fn function(take from: Term, take to: Term) -> Term { :node("fn", [from, to]) }

fn expect_alike(known: Unifier<Term, Text>, a: Scheme<Term, Text>, b: Scheme<Term, Text>) {
  expect known.check_signature(a, b) succeeds
  expect known.check_signature(b, a) succeeds
}

test "a run of `let x = (x, x)` leaves few bindings" {
  first = each("int", "B")
  environment = [parse("B")]
  var checker = Checker { known: Unifier.new(terms) }
  var scheme = checker.known.scheme_of(parse(first), environment)
  for _ in 0..rounds {
    (both, x) = (pair(checker.instance(scheme), checker.instance(scheme)), checker.variable())
    checker.known.unify(x, both)
    scheme = checker.known.scheme_of(x, environment)
    expect checker.known.bound_variables().size <= 2000
  }

  checker.double_from(first)
  expect_alike(checker.known, scheme, checker.known.scheme_of(parse("X{rounds}"), environment))
}

test "so does a run of functions whose results have no quantified variable" {
  var checker = Checker { known: Unifier.new(terms) }
  var scheme = checker.known.scheme_of(parse("fn(A, int)"))
  for _ in 0..rounds {
    (both, c) = (pair(checker.called(scheme), checker.called(scheme)), checker.variable())
    scheme = checker.known.scheme_of(function(c, both))
    expect scheme.quantified_variables().map(name => Term.variable(name)) == [c]
    expect checker.known.bound_variables().size <= 2000
  }

  checker.double_from("int")
  expect_alike(checker.known, scheme, checker.known.scheme_of(parse("fn(A, X{rounds})")))
}

// Which Unifier a round uses. One that's `restarted` is new, and so is its supply.
type Place = same | one_of_three | new | restarted

// A scheme is of a result by itself, or of a function whose instances are called or looked into.
type Form = result | called | looked_into

// A way to write a run of lets. Each result is a pair of two earlier ones, and has no quantified
// variable.
data Style {
  place: Place,
  form: Form,
  // Whether the scheme's term is a bound variable.
  binds: Bool,
  // Whether equations take the results apart, which changes how the Unifier writes its values.
  opens: Bool,
}

const styled_rounds = 30

fn Form.term_for(self, take parameter: Term, take result: Term) -> Term {
  if self is :result { result } else { function(parameter, result) }
}

fn Checker.result_of(edit self, scheme: Scheme<Term, Text>, form: Form) -> Term {
  if form is :called { return @called(scheme) }
  instance = @instance(scheme)
  if form is :result { return instance }
  :node(_, [_, result]) = @known.resolve(instance) else panic("it's a function")
  result
}

// Returns a pattern that has the term's constructors along a random path, and variables beside it.
fn Checker.pattern_for(edit self, term: Term, edit rng: random.Rng) -> Term {
  resolved = copy @known.resolve(term)
  :node(name, children) = resolved else return @variable()
  if children.is_empty() or (name == "list" and rng.below(10) == 0) { return @variable() }
  chosen = rng.below(children.size)
  :node(name, List.filled_by(children.size, at => {
    if at == chosen { @pattern_for(children[at], edit rng) } else { @variable() }
  }))
}

// Counts the nodes of the values that the term leads to, and its own.
fn held_nodes(known: Unifier<Term, Text>, term: Term, edit seen: Set<Text>) -> Int {
  match term {
    :node(_, children) => 1 + children.sum(child => held_nodes(known, child, edit seen))
    :variable(name) if seen.add(name) => held_nodes(known, known.resolve(term), edit seen)
    else => 1
  }
}

test "no way of writing a run of lets makes it exponential" (style: Style, seed: Int) {
  var rng = random.new(seed), shared = [parse("B")]
  start = Checker { known: Unifier.new(terms) }
  var checkers = List.filled(3, start)

  // `written` has each result once, by equations alone.
  var written = Unifier.new(terms), schemes = List<Scheme<Term, Text>>()
  for at, bottom in ["int", "bool", "B"] {
    result = parse("list(".repeat(20) + bottom + ")".repeat(20))
    written.unify(parse("R{at}"), result)
    schemes.push(written.scheme_of(style.form.term_for(parse("A"), result), shared))
  }

  for round in 0..styled_rounds {
    edit checker = checkers[if style.place is :one_of_three { rng.below(3) } else { 0 }]
    if style.place is :new { checker.known = start.known }
    if style.place is :restarted { checker = start }

    (i, j) = (schemes.size - 1 - rng.below(2), schemes.size - 1 - rng.below(3))
    first = checker.result_of(schemes[i], style.form)
    if style.opens {
      checker.known.unify(checker.pattern_for(first, edit rng), first)
    }

    both = pair(first, checker.result_of(schemes[j], style.form))
    var term = style.form.term_for(checker.variable(), both)
    if style.binds {
      x = checker.variable()
      checker.known.unify(x, term)
      term = x
    }

    written.unify(parse("R{schemes.size}"), parse("pair(R{i}, R{j})"))
    schemes.push(checker.known.scheme_of(term, shared))
    var seen = Set<Text>()
    expect held_nodes(checker.known, term, edit seen) <= 200 + 20 * round
  }

  last = style.form.term_for(parse("A"), parse("R{schemes.size - 1}"))
  expect_alike(start.known, schemes[schemes.size - 1], written.scheme_of(last, shared))
}

// Each scheme is made in a Unifier of its own, so all of them use the same names in the same way.
test "runs that differ only in a constant are told apart, and each stays small" {
  constants = ["a", "b", "c", "d", "e"]
  start = Checker { known: Unifier.new(terms) }
  var schemes = constants.map(name => start.known.scheme_of(parse("list({name})")))
  for round in 0..styled_rounds {
    schemes = List.filled_by(schemes.size, own => {
      var checker = copy start, seen = Set<Text>()
      first = checker.instance(schemes[own])
      for at, scheme in schemes {
        if at != own { _ = checker.instance(scheme) }
      }

      (both, x) = (pair(first, checker.instance(schemes[own])), checker.variable())
      checker.known.unify(x, both)
      expect held_nodes(checker.known, x, edit seen) <= 20 + 3 * round
      checker.known.scheme_of(x)
    })
  }

  for at, name in constants {
    var checker = copy start
    checker.double_from("list({name})")
    expect_alike(start.known, schemes[at], checker.known.scheme_of(parse("X{styled_rounds}")))
  }
}

test "a run stays small while its shared variable is bound further in each round" {
  environment = [parse("B0")]
  var checker = Checker { known: Unifier.new(terms) }
  var scheme = checker.known.scheme_of(parse("B0"), environment), earlier = copy scheme
  for round in 0..styled_rounds {
    both = pair(checker.instance(scheme), checker.instance(earlier))
    checker.known.unify(parse("B{round}"), parse("list(B{round + 1})"))
    earlier = replace(edit scheme, checker.known.scheme_of(both, environment))
    var seen = Set<Text>()
    expect held_nodes(checker.known, both, edit seen) <= 20 + 30 * round
  }
}
