// Runs of lets, in which each scheme is made from instances of earlier ones.

import unify { Scheme, Unifier }
import ./terms { Term, parse, terms }

const rounds = 200

// One supply carries on from call to call.
type Checker { known: Unifier<Term, Text>, supplied: Int = 0 }

fn next_variable(edit supplied: Int) -> Term {
  supplied += 1
  :variable("V{supplied}")
}

fn Checker.variable(edit self) -> Term { next_variable(edit @supplied) }

fn Checker.instance(edit self, scheme: Scheme<Term, Text>) -> Term {
  @known.instantiate(scheme, () => next_variable(edit @supplied)).term
}

// Returns what an instance of a function's scheme gives for a `bool`.
fn Checker.called(edit self, scheme: Scheme<Term, Text>) -> Term {
  (called, returned) = (@instance(scheme), @variable())
  @known.unify(called, function(parse("bool"), returned))
  returned
}

// Makes each of X1 to X200 a pair of the one before it.
fn Checker.double_from(edit self, first: Str) {
  @known.unify(parse("X0"), parse(first))
  for at in 0..rounds {
    @known.unify(parse("X{at + 1}"), parse("pair(X{at}, X{at})"))
  }
}

fn pair(take first: Term, take second: Term) -> Term { :node("pair", [first, second]) }

fn function(take from: Term, take to: Term) -> Term { :node("fn", [from, to]) }

fn expect_alike(known: Unifier<Term, Text>, a: Scheme<Term, Text>, b: Scheme<Term, Text>) {
  expect known.check_signature(a, b) succeeds
  expect known.check_signature(b, a) succeeds
}

test "a run of `let x = (x, x)` leaves few bindings" {
  first = each("int", "B")
  environment = [parse("B")]
  var checker = Checker { known: Unifier.new(terms) }
  var scheme = checker.known.scheme_of(parse(first), environment)
  for _ in 0..rounds {
    (both, x) = (pair(checker.instance(scheme), checker.instance(scheme)), checker.variable())
    checker.known.unify(x, both)
    scheme = checker.known.scheme_of(x, environment)
    expect checker.known.bound_variables().size <= 2000
  }

  checker.double_from(first)
  expect_alike(checker.known, scheme, checker.known.scheme_of(parse("X{rounds}"), environment))
}

test "so does a run of functions whose results have no quantified variable" {
  var checker = Checker { known: Unifier.new(terms) }
  var scheme = checker.known.scheme_of(parse("fn(A, int)"))
  for _ in 0..rounds {
    (both, c) = (pair(checker.called(scheme), checker.called(scheme)), checker.variable())
    scheme = checker.known.scheme_of(function(c, both))
    expect scheme.quantified_variables().map(name => Term.variable(name)) == [c]
    expect checker.known.bound_variables().size <= 2000
  }

  checker.double_from("int")
  expect_alike(checker.known, scheme, checker.known.scheme_of(parse("fn(A, X{rounds})")))
}
