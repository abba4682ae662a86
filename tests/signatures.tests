import random
import unify { Scheme, Unifier }
import ./model
import ./samples { random_pair, random_term, small_terms, with_slips }
import ./terms { Term, expanded, parse, terms, unifier_of }

fn uncovered_at(
  unifier: Unifier<Term, Text>,
  scheme: Scheme<Term, Text>,
  signature: Scheme<Term, Text>,
) -> List<Size>? {
  unifier.check_signature(scheme, signature) catch e { return e.path }
  none
}

fn scheme(term: Str, environment: Str = "") -> Scheme<Term, Text> {
  Unifier.new(terms).scheme_of(parse(term), environment.words().map(parse))
}

fn covers(term: Str, signature: Str) -> Text {
  unifier = Unifier.new(terms)
  found = uncovered_at(unifier, scheme(term), scheme(signature))
  expect unifier.bound_variables().is_empty()
  if found is some(path) { "not at {path}" } else { "yes" }
}

test covers {
  "fn(A, A)", "fn(int, int)"              => "yes"
  "fn(A, A)", "fn(list(B), list(B))"      => "yes"
  "fn(A, A)", "fn(A, A)"                  => "yes"
  "A", "list(A)"                          => "yes"
  "fn(int, int)", "fn(A, A)"              => "not at [0]"
  "fn(A, A)", "fn(A, B)"                  => "not at [1]"
  "fn(A, B)", "fn(A, A)"                  => "yes"
  "fn(A, B)", "fn(B, A)"                  => "yes"
  "fn(B, A)", "fn(A, B)"                  => "yes"
  "fn(A, A)", "fn(list(int), list(bool))" => "not at [1, 0]"
  "t(A)", "t(A, B)"                       => "not at []"
}

test "a shared variable is a constant until it's bound" {
  var unifier = Unifier.new(terms)
  (inferred, signature) = (scheme("fn(A, B)", "B"), scheme("fn(C, int)"))
  expect uncovered_at(unifier, inferred, signature) is some([1])
  expect unifier.get("B") is none

  unifier.unify(parse("B"), parse("int"))
  expect uncovered_at(unifier, inferred, signature) is none
}

test "a shared variable equals itself, and not a quantified one of the same name" {
  (unifier, inferred) = (Unifier.new(terms), scheme("fn(A, B)", "B"))
  expect uncovered_at(unifier, inferred, scheme("fn(B, B)", "B")) is none
  expect uncovered_at(unifier, inferred, scheme("fn(A, B)")) is some([1])
  expect uncovered_at(unifier, scheme("fn(A, B)"), inferred) is none
}

test "a scheme can be checked in another Unifier" {
  inferred = unifier_of("X = pair(A, A)").scheme_of(parse("fn(X, int)"))
  other = unifier_of("X = int; A = bool")
  expect uncovered_at(other, inferred, other.scheme_of(parse("fn(pair(X, int), X)"))) is none
  expect uncovered_at(other, inferred, other.scheme_of(parse("fn(pair(X, A), int)")))
    is some([0, 1])
}

test "a variable that the Unifier puts in a body isn't one that either scheme quantifies" {
  (unifier, sharing) = (unifier_of("B = list(A)"), scheme("fn(A, B)", "B"))
  expect uncovered_at(unifier, sharing, scheme("fn(int, list(int))")) is some([1, 0])
  expect uncovered_at(unifier, scheme("fn(A, list(A))"), sharing) is some([1, 0])
  expect uncovered_at(unifier, sharing, scheme("fn(int, list(A))", "A")) is none
  expect uncovered_at(unifier, sharing, sharing) is none
}

test "nor is it one that was bound when a scheme was made" {
  sharing = unifier_of("X = int").scheme_of(parse("fn(X, B)"), [parse("B")])
  unifier = unifier_of("B = X")
  expect uncovered_at(unifier, sharing, scheme("fn(int, int)")) is some([1])
  expect uncovered_at(unifier, scheme("fn(A, A)"), sharing) is some([1])
  expect uncovered_at(unifier, sharing, scheme("fn(int, X)", "X")) is none
}

test "a refusal says where" {
  (inferred, signature) = (scheme("fn(A, A)"), scheme("fn(A, B)"))
  var message = ""
  Unifier.new(terms).check_signature(inferred, signature) catch e { message = "{e}" }
  expect message == "the scheme doesn't cover the signature at path [1]"
}

// A scheme, and the textbook's version of it.
type Both { real: Scheme<Term, Text>, textbook: model.Scheme }

fn Both.new(unifier: Unifier<Term, Text>, term: Term, environment: [Term]) -> Both {
  Both {
    real: unifier.scheme_of(term, environment),
    textbook: model.scheme_of(term, environment, expanded(unifier)),
  }
}

fn check_every_pair(unifier: Unifier<Term, Text>, schemes: [Both]) {
  bindings = expanded(unifier)
  for first in schemes {
    for second in schemes {
      expect uncovered_at(unifier, first.real, second.real)
        == first.textbook.uncovered_at(second.textbook, bindings)
    }
  }
}

// Each term comes with Y quantified, and with Y shared.
fn small_schemes() -> List<Both> {
  (unifier, y) = (Unifier.new(terms), Term.variable("Y"))
  small_terms(3).flat_map(term => [Both(unifier, term, []), Both(unifier, term, [y])])
}

test "every small scheme covers what the textbook's does" {
  check_every_pair(unifier_of(each("", "Y = X", "Y = g(X)")), small_schemes())
}

// Names the quantified variables by their order.
fn Both.numbered_body(self) -> Term {
  names = @textbook.quantified
  @textbook.instance(
    Map.of_pairs(List.filled_by(names.size, at => (names[at], Term.variable("{at}"))))
  )
}

test "schemes cover each other just when only their quantified variables' names differ" {
  (unifier, schemes) = (Unifier.new(terms), small_schemes())
  for a in schemes {
    for b in schemes {
      is_mutual = uncovered_at(unifier, a.real, b.real) is none
        and uncovered_at(unifier, b.real, a.real) is none
      expect is_mutual == (a.numbered_body() == b.numbered_body())
    }
  }
}

// Unrelated schemes seldom get far, so these are made from a term, a special case and near misses.
test "schemes that are made between equations cover what the textbook's do" (seed: Int) {
  var rng = random.new(seed), unifier = Unifier.new(terms), schemes = List<Both>()
  (general, varied) = random_pair(edit rng)
  values = Map.of(model.variables(general).keys(), name => (name, random_term(edit rng, 2)))
  special = model.substitute(general, values)
  for term in [general, special, with_slips(edit rng, special), varied, general] {
    if rng.below(4) == 0 { unifier = Unifier.new(terms) }
    unifier.unify(random_term(edit rng, 0), random_term(edit rng, 2)) catch _ {}
    if rng.below(4) == 0 {
      unifier.unify(general, varied) catch _ {}
    }

    schemes.push(Both(unifier, term, [random_term(edit rng, 2)]))
    check_every_pair(unifier, schemes)
  }
}
