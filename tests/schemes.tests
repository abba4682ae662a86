import random
import unify { Scheme, Unifier }
import ./model
import ./samples { random_term }
import ./terms { Term, expanded, parse, terms, unifier_of }

fn quantified(equations: Str, term: Str, environment: Str) -> Text {
  scheme = unifier_of(equations).scheme_of(parse(term), environment.words().map(parse))
  scheme.quantified_variables().join(", ")
}

test quantified {
  "X = f(Z, Y); Y = g(W, Z)", "f(a)", ""         => ""
  "", "fn(A, A)", ""                             => "A"
  "P = list(B); T = fn(C, pair(B, A))", "T", "P" => "C, A"
  "V1 = list(V2)", "t(V3, V4, A)", "V4"          => "V3, A"
  "", "t(A, B, C)", "C list(A)"                  => "B"
  "A = B", "fn(B, C)", "A"                       => "C"
}

test "a scheme's free variables follow later bindings" {
  var unifier = Unifier.new(terms)
  scheme = unifier.scheme_of(parse("fn(A, B)"), [parse("B")])
  expect scheme.free_variables(unifier) == ["B"]

  unifier.unify(parse("B"), parse("list(A)"))
  expect scheme.free_variables(unifier) == ["A"]

  unifier.unify(parse("A"), parse("int"))
  expect scheme.free_variables(unifier).is_empty()
  expect scheme.free_variables(Unifier.new(terms)) == ["B"]
}

test "a scheme in the environment holds back its free variables, and not those that it quantifies" {
  var unifier = Unifier.new(terms)
  schemes = [unifier.scheme_of(parse("fn(A, B)"), [parse("B")])]
  term = parse("t(A, B, C)")
  expect unifier.scheme_of(term, schemes: schemes).quantified_variables() == ["A", "C"]

  unifier.unify(parse("B"), parse("list(A)"))
  expect unifier.scheme_of(term, schemes: schemes).quantified_variables() == ["C"]
}

test "schemes that are made between equations are the textbook's" (seed: Int) {
  var rng = random.new(seed), unifier = Unifier.new(terms)
  var schemes = List<Scheme<Term, Text>>(), expected = List<model.Scheme>()
  for _ in 0..20 {
    if rng.below(8) == 0 { unifier = Unifier.new(terms) }
    unifier.unify(random_term(edit rng, 0), random_term(edit rng, 2)) catch _ {}

    term = random_term(edit rng, 3)
    environment = List.filled_by(rng.below(3), _ => random_term(edit rng, 1))
    in_scope = rng.below(3)
    bodies = expected.last_items(in_scope).map(scheme => scheme.body)
    schemes.push(unifier.scheme_of(term, environment, schemes.last_items(in_scope)))
    expected.push(model.scheme_of(term, environment + bodies, expanded(unifier)))

    for at in [schemes.size - 1, rng.below(schemes.size)] {
      expect schemes[at].quantified_variables() == expected[at].quantified
      expect schemes[at].free_variables(unifier) == expected[at].free_variables(expanded(unifier))
    }
  }
}
