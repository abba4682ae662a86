import random
import unify { Unifier }
import ./model
import ./samples { random_term }
import ./terms { parse, terms, unifier_of }

fn free_variables(equations: Str, term: Str) -> Text {
  unifier_of(equations).free_variables(parse(term)).join(", ")
}

test free_variables {
  "", "X"                                  => "X"
  "", "f(a)"                               => ""
  "X = a", "f(X)"                          => ""
  "X = f(Z, Y); Y = g(W, Z)", "t(X, U, Y)" => "Z, W, U"
  "X = f(Z, Y); Y = g(W, Z)", "f(a)"       => ""
  "X = Y; Y = Z", "f(X, U, Z)"             => "Z, U"
  // The order is from left to right, and not from the top down.
  "", "f(g(g(X)), Y, g(Z), X)"             => "X, Y, Z"
}

test "the free variables are those of the applied term, in order" (seed: Int) {
  var rng = random.new(seed), unifier = Unifier.new(terms)
  for _ in 0..20 {
    unifier.unify(random_term(edit rng, 0), random_term(edit rng, 2)) catch _ {}
    term = random_term(edit rng, 3)
    expect unifier.free_variables(term) == model.variables(unifier.apply(term)).keys()
  }
}
