// Pairs of terms to try. They use few names, so that variables repeat and constructors meet.

import random
import ./terms { Term }

// Returns every term of at most `size` nodes over X, Y, a, b, g with one child and f with two.
pub fn small_terms(size: Int) -> List<Term> {
  if size < 1 { return [] }
  var all: List<Term> = [:variable("X"), :variable("Y"), :node("a", []), :node("b", [])]
  for child in small_terms(size - 1) { all.push(:node("g", [child])) }
  for first in small_terms(size - 2) {
    for second in small_terms(size - 1 - node_count(first)) {
      all.push(:node("f", [first, second]))
    }
  }

  all
}

fn node_count(term: Term) -> Int {
  if term is :node(_, children) { 1 + children.sum(node_count) } else { 1 }
}

// Unrelated terms nearly always clash at the root, so these are two variations on one term.
pub fn random_pair(edit rng: random.Rng) -> (Term, Term) {
  var parts = List<Term>()
  for _ in 0..1 + rng.below(5) { parts.push(random_term(edit rng, 3)) }
  base = Term.node("t", parts)
  left = vary(edit rng, base)
  (left, if rng.below(4) == 0 { base } else { vary(edit rng, base) })
}

fn random_variable(edit rng: random.Rng) -> Term {
  :variable(["U", "V", "W", "X", "Y", "Z"][rng.below(6)])
}

// f may have one, two or three children.
pub fn random_term(edit rng: random.Rng, depth: Int) -> Term {
  if depth == 0 or rng.below(3) == 0 {
    return if rng.below(2) == 0 {
      random_variable(edit rng)
    } else {
      :node(["a", "a", "b"][rng.below(3)], [])
    }
  }

  var children = List<Term>()
  for _ in 0..[1, 1, 1, 2, 2, 3][rng.below(6)] { children.push(random_term(edit rng, depth - 1)) }
  :node(["f", "f", "f", "g"][rng.below(4)], children)
}

fn vary(edit rng: random.Rng, term: Term) -> Term {
  :node(name, children) = term else return term
  var varied = List<Term>()
  for child in children {
    varied.push(match rng.below(20) {
      0 => random_term(edit rng, 2)
      1..=4 => random_variable(edit rng)
      else => vary(edit rng, child)
    })
  }

  :node(name, varied)
}

// Replaces about one leaf in six, and leaves the constructors above the leaves alone.
pub fn with_slips(edit rng: random.Rng, term: Term) -> Term {
  if term is :node(name, children) and not children.is_empty() {
    :node(name, children.map(child => with_slips(edit rng, child)))
  } else if rng.below(6) == 0 {
    random_term(edit rng, 1)
  } else {
    term
  }
}
