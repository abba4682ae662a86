// Unifies, matches and generalises terms of any tree-shaped type.
//
// Describe your type with a Syntax, and call its methods. Nothing here recurses, so a term can be
// as deep as memory allows.

pub module

must only panic explicitly

part applying, chains, compacting, copies, fixed_parts, generalising, held_syntax, instances, laws
part matching, meaning, new_variables, renamings, schemes, signatures, solving, unifier, unifying
part variables
part proofs/accepting, proofs/acyclic, proofs/applying, proofs/chains, proofs/compacting
part proofs/depths, proofs/equality, proofs/fixed_parts, proofs/generalising, proofs/instances
part proofs/matching, proofs/new_variables, proofs/numbering, proofs/reading, proofs/refusing
part proofs/scopes, proofs/signatures, proofs/solutions, proofs/substituting, proofs/unifying
part proofs/variables

import fnv
import ./cycles { count_parents, has_no_cycle, leads_down, occurs_in, parents_first, steps_rise }
import ./nodes {
  Binding, Links, Node, Nodes, are_ends_of, are_links_of, are_within, binds_variables, ends_of,
  equal, has_first_uses, is_forest, links_of, names_variables, satisfies,
}
import ./pair_walk { Difference, PairWalk, find_difference }
import ./solver {
  Frame, child, children_equal, equal_by_parts, is_ground, is_unifier, leads_to, parts_are_equal,
  same_shape, take_values_from,
}
import ./term_graph { TermGraph }

// Says how to take your terms apart and put them together. A Variable is whatever tells your
// variables apart, such as a name or a number.
pub data Syntax<Term: Owned + Copy, Variable: Key + Owned + Copy> {
  // Returns none if the term isn't a variable. The other functions are never given a variable as
  // the term to look at.
  variable_of: fn(Term) -> Variable?,
  // Whether two terms are equal apart from their children. It has to be an equivalence, and may
  // ignore what doesn't matter, such as a source position. It needn't count the children.
  same_constructor: fn(Term, Term) -> Bool,
  // Lends the term's children, always in the same order. Children are paired by position, so named
  // fields have to be put in one order, such as that of their names.
  children_of: fn(Term) -> List<read Term>,
  // Returns a term like this one, with other children. It's given as many as the term has, in the
  // order of `children_of`, and isn't called for a term that has none. It should move the children,
  // as with `children.remove(0)`. Copying them, as `children[0]` does, is lawful, but makes each
  // call quadratic in a term's depth.
  rebuild: fn(Term, take List<Term>) -> Term,
  // Names a term's constructor, so that `generalise` and `instantiate` can look subterms up instead
  // of comparing each with the others. Terms with the same constructor must have the same label.
  // Others may too.
  label_of: (fn(Term) -> Text)? = none,
}

// The position of a child at each level, from the root down. The root's own path is empty.
pub type TermPath = List<Size>

// Replaces the bound variables all at once. What's put in isn't searched again, so this can swap
// two variables, or turn X into f(X).
pub fn Syntax.substitute(self, term: Term, bindings: Map<Variable, Term>) -> Term {
  claim if @is_lawful() { @turns_into(bindings, term, result) }

  no_bindings = Map<Variable, Term>()
  graph = TermGraph.of(self, [term], no_bindings)
  values = List<read Term?>.filled_by(
    graph.terms.size,
    at => bindings.get(try @variable_of(graph.terms[at])),
  )
  built = graph.build(self, 0, values)
  proof if @is_lawful() { @building_substitutes(graph, bindings, values, built) }
  built
}
