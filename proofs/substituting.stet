// What it means to build a term with replacements: values for variables, or variables for parts.

part of unify

proof fn Syntax.building_substitutes(
  self,
  graph: TermGraph<Term, Variable>,
  bindings: Map<Variable, Term>,
  values: [read Term?],
  built: Term,
) {
  require @is_lawful(), graph.is_read_by(self), values.size == graph.terms.size > 0
  require every at in 0..values.size { identical(values[at], @value_in(bindings, graph.terms[at])) }
  require graph.is_built(self, 0, values, built)
  claim @turns_into(bindings, graph.terms[0], built)

  goals = graph.terms.map(term => under(bindings, term))
  reached = graph.terms.map(_ => true)
  prove every at in 0..values.size { graph.meets_goal(self, at, values, none, goals, reached) } by {
    @equals_itself(goals[at])
    @roots_chain(graph.terms[at], graph.terms[at], graph.terms[at])
    @equality_by_parts(as_is(graph.terms[at]), goals[at])
  }

  graph.built_meets_goal(self, 0, values, none, goals, reached, built)
  @equality_is_mutual(as_is(built), goals[0])
}

// Under `values`, each node from this one on is equal to its name.
spec fn Syntax.names_are_true(
  self,
  values: Map<Variable, Term>,
  graph: TermGraph<Term, Variable>,
  names: [read Term?],
  from: Int,
) -> Bool {
  names.size == graph.terms.size and every at in max(from, 0)..names.size {
    if names[at] is some(name) { @unifies(values, name, graph.terms[at]) }
  }
}

// So putting the names in place of their nodes changes nothing that `values` could tell.
proof fn Syntax.naming_keeps_term(
  self,
  values: Map<Variable, Term>,
  graph: TermGraph<Term, Variable>,
  names: [read Term?],
  at: Int,
  term: Term,
) {
  require @is_lawful(),
    graph.is_read_by(self),
    0 <= at < graph.terms.size,
    @names_are_true(values, graph, names, at + 1)
  claim if graph.is_built_below(self, at, names, term) { @unifies(values, term, graph.terms[at]) }

  if not graph.is_built_below(self, at, names, term) { return }
  goals = graph.terms.map(part => under(values, part))
  reached = graph.terms.map(_ => true)
  prove every other in 0..goals.size {
    graph.passes_goal_down(self, other, values, goals, reached)
  } by {
    @equals_itself(goals[other])
  }

  graph.built_below_meets_goal(self, at, names, values, goals, reached, term)
}
