part of unify

proof fn Syntax.building_substitutes(
  self,
  graph: TermGraph<Term, Variable>,
  bindings: Map<Variable, Term>,
  values: [read Term?],
  built: Term,
) {
  require @is_lawful(), graph.is_read_by(self), values.size == graph.terms.size > 0
  require every at in 0..values.size { identical(values[at], @value_in(bindings, graph.terms[at])) }
  require graph.is_built(self, 0, values, built)
  claim @turns_into(bindings, graph.terms[0], built)

  goals = graph.terms.map(term => under(bindings, term))
  reached = graph.terms.map(_ => true)
  prove every at in 0..values.size { graph.meets_goal(self, at, values, none, goals, reached) } by {
    @equals_itself(goals[at])
    @roots_chain(graph.terms[at], graph.terms[at], graph.terms[at])
    @equality_by_parts(as_is(graph.terms[at]), goals[at])
  }

  graph.built_meets_goal(self, 0, values, none, goals, reached, built)
  @equality_is_mutual(as_is(built), goals[0])
}
