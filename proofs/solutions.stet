// General facts about the substitutions that solve some bindings, or a Unifier.

part of unify

proof fn Syntax.solution_joins(
  self,
  values: Map<Variable, Term>,
  bindings: Map<Variable, Term>,
  variable: Term,
) {
  claim if @solves(values, bindings) and @value_in(bindings, variable) is some(value) {
    @unifies(values, variable, value)
  }
}

proof fn Unifier.value_stands_in(self, term: Term, variable: Term, value: Term) {
  require @syntax().value_in(@bindings, variable) is some(bound) and identical(bound, value)
  claim every values: Map<Variable, Term> {
    if @syntax().is_lawful()
        and @is_solved_by(values)
        and @syntax().unifies(values, term, variable) {
      @syntax().unifies(values, term, value)
    }
  } by {
    @syntax().equality_chains(under(values, term), under(values, variable), under(values, value))
  }
}

proof fn Unifier.solutions_solve(self, parts: Map<Variable, Term>) {
  require every variable: Variable {
    if parts.has(variable) { identical(@bindings.get(variable), parts.get(variable)) }
  }

  claim every values: Map<Variable, Term> {
    if @is_solved_by(values) { @syntax().solves(values, parts) }
  }
}

// Every special case of this Unifier makes the two terms equal.
spec fn Unifier.equates(self, a: Term, b: Term) -> Bool {
  opaque

  every values: Map<Variable, Term> {
    if @is_solved_by(values) { @syntax().unifies(values, a, b) }
  }
}

proof fn Unifier.equates_itself(self, term: Term) {
  require @syntax().is_lawful()
  claim @equates(term, term)
  claim every values: Map<Variable, Term> { @syntax().unifies(values, term, term) }

  prove every values: Map<Variable, Term> { @syntax().unifies(values, term, term) } by {
    @syntax().equals_itself(under(values, term))
  }
}

proof fn Unifier.equates_binding(self, stand_in: Term) {
  require @syntax().is_lawful()
  claim if @syntax().value_in(@bindings, stand_in) is some(value) { @equates(value, stand_in) }

  if @syntax().value_in(@bindings, stand_in) is some(value) {
    prove every values: Map<Variable, Term> {
      if @is_solved_by(values) { @syntax().unifies(values, value, stand_in) }
    } by {
      @syntax().equality_is_mutual(under(values, stand_in), under(values, value))
    }
  }
}

proof fn Unifier.equations_chain(self, before: Unifier<Term, Variable>, a: Term, b: Term, c: Term) {
  require @syntax().is_lawful(), identical(@syntax(), before.syntax())
  require before.equates(a, b), @equates(b, c)
  require every variable: Variable {
    if before.bindings.has(variable) {
      identical(@bindings.get(variable), before.bindings.get(variable))
    }
  }

  claim @equates(a, c)

  prove every values: Map<Variable, Term> {
    if @is_solved_by(values) { @syntax().unifies(values, a, c) }
  } by {
    @solutions_solve(before.bindings)
    @syntax().equality_chains(under(values, a), under(values, b), under(values, c))
  }
}
