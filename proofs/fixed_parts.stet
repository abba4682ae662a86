// Reusing or binding a part changes nothing that a special case of the Unifier could tell.

part of unify

// Every special case of this Unifier makes the two terms equal.
spec fn Unifier.equates(self, a: Term, b: Term) -> Bool {
  opaque

  every values: Map<Variable, Term> {
    if @is_solved_by(values) { @syntax().unifies(values, a, b) }
  }
}

// It's the same search, further on.
spec fn VariableSearch.continues(self, before: VariableSearch<Term, Variable>) -> Bool {
  identical(@scheme, before.scheme) and every earlier in before.supplied { @supplied.has(earlier) }
}

// This has bound only variables that the search could still find, and all that's in use still is.
spec fn Unifier.extends(
  self,
  before: Unifier<Term, Variable>,
  search: VariableSearch<Term, Variable>,
) -> Bool {
  identical(@syntax(), before.syntax()) and every variable: Variable {
    (if before.in_use.has(variable) { @in_use.has(variable) })
      and (identical(@bindings.get(variable), before.bindings.get(variable))
        or before.could_take(search, variable))
  }
}

spec fn Unifier.could_take(
  self,
  search: VariableSearch<Term, Variable>,
  variable: Variable,
) -> Bool {
  not (search.scheme.has_in_body(variable)
    or @bindings.has(variable)
    or @in_use.has(variable)
    or search.supplied.has(variable))
}

proof fn Unifier.equates_itself(self, term: Term) {
  require @syntax().is_lawful()
  claim @equates(term, term)
  claim every values: Map<Variable, Term> { @syntax().unifies(values, term, term) }

  prove every values: Map<Variable, Term> { @syntax().unifies(values, term, term) } by {
    @syntax().equals_itself(under(values, term))
  }
}

proof fn Unifier.equates_binding(self, stand_in: Term) {
  require @syntax().is_lawful()
  claim if @syntax().value_in(@bindings, stand_in) is some(value) { @equates(value, stand_in) }

  if @syntax().value_in(@bindings, stand_in) is some(value) {
    prove every values: Map<Variable, Term> {
      if @is_solved_by(values) { @syntax().unifies(values, value, stand_in) }
    } by {
      @syntax().equality_is_mutual(under(values, stand_in), under(values, value))
    }
  }
}

proof fn Unifier.keeps_equations(self, before: Unifier<Term, Variable>) {
  require identical(@syntax(), before.syntax()), identical(@bindings, before.bindings)
  claim every a: Term, b: Term {
    if before.equates(a, b) { @equates(a, b) }
  }
}

proof fn Unifier.equations_chain(self, before: Unifier<Term, Variable>, a: Term, b: Term, c: Term) {
  require @syntax().is_lawful(), identical(@syntax(), before.syntax())
  require before.equates(a, b), @equates(b, c)
  require every variable: Variable {
    if before.bindings.has(variable) {
      identical(@bindings.get(variable), before.bindings.get(variable))
    }
  }

  claim @equates(a, c)

  prove every values: Map<Variable, Term> {
    if @is_solved_by(values) { @syntax().unifies(values, a, c) }
  } by {
    @solutions_solve(before.bindings)
    @syntax().equality_chains(under(values, a), under(values, b), under(values, c))
  }
}

proof fn Unifier.solutions_solve(self, parts: Map<Variable, Term>) {
  require every variable: Variable {
    if parts.has(variable) { identical(@bindings.get(variable), parts.get(variable)) }
  }

  claim every values: Map<Variable, Term> {
    if @is_solved_by(values) { @syntax().solves(values, parts) }
  }
}

spec fn Syntax.unifies_all(
  self,
  values: Map<Variable, Term>,
  pairs: [(read Term, read Term)],
) -> Bool {
  every pair in pairs { @unifies(values, pair.0, pair.1) }
}

spec fn Syntax.unifies_children(
  self,
  values: Map<Variable, Term>,
  a: Term,
  b: Term,
  count: Int,
) -> Bool {
  every index in 0..count { @unifies(values, @child(a, index), @child(b, index)) }
}

// `x` and `y` can stand in for `a` and `b`, and unify if their roots and their children do.
proof fn Unifier.pair_unifies_by_parts(self, a: Term, b: Term, x: Term, y: Term) {
  require @syntax().is_lawful(),
    every values: Map<Variable, Term> {
      if @is_solved_by(values) {
        @syntax().unifies(values, a, x) and @syntax().unifies(values, b, y)
      }
    }

  claim every values: Map<Variable, Term> {
    if @is_solved_by(values) {
      @syntax().unifies(values, a, b) == @syntax().unifies(values, x, y)
    }
  } by {
    @syntax().equality_chains(under(values, a), under(values, x), under(values, b))
    @syntax().equality_chains(under(values, b), under(values, y), under(values, x))
  }

  claim every values: Map<Variable, Term> {
    if @syntax().same_root(x, y) and @syntax().unifies_children(values, x, y, @syntax().arity(x)) {
      @syntax().unifies(values, x, y)
    }
  } by {
    @syntax().equals_itself(under(values, x))
    @syntax().equality_by_parts(under(values, x), under(values, x))
    @syntax().equality_by_parts(under(values, x), under(values, y))
  }
}

spec fn Syntax.stands_for(self, parts: Map<Variable, Term>, stand_in: Term, part: Term) -> Bool {
  @value_in(parts, stand_in) is some(value) and identical(value, part)
}
