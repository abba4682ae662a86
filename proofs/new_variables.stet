// How the claims describe an instance's search for variables, and what it may bind.

part of unify

// It's the same search, further on.
spec fn VariableSearch.continues(self, before: VariableSearch<Term, Variable>) -> Bool {
  identical(@scheme, before.scheme) and every earlier in before.supplied { @supplied.has(earlier) }
}

// This has bound only variables that the search could still find, and all that's in use still is.
spec fn Unifier.extends(
  self,
  before: Unifier<Term, Variable>,
  search: VariableSearch<Term, Variable>,
) -> Bool {
  identical(@syntax(), before.syntax()) and every variable: Variable {
    (if before.in_use.has(variable) { @in_use.has(variable) })
      and (identical(@bindings.get(variable), before.bindings.get(variable))
        or before.could_take(search, variable))
  }
}

spec fn Unifier.could_take(
  self,
  search: VariableSearch<Term, Variable>,
  variable: Variable,
) -> Bool {
  not (search.scheme.has_in_body(variable)
    or @bindings.has(variable)
    or @in_use.has(variable)
    or search.supplied.has(variable))
}

spec fn Unifier.are_supplied_and_free(
  self,
  renamed: Map<Variable, Term>,
  supplied: Set<Variable>,
) -> Bool {
  every variable: Variable {
    if renamed.get(variable) is some(term) {
      @syntax().variable_of(term) is some(new) and supplied.has(new) and not @bindings.has(new)
    }
  }
}
