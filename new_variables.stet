// Takes the variables that an instance needs from the caller's supply, and binds them.

part of unify

// One call's search for usable variables. It's passed along with the caller's `fresh`, which would
// be a field too if a closure could be stored.
type VariableSearch<Term: Owned + Copy, Variable: Key + Owned + Copy> {
  scheme: read Scheme<Term, Variable>,
  // All that `fresh` has given in this call, including the variables that were skipped.
  supplied: Set<Variable> = Set(),
}

// A usable variable, and the term that the supply gave for it.
type NewVariable<Term: Owned, Variable: Key + Owned> { variable: Variable, term: Term }

// Returns the next supplied variable that neither the scheme nor the Unifier uses.
fn VariableSearch.next(
  edit self,
  unifier: Unifier<Term, Variable>,
  fresh: fn() -> Term,
) -> NewVariable<Term, Variable> {
  claim unifier.syntax().variable_of(result.term) == result.variable
  claim unifier.is_new(@scheme, result.variable) and not unifier.in_use.has(result.variable)
  claim not (old @supplied).has(result.variable) and @supplied.has(result.variable)
  claim @continues(old self)

  loop {
    invariant @continues(old self)

    term = fresh()
    variable =
      unifier.syntax().variable_of(term) else panic("`fresh` returned a term that isn't a variable")
    if not @supplied.add(variable) { panic("`fresh` returned the same variable twice") }
    is_used = @scheme.quantified.has(variable)
      or @scheme.shared.has(variable)
      or unifier.bindings.has(variable)
      or unifier.in_use.has(variable)
    if not is_used { return NewVariable { variable, term } }
  }
}

// Binds the next usable variable to the value, and returns it.
fn Unifier.bind_new(
  edit self,
  take value: Term,
  edit search: VariableSearch<Term, Variable>,
  fresh: fn() -> Term,
) -> NewVariable<Term, Variable> {
  claim @extends(old self, old search) and search.continues(old search)
  claim if @syntax().is_lawful() { @equates(value, result.term) }

  new = search.next(self, fresh)
  @bind_unused(new.variable, value)
  proof if @syntax().is_lawful() { @equates_binding(new.term) }
  new
}

// `unify` would read all the bindings that the value leads to, which makes an instance quadratic.
// A variable that's in no value needs no such occurs check.
fn Unifier.bind_unused(edit self, variable: Variable, take value: Term) {
  claim identical(@syntax(), (old self).syntax())
  claim @bindings.get(variable) is some(bound) and identical(bound, value)
  claim every other: Variable {
    other == variable or identical(@bindings.get(other), (old @bindings).get(other))
  }

  claim every earlier in old @in_use { @in_use.has(earlier) }

  spec (syntax, before) = (@syntax(), @bindings)
  @in_use.extend(@syntax().variables_in(value))
  if @in_use.has(variable) { panic("a unifier has no cycle") }
  @bindings[variable] = value
  proof if syntax.is_lawful() { syntax.unused_adds_no_cycle(before, @bindings, @in_use) }
}
