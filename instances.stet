part of unify

// Applying the Unifier to `term` gives the scheme's body. `fresh` has the variable that took the
// place of each quantified one, in their order.
pub data Instantiation<Term: Owned, Variable: Key + Owned> {
  term: Term,
  fresh: Map<Variable, Term>,
}

// Returns an instance of the scheme. Its quantified variables take the first usable variables from
// `fresh`, and those are left unbound. To keep the term small, this may take more and bind them.
//
// `fresh` has to return another variable each time, or this panics. One is skipped if the scheme
// quantifies or shares it, or if this Unifier binds it or has it in a value. It's up to `fresh` to
// keep clear of any others that you use, including those that it gave to earlier instances.
pub fn Unifier.instantiate(
  edit self,
  scheme: Scheme<Term, Variable>,
  fresh: fn() -> Term,
) -> Instantiation<Term, Variable> {
  var supplied = Set<Variable>(), renamed = Map<Variable, Term>()
  for variable in scheme.quantified {
    renamed[variable] = @usable_variable(scheme, edit supplied, fresh).1
  }

  // The scheme's bound variables get new names too, since this Unifier may use the old ones.
  var names = copy renamed
  for variable, value in scheme.bindings {
    copied = @syntax.substitute(value, names)

    // A variable is small already, and binding another to it would make a chain.
    if @syntax.variable_of(copied) is not none {
      names[variable] = copied
    } else {
      (name, term) = @usable_variable(scheme, edit supplied, fresh)
      @bind_unused(name, copied)
      names[variable] = term
    }
  }

  Instantiation { term: @syntax.substitute(scheme.term, names), fresh: renamed }
}

// Returns the next supplied variable that isn't skipped.
fn Unifier.usable_variable(
  self,
  scheme: Scheme<Term, Variable>,
  edit supplied: Set<Variable>,
  fresh: fn() -> Term,
) -> (Variable, Term) {
  loop {
    term = fresh()
    variable = @syntax.variable_of(term) else panic("`fresh` returned a term that isn't a variable")
    if not supplied.add(variable) { panic("`fresh` returned the same variable twice") }
    is_used = scheme.quantified.has(variable)
      or scheme.shared.has(variable)
      or @bindings.has(variable)
      or @in_values.has(variable)
    if not is_used { return (variable, term) }
  }
}

// `unify` would read all the bindings that the value leads to, which makes an instance quadratic.
// A variable that's in no value needs no such occurs check.
fn Unifier.bind_unused(edit self, variable: Variable, take value: Term) {
  claim identical(@syntax, old @syntax)
  claim @bindings.get(variable) is some(bound) and identical(bound, value)
  claim every other: Variable {
    other == variable or identical(@bindings.get(other), (old @bindings).get(other))
  }

  claim every earlier in old @in_values { @in_values.has(earlier) }

  spec before = @bindings
  @in_values.extend(@syntax.variables_in(value))
  if @in_values.has(variable) { panic("a unifier has no cycle") }
  @bindings[variable] = value
  proof if @syntax.is_lawful() { @syntax.unused_adds_no_cycle(before, @bindings, @in_values) }
}
