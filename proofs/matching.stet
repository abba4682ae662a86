part of unify

// `values` turns each variable that has been matched into the term that it matched.
spec fn Syntax.keeps_to(
  self,
  values: Map<Variable, Term>,
  matched: Map<Variable, read Term>,
) -> Bool {
  opaque

  every term: Term {
    if @variable_of(term) is some(variable) and matched.get(variable) is some(value) {
      @turns_into(values, term, value)
    }
  }
}

proof fn Syntax.first_match_is_kept(
  self,
  before: Map<Variable, read Term>,
  after: Map<Variable, read Term>,
  name: Variable,
  term: Term,
  found: Term,
) {
  require @variable_of(term) == name,
    not before.has(name),
    after.get(name) is some(added) and identical(added, found)
  require every other: Variable {
    other == name or identical(after.get(other), before.get(other))
  }

  claim every values: Map<Variable, Term> {
    if @is_lawful() {
      @keeps_to(values, after) == (@keeps_to(values, before) and @turns_into(values, term, found))
    }
  }
}

proof fn Syntax.repeat_has_to_be_equal(
  self,
  matched: Map<Variable, read Term>,
  term: Term,
  earlier: Term,
  found: Term,
) {
  require @variable_of(term) is some(variable)
    and matched.get(variable) is some(value)
    and identical(value, earlier)
  claim every values: Map<Variable, Term> {
    if @is_lawful() and @keeps_to(values, matched) {
      @turns_into(values, term, found) == @are_equal(as_is(earlier), as_is(found))
    }
  } by {
    @equality_chains(under(values, term), as_is(earlier), as_is(found))
  }
}

proof fn Syntax.copy_keeps_to(
  self,
  values: Map<Variable, Term>,
  matched: Map<Variable, read Term>,
) {
  require @is_lawful(),
    every variable, value in matched {
      values.get(variable) is some(copied) and identical(copied, value)
    }

  claim @keeps_to(values, matched)

  prove every term: Term {
    if @variable_of(term) is some(variable) and matched.get(variable) is some(value) {
      @turns_into(values, term, value)
    }
  } by {
    @equals_itself(under(values, term))
  }
}

proof fn Syntax.paths_join(self, whole: Term, path: [Size], part: Term, rest: [Size]) {
  require @is_at(whole, path, part)
  decreases rest.size
  claim identical(@subterm(whole, path + rest), @subterm(part, rest))

  if rest.size == 0 { return }
  @paths_join(whole, path, part, rest[..rest.size - 1])
}
