// Skipping a link in a chain of variables keeps the solutions, and makes no cycle.

part of unify

// The variable was bound to another, and now has that one's value. Nothing else has changed.
spec fn Syntax.skips_link(
  self,
  before: Map<Variable, Term>,
  after: Map<Variable, Term>,
  variable: Variable,
) -> Bool {
  before.get(variable) is some(next)
    and @value_in(before, next) is some(further)
    and after.get(variable) is some(value)
    and identical(value, further)
    and every other: Variable {
      other == variable or identical(after.get(other), before.get(other))
    }
}

proof fn Syntax.skipping_is_safe(
  self,
  before: Map<Variable, Term>,
  after: Map<Variable, Term>,
  variable: Variable,
) {
  require @is_lawful(), @skips_link(before, after, variable)
  claim if @is_acyclic(before) { @is_acyclic(after) }
  claim every values: Map<Variable, Term> { @solves(values, after) == @solves(values, before) } by {
    @skipping_keeps_solutions(before, after, variable, values)
  }

  if @is_acyclic(before) {
    prove every term: Term { @ends(after, term) } by {
      prove every depth: Depth {
        if @ends_within(before, term, depth.levels) { @ends(after, term) }
      } by {
        @skipping_ends_sooner(before, after, variable, term, depth.levels)
      }
    }
  }
}

proof fn Syntax.skipping_ends_sooner(
  self,
  before: Map<Variable, Term>,
  after: Map<Variable, Term>,
  variable: Variable,
  term: Term,
  levels: Int,
) {
  require @skips_link(before, after, variable), @ends_within(before, term, levels)
  decreases levels
  claim @ends_within(after, term, levels)

  if @value_in(after, term) is some(value) {
    if @variable_of(term) == variable { @ends_within_more(before, value, levels - 2, levels - 1) }

    @skipping_ends_sooner(before, after, variable, value, levels - 1)
  } else {
    prove every index in 0..@arity(term) {
      @ends_within(after, @child(term, index), levels - 1)
    } by {
      @skipping_ends_sooner(before, after, variable, @child(term, index), levels - 1)
    }
  }
}

proof fn Syntax.skipping_keeps_solutions(
  self,
  before: Map<Variable, Term>,
  after: Map<Variable, Term>,
  variable: Variable,
  values: Map<Variable, Term>,
) {
  require @is_lawful(), @skips_link(before, after, variable)
  claim @solves(values, after) == @solves(values, before)

  (next, further) = (before[variable], after[variable])
  if @solves(values, before) {
    prove every term: Term {
      if @value_in(after, term) is some(value) { @unifies(values, term, value) }
    } by {
      @equality_chains(under(values, term), under(values, next), under(values, further))
    }
  }

  // The variable that's skipped keeps its own binding, so the old link follows from the new one.
  if @solves(values, after) {
    prove every term: Term {
      if @value_in(before, term) is some(value) { @unifies(values, term, value) }
    } by {
      @equality_chains(under(values, term), under(values, next), under(values, further))
    }
  }
}
