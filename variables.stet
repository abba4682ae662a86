// Finds a term's variables, without building the term that a Unifier would make of it.

part of unify

// Lists the variables that `apply` would leave in the term, each once, in the order that they first
// appear from left to right. It reads each binding that the term leads to once.
pub fn Unifier.free_variables(self, term: Term) -> List<Variable> {
  claim every variable: Variable {
    result.has(variable) == @syntax().is_free_in(@bindings, term, variable)
  }

  claim result.all_distinct(variable => variable)

  @syntax().reach(@bindings, @syntax().variables_in(term)).free.into_list()
}

// Lists each occurrence of a variable in the term as it's written, from left to right.
fn Syntax.variables_in(self, term: Term) -> List<Variable> {
  claim every variable: Variable { result.has(variable) == @mentions(term, variable) }

  var found = List<Variable>(), pending: List<read Term> = [term]
  loop {
    invariant every variable: Variable {
      @mentions(term, variable)
        == (found.has(variable) or any rest in pending { @mentions(rest, variable) })
    }

    next = pending.pop() else break
    proof @variables_by_parts(next)
    if @variable_of(next) is some(variable) {
      found.push(variable)
    } else {
      var children = @children_of(next)
      children.reverse()
      prove every variable: Variable {
        @mentions(next, variable) == any child in children { @mentions(child, variable) }
      }

      pending.append(children)
    }
  }

  found
}

// The variables that some others lead to, and those themselves.
type Reached<Variable: Key + Owned + Copy> {
  // These are in the order that they first appear, from left to right.
  free: Set<Variable>,
  // Each of these comes after those in its value.
  bound: Set<Variable>,
}

// A bound variable is visited twice: before the variables in its value, and after them.
type Visit<Variable> { variable: Variable, is_second: Bool = false }

fn Syntax.reach(self, bindings: Map<Variable, Term>, roots: [Variable]) -> Reached<Variable> {
  claim every variable: Variable {
    result.free.has(variable) == @is_free_under_any(bindings, roots, variable)
  }

  claim result.is_closed(self, bindings) and every root in roots { result.has(root) }

  var free = Set<Variable>(), bound = Set<Variable>(), entered = Set<Variable>()
  var pending = List<Visit<Variable>>()
  push_visits(edit pending, roots)
  loop {
    // Nothing is found that the roots don't lead to.
    invariant every found in free { @is_free_under_any(bindings, roots, found) }
    invariant every rest in pending { @adds_nothing(bindings, roots, rest.variable) }

    // What's been met is finished or waiting, and a value's variables wait above its second visit.
    invariant Reached { free, bound }.is_closed(self, bindings)
    invariant every root in roots {
      Reached { free, bound }.has(root) or waits_from(pending, 0, root)
    }

    invariant Reached { free, bound }.will_finish(self, bindings, pending)

    visit = pending.pop() else break
    variable = visit.variable
    value = bindings.get(variable) else {
      free.add(variable)
      continue
    }

    if visit.is_second {
      bound.add(variable)
    } else if not bound.has(variable) {
      if not entered.add(variable) { panic("a unifier has no cycle") }
      proof @value_adds_nothing(bindings, roots, variable)
      pending.push(Visit { variable, is_second: true })
      push_visits(edit pending, @variables_in(value))
    }
  }

  proof Reached { free, bound }.has_all_free(self, bindings)
  Reached { free, bound }
}

// The first variable goes last, so that it's the next to be taken.
fn push_visits<Variable: Key + Owned + Copy>(
  edit pending: List<Visit<Variable>>,
  variables: [Variable],
) {
  claim pending.size == old pending.size + variables.size
  claim every at in 0..old pending.size { identical(pending[at], (old pending)[at]) }
  claim every at in old pending.size..pending.size {
    not pending[at].is_second and variables.has(pending[at].variable)
  }

  claim every variable in variables { waits_from(pending, old pending.size, variable) }

  for variable in reverse variables { pending.push(Visit { variable }) }
}
