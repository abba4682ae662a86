// Finds a term's variables, without building the term that a Unifier would make of it.

part of unify

// Lists the variables that `apply` would leave in the term, each once, in the order that they first
// appear from left to right. It reads each binding that the term leads to once.
pub fn Unifier.free_variables(self, term: Term) -> List<Variable> {
  @syntax.reach(@bindings, @syntax.variables_in(term)).free.into_list()
}

// Lists each occurrence of a variable in the term as it's written, from left to right.
fn Syntax.variables_in(self, term: Term) -> List<Variable> {
  var found = List<Variable>(), pending: List<read Term> = [term]
  while pending.pop() is some(next) {
    if @variable_of(next) is some(variable) {
      found.push(variable)
    } else {
      for child in reverse @children_of(next) { pending.push(child) }
    }
  }

  found
}

// The variables that some others lead to, and those themselves.
type Reached<Variable: Key + Owned + Copy> {
  // These are in the order that they first appear, from left to right.
  free: Set<Variable>,
  // Each of these comes after those in its value.
  bound: Set<Variable>,
}

// A bound variable is visited twice: before the variables in its value, and after them.
type Visit<Variable> { variable: Variable, is_second: Bool = false }

fn Syntax.reach(self, bindings: Map<Variable, Term>, roots: [Variable]) -> Reached<Variable> {
  var free = Set<Variable>(), bound = Set<Variable>(), entered = Set<Variable>()
  var pending = List<Visit<Variable>>()
  push_visits(edit pending, roots)
  while pending.pop() is some(visit) {
    variable = visit.variable
    value = bindings.get(variable) else {
      free.add(variable)
      continue
    }

    if visit.is_second {
      bound.add(variable)
    } else if not bound.has(variable) {
      if not entered.add(variable) { panic("a unifier has no cycle") }
      pending.push(Visit { variable, is_second: true })
      push_visits(edit pending, @variables_in(value))
    }
  }

  Reached { free, bound }
}

// The first variable goes last, so that it's the next to be taken.
fn push_visits<Variable: Owned + Copy>(edit pending: List<Visit<Variable>>, variables: [Variable]) {
  for variable in reverse variables { pending.push(Visit { variable }) }
}
