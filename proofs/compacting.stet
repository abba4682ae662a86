// Compacting the solver's bindings keeps their solutions.

part of unify

// A node's owner is a bound variable that stands for it, and its name is that variable's term.
spec fn are_owners<Term: Owned + Copy, Variable: Key + Owned + Copy>(
  graph: TermGraph<Term, Variable>,
  bindings: [Binding],
  ends: [Size],
  owners: [Size?],
  names: [read Term?],
) -> Bool {
  ends.size == owners.size == names.size == graph.terms.size and every at in 0..names.size {
    if names[at] is some(name) {
      owners[at] is some(owner)
        and ends.get(owner) == at
        and identical(name, graph.terms[owner])
        and any binding in bindings { binding.variable == owner }
    }
  }
}

// The value is the variable's end with the nodes below it named, or else another variable's name
// for that end.
spec fn Syntax.is_compact_value(
  self,
  graph: TermGraph<Term, Variable>,
  bindings: [Binding],
  ends: [Size],
  owners: [Size?],
  names: [read Term?],
  variable: Variable,
  value: Term,
) -> Bool {
  first = graph.first_uses.get(variable) else return false
  end = ends.get(first) else return false
  (any binding in bindings { binding.variable == first })
    and end < owners.size
    and if @is_lawful() {
      if owners[end] == first {
        graph.is_built_below(self, end, names, value)
      } else {
        graph.is_built(self, end, names, value)
      }
    }
}

// An owner's value only names later nodes, so this goes from the last node to the first.
proof fn Syntax.solution_makes_names_true(
  self,
  values: Map<Variable, Term>,
  graph: TermGraph<Term, Variable>,
  names: [read Term?],
  compact: Map<Variable, Term>,
  from: Int,
) {
  require @is_lawful(),
    graph.is_read_by(self),
    @solves(values, compact),
    0 <= from,
    names.size == graph.terms.size
  require every at in 0..names.size {
    if names[at] is some(name) {
      @value_in(compact, name) is some(value) and graph.is_built_below(self, at, names, value)
    }
  }

  decreases names.size - from
  claim @names_are_true(values, graph, names, from)

  if from >= names.size { return }
  @solution_makes_names_true(values, graph, names, compact, from + 1)
  if names[from] is some(name) and @value_in(compact, name) is some(value) {
    @naming_keeps_term(values, graph, names, from, value)
    @equality_chains(under(values, name), under(values, value), under(values, graph.terms[from]))
  }
}

proof fn Syntax.compacting_keeps_solutions(
  self,
  graph: TermGraph<Term, Variable>,
  bindings: [Binding],
  ends: Links,
  owners: [Size?],
  names: [read Term?],
  compact: Map<Variable, Term>,
  values: Map<Variable, Term>,
) {
  require @is_lawful(),
    graph.is_read_by(self),
    binds_variables(graph.nodes, bindings),
    are_owners(graph, bindings, ends, owners, names)
  require every binding in bindings {
    binding.value < ends.size and @value_in(compact, graph.terms[binding.variable]) is not none
  }

  require every variable, value in compact {
    @is_compact_value(graph, bindings, ends, owners, names, variable, value)
  }

  require every ids: List<Int> {
    if names_variables(ids, graph.nodes) {
      satisfies(ids, bindings)
        == every binding in bindings { equal(ids, binding.variable, ends[binding.variable]) }
    }
  }

  claim @solves(values, compact) == @solves_nodes(values, graph, bindings)

  ids = @numbering(graph, values)
  prove names_variables(ids, graph.nodes)
  if @solves(values, compact) {
    @solution_makes_names_true(values, graph, names, compact, 0)
    prove every binding in bindings { equal(ids, binding.variable, ends[binding.variable]) } by {
      @compact_value_is_end(
        graph,
        bindings,
        ends,
        owners,
        names,
        compact,
        values,
        graph.terms[binding.variable],
      )
    }
  }

  if @solves_nodes(values, graph, bindings) {
    prove every variable: Term {
      if @value_in(compact, variable) is some(value) { @unifies(values, variable, value) }
    } by {
      @compact_value_is_end(graph, bindings, ends, owners, names, compact, values, variable)
    }
  }
}

proof fn Syntax.compact_value_is_end(
  self,
  graph: TermGraph<Term, Variable>,
  bindings: [Binding],
  ends: Links,
  owners: [Size?],
  names: [read Term?],
  compact: Map<Variable, Term>,
  values: Map<Variable, Term>,
  term: Term,
) {
  require @is_lawful(),
    graph.is_read_by(self),
    @names_are_true(values, graph, names, 0),
    ends.size == names.size
  require every variable, value in compact {
    @is_compact_value(graph, bindings, ends, owners, names, variable, value)
  }

  claim if @variable_of(term) is some(variable) and compact.get(variable) is some(value) {
    graph.first_uses.get(variable) is some(first)
      and (any binding in bindings { binding.variable == first })
      and @unifies(values, term, value) == @joins(values, graph, first, ends[first])
  }

  if @variable_of(term) is some(variable)
      and compact.get(variable) is some(value)
      and graph.first_uses.get(variable) is some(first) {
    end = under(values, graph.terms[ends[first]])
    @naming_keeps_term(values, graph, names, ends[first], value)
    prove @are_equal(under(values, value), end)
    @variable_equals_itself(values, term, graph.terms[first])
    @equality_chains(under(values, term), under(values, graph.terms[first]), end)
    @equality_chains(under(values, value), end, under(values, term))
  }
}
