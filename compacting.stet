// Turns the solver's bindings, which are of nodes, into bindings of terms that stay small.

part of unify

// Turns bindings of nodes into bindings of terms, without copying any node twice. The first
// variable that's bound straight to a constructor owns it, and everything else names that variable.
// So it's the owner in later calls too, and the variables that name it never form a chain.
fn Syntax.compact_bindings(
  self,
  graph: TermGraph<Term, Variable>,
  bindings: [Binding],
) -> Map<Variable, Term> {
  spec is_valid = @is_lawful() and graph.is_read_by(self) and binds_variables(graph.nodes, bindings)

  require are_within(bindings, graph.nodes.size)
  claim terminates
  claim if is_valid {
    every variable, _ in result { graph.first_uses.has(variable) }
  }

  claim every values: Map<Variable, Term> {
    if is_valid {
      @solves(values, result) == @solves_nodes(values, graph, bindings)
    }
  }

  claim if is_valid {
    every binding in bindings { @value_in(result, graph.terms[binding.variable]) is not none }
  }

  claim if is_valid and has_no_cycle(graph.nodes, bindings) { @is_safe_to_save(graph, result) }

  ends = ends_of(graph.nodes, bindings)
  var owners = List<Size?>.filled(graph.nodes.size, none)
  var names = List<read Term?>.filled(graph.nodes.size, none)
  for binding in bindings {
    end = ends[binding.variable]
    if binding.value == end and owners[end] is none and not graph.nodes[end].is_variable() {
      owners[end] = binding.variable
      names[end] = graph.terms[binding.variable]
    }
  }

  var compact = Map<Variable, Term>()
  for done, binding in bindings {
    invariant every earlier in bindings[..done] {
      @value_in(compact, graph.terms[earlier.variable]) is not none
    }

    // Each value is its variable's end, apart from the nodes that are named.
    invariant if is_valid {
      every variable, value in compact {
        @is_compact_value(graph, bindings, ends, owners, names, variable, value)
      }
    }

    variable = @variable_of(graph.terms[binding.variable]) else panic("only variables are bound")
    end = ends[binding.variable]
    value = if owners[end] == binding.variable {
      graph.build_below(self, end, names)
    } else {
      graph.build(self, end, names)
    }

    compact[variable] = value
  }

  prove every values: Map<Variable, Term> {
    if is_valid {
      @solves(values, compact) == @solves_nodes(values, graph, bindings)
    }
  } by {
    @compacting_keeps_solutions(graph, bindings, ends, owners, names, compact, values)
  }

  proof if is_valid and has_no_cycle(graph.nodes, bindings) {
    @compacting_adds_no_cycle(Compaction { graph, bindings, ends, owners, names, compact })
  }

  compact
}
