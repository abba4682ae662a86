// Solves an equation, by handing its graph to the solver and turning the answer back into terms.

part of unify

// The place where an equation can't be solved, and what its two terms have there.
type Obstacle<Term: Owned> { path: TermPath, left: Term, right: Term }

// Returns the bindings that make the terms equal, or else an obstacle and those that came before
// it. Either way, they include the `known` ones that the terms lead to.
fn Syntax.solve_equation(
  self,
  known: Map<Variable, Term>,
  left: Term,
  right: Term,
) -> (Map<Variable, Term>, Obstacle<Term>?) {
  claim if @is_lawful() and result.1 is none { @adds_equation(known, result.0, left, right) }
  claim if @is_lawful() and result.1 is some(obstacle) {
    @is_acyclic(result.0)
      and @is_in_the_way(obstacle, result.0, left, right)
      and every values: Map<Variable, Term> {
        not (@solves(values, known) and @unifies(values, left, right))
      }
  }

  graph = TermGraph.of(self, [left, right], known)

  // The graph's bindings are among the known ones, so a conflict with them is one with those.
  prove every values: Map<Variable, Term> {
    if @solves(values, known) { @solves_nodes(values, graph, graph.bindings) }
  }

  (solved, stopped) = @solve(graph)
  conflict = take stopped else {
    proof if @is_lawful() { @saving_adds_equation(graph, known, solved) }
    return (solved, none)
  }

  proof if @is_lawful() { @safe_bindings_are_acyclic(graph, solved) }

  // The solver knows a variable by its first use, which may have another source position.
  left_part = graph.terms[graph.occurrence_at(0, conflict.path, conflict.left)]
  right_part = graph.terms[graph.occurrence_at(1, conflict.path, conflict.right)]
  prove every values: Map<Variable, Term> {
    if @is_lawful() and @solves(values, solved) {
      @has_at(values, left, conflict.path, left_part)
        and @has_at(values, right, conflict.path, right_part)
        and not @unifies(values, left_part, right_part)
    }
  } by {
    @occurrences_show_conflict(values, graph, conflict, left_part, right_part)
  }

  (solved, Obstacle { path: conflict.path, left: left_part, right: right_part })
}

// Returns the graph's bindings, with those that it takes to make its two roots equal, or with those
// that came before the conflict.
fn Syntax.solve(self, graph: TermGraph<Term, Variable>) -> (Map<Variable, Term>, solver.Conflict?) {
  spec is_valid = @is_lawful() and graph.is_read_by(self)

  require graph.nodes.size >= 2
  claim terminates
  claim if result.1 is some(conflict) {
    conflict.left < graph.nodes.size and conflict.right < graph.nodes.size
  }

  claim if is_valid {
    @is_safe_to_save(graph, result.0)
      and (every variable, _ in result.0 { graph.first_uses.has(variable) })
      and every binding in graph.bindings {
        @value_in(result.0, graph.terms[binding.variable]) is not none
      }
  }

  claim if is_valid and result.1 is none {
    every values: Map<Variable, Term> { @solves(values, result.0) == @solves_graph(values, graph) }
  }

  claim if is_valid and result.1 is some(conflict) {
    every values: Map<Variable, Term> {
      not @solves_graph(values, graph)
        and if @solves(values, result.0) { @shows_conflict(values, graph, conflict) }
    }
  }

  solution = solver.solve(graph.nodes, graph.bindings, (a, b) => graph.same_root(self, a, b))
  bindings = @compact_bindings(graph, solution.bindings)
  conflict = solution.conflict else {
    prove every values: Map<Variable, Term> {
      if is_valid { @solves(values, bindings) == @solves_graph(values, graph) }
    } by {
      ids = @numbering(graph, values)
      @numbering_is_structural(graph, values, ids)
      prove satisfies(ids, solution.bindings) == is_unifier(ids, graph.bindings)
    }

    return (bindings, none)
  }

  spec (left, right) = (graph.terms[conflict.left], graph.terms[conflict.right])
  prove every values: Map<Variable, Term> {
    if is_valid and @solves(values, bindings) { @shows_conflict(values, graph, conflict) }
  } by {
    ids = @numbering(graph, values)
    @numbering_is_structural(graph, values, ids)
    prove equal_by_parts(ids, graph.nodes, (a, b) => graph.same_root(self, a, b))
    @route_is_a_path(
      graph, values, ids, conflict.route, conflict.path, conflict.left, conflict.right,
    )
    @occurrence_is_unequal(graph, values, solution.bindings, conflict.left, conflict.right)
    @occurrence_is_unequal(graph, values, solution.bindings, conflict.right, conflict.left)
    @equality_is_mutual(under(values, left), under(values, right))
    @equality_by_parts(under(values, left), under(values, right))
  }

  prove every values: Map<Variable, Term> {
    if is_valid and @solves_graph(values, graph) {
      @solves(values, bindings) and @unifies(values, left, right)
    }
  } by {
    ids = @numbering(graph, values)
    @numbering_is_structural(graph, values, ids)
    prove is_unifier(ids, graph.bindings)
    prove @solves_nodes(values, graph, solution.bindings)
  }

  (bindings, solution.conflict)
}
