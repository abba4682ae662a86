// Carries the solver's claims, which are about numbered nodes, over to the user's terms.

part of unify

spec fn Syntax.solves_nodes(
  self,
  values: Map<Variable, Term>,
  graph: TermGraph<Term, Variable>,
  bindings: [Binding],
) -> Bool {
  every binding in bindings { @joins(values, graph, binding.variable, binding.value) }
}

spec fn Syntax.solves_graph(
  self,
  values: Map<Variable, Term>,
  graph: TermGraph<Term, Variable>,
) -> Bool {
  @solves_nodes(values, graph, graph.bindings) and @joins(values, graph, 0, 1)
}

spec fn Syntax.joins(
  self,
  values: Map<Variable, Term>,
  graph: TermGraph<Term, Variable>,
  a: Int,
  b: Int,
) -> Bool {
  0 <= a < graph.terms.size
    and 0 <= b < graph.terms.size
    and @unifies(values, graph.terms[a], graph.terms[b])
}

spec fn Syntax.shows_conflict(
  self,
  values: Map<Variable, Term>,
  graph: TermGraph<Term, Variable>,
  conflict: solver.Conflict,
) -> Bool {
  require graph.terms.size >= 2, conflict.left < graph.terms.size, conflict.right < graph.terms.size

  @has_at(values, graph.terms[0], conflict.path, graph.terms[conflict.left])
    and @has_at(values, graph.terms[1], conflict.path, graph.terms[conflict.right])
    and not @joins(values, graph, conflict.left, conflict.right)
}

// Under any solution of `so_far`, the path leads to the obstacle's two terms, and they're unequal.
// If neither is a variable, their roots differ.
spec fn Syntax.is_in_the_way(
  self,
  obstacle: Obstacle<Term>,
  so_far: Map<Variable, Term>,
  left: Term,
  right: Term,
) -> Bool {
  (@variable_of(obstacle.left) is not none
      or @variable_of(obstacle.right) is not none
      or not @same_root(obstacle.left, obstacle.right))
    and every values: Map<Variable, Term> {
      if @solves(values, so_far) {
        @has_at(values, left, obstacle.path, obstacle.left)
          and @has_at(values, right, obstacle.path, obstacle.right)
          and not @unifies(values, obstacle.left, obstacle.right)
      }
    }
}

// The `ids` by which the solver's claims know a substitution.
spec fn Syntax.numbering(
  self,
  graph: TermGraph<Term, Variable>,
  values: Map<Variable, Term>,
) -> [Int] {
  opaque

  claim result.size == graph.terms.size and every id in result { 0 <= id <= graph.terms.size }
  claim if @is_lawful() { @is_numbering(graph, values, result) }

  size = graph.terms.size
  prove every a in 0..size {
    if @is_lawful() { @joins(values, graph, a, a) }
  } by {
    @equals_itself(under(values, graph.terms[a]))
  }

  prove every a in 0..size, b in 0..size, c in 0..size {
    if @is_lawful() and @joins(values, graph, a, b) {
      @joins(values, graph, a, c) == @joins(values, graph, b, c)
    }
  } by {
    @equality_chains(
      under(values, graph.terms[a]),
      under(values, graph.terms[b]),
      under(values, graph.terms[c]),
    )
  }

  numbering_by(size, (a, b) => @joins(values, graph, a, b))
}

spec fn Syntax.is_numbering(
  self,
  graph: TermGraph<Term, Variable>,
  values: Map<Variable, Term>,
  ids: [Int],
) -> Bool {
  ids.size == graph.terms.size and is_numbering_by(ids, (a, b) => @joins(values, graph, a, b))
}

// A Trial has its own version, since its graph has scopes and constants, and isn't a TermGraph.
proof fn Syntax.numbering_is_structural(
  self,
  graph: TermGraph<Term, Variable>,
  values: Map<Variable, Term>,
  ids: [Int],
) {
  require @is_lawful(), graph.is_read_by(self), @is_numbering(graph, values, ids)
  claim parts_are_equal(ids, graph.nodes)
  claim every a: Size, b: Size {
    if same_shape(graph.nodes, a, b)
        and @same_root(graph.terms[a], graph.terms[b])
        and children_equal(ids, graph.nodes, a, b) {
      equal(ids, a, b)
    }
  }

  prove every a in 0..ids.size, b in 0..ids.size {
    if same_shape(graph.nodes, a, b) {
      equal(ids, a, b)
        == (@same_root(graph.terms[a], graph.terms[b]) and children_equal(ids, graph.nodes, a, b))
    }
  } by {
    @constructors_join_by_parts(graph, values, ids, a, b)
  }
}

proof fn Syntax.constructors_join_by_parts(
  self,
  graph: TermGraph<Term, Variable>,
  values: Map<Variable, Term>,
  ids: [Int],
  a: Int,
  b: Int,
) {
  require graph.is_read_by(self), @is_numbering(graph, values, ids), same_shape(graph.nodes, a, b)
  claim equal(ids, a, b)
    == (@same_root(graph.terms[a], graph.terms[b]) and children_equal(ids, graph.nodes, a, b))

  (x, y) = (under(values, graph.terms[a]), under(values, graph.terms[b]))
  prove every index in 0..@width(x) {
    equal(ids, child(graph.nodes, a, index), child(graph.nodes, b, index))
      == @are_equal(@branch(x, index), @branch(y, index))
  }

  @equality_by_parts(x, y)
}

proof fn Syntax.child_is_branch(
  self,
  graph: TermGraph<Term, Variable>,
  values: Map<Variable, Term>,
  at: Int,
  index: Int,
) {
  require graph.is_read_by(self),
    0 <= at < graph.nodes.size,
    0 <= index < graph.nodes[at].child_count
  claim at < child(graph.nodes, at, index) < graph.nodes.size
    and index < @width(under(values, graph.terms[at]))
  claim identical(
    under(values, graph.terms[child(graph.nodes, at, index)]),
    @branch(under(values, graph.terms[at]), index),
  )
}

// Any occurrence of a conflict's variable shows the conflict as well as its first use does.
proof fn Syntax.occurrences_show_conflict(
  self,
  values: Map<Variable, Term>,
  graph: TermGraph<Term, Variable>,
  conflict: solver.Conflict,
  left: Term,
  right: Term,
) {
  require graph.terms.size >= 2, conflict.left < graph.terms.size, conflict.right < graph.terms.size
  require @is_lawful(), @shows_conflict(values, graph, conflict)
  require @is_occurrence_of(graph.terms[conflict.left], left)
  require @is_occurrence_of(graph.terms[conflict.right], right)
  claim @has_at(values, graph.terms[0], conflict.path, left)
    and @has_at(values, graph.terms[1], conflict.path, right)
    and not @unifies(values, left, right)

  (first_left, first_right) = (graph.terms[conflict.left], graph.terms[conflict.right])
  @occurrence_is_at_path(values, graph.terms[0], conflict.path, first_left, left)
  @occurrence_is_at_path(values, graph.terms[1], conflict.path, first_right, right)
  @equality_chains(under(values, first_left), under(values, left), under(values, right))
  @equality_chains(under(values, first_right), under(values, right), under(values, first_left))
}

spec fn Syntax.is_occurrence_of(self, first: Term, other: Term) -> Bool {
  identical(first, other)
    or (@variable_of(first) is not none and @variable_of(first) == @variable_of(other))
}

proof fn Syntax.occurrence_is_at_path(
  self,
  values: Map<Variable, Term>,
  whole: Term,
  path: [Size],
  first: Term,
  other: Term,
) {
  require @is_lawful(), @has_at(values, whole, path, first), @is_occurrence_of(first, other)
  claim @has_at(values, whole, path, other) and @unifies(values, first, other)

  @equals_itself(under(values, first))

  // Two occurrences of one variable get the same value, so either can stand at the path.
  if not identical(first, other) { @variable_equals_itself(values, first, other) }
}

// A Trial has its own version, which follows the path in what the signature reads as.
proof fn Syntax.route_is_a_path(
  self,
  graph: TermGraph<Term, Variable>,
  values: Map<Variable, Term>,
  ids: [Int],
  route: [Frame],
  path: [Size],
  left: Size,
  right: Size,
) {
  require @is_lawful(), graph.is_read_by(self), @is_numbering(graph, values, ids)
  require left < ids.size, right < ids.size, leads_to(ids, graph.nodes, route, left, right)
  require path.size == route.size, every depth, frame in route { path[depth] == frame.index }
  decreases route.size
  claim @has_at(values, graph.terms[0], path, graph.terms[left])
    and @has_at(values, graph.terms[1], path, graph.terms[right])

  if route.size == 0 { return }
  frame = route[route.size - 1]
  @route_is_a_path(
    graph,
    values,
    ids,
    route[..route.size - 1],
    path[..path.size - 1],
    frame.left,
    frame.right,
  )
  @path_goes_on(graph, values, graph.terms[0], path, frame.left, left)
  @path_goes_on(graph, values, graph.terms[1], path, frame.right, right)
}

proof fn Syntax.path_goes_on(
  self,
  graph: TermGraph<Term, Variable>,
  values: Map<Variable, Term>,
  whole: Term,
  path: [Size],
  parent: Size,
  end: Size,
) {
  require @is_lawful(), graph.is_read_by(self), path.size > 0, parent < graph.nodes.size
  require @has_at(values, whole, path[..path.size - 1], graph.terms[parent])
  require path[path.size - 1] < graph.nodes[parent].child_count
  require @joins(values, graph, child(graph.nodes, parent, path[path.size - 1]), end)
  claim @has_at(values, whole, path, graph.terms[end])

  index = path[path.size - 1]
  if @at_path(under(values, whole), path[..path.size - 1]) is some(found) {
    @equality_by_parts(found, under(values, graph.terms[parent]))
    @child_is_branch(graph, values, parent, index)
    @equality_chains(
      @branch(found, index),
      @branch(under(values, graph.terms[parent]), index),
      under(values, graph.terms[end]),
    )
  }
}

// A variable is shallower than a constructor that contains it, and equal terms are as deep.
proof fn Syntax.occurrence_is_unequal(
  self,
  graph: TermGraph<Term, Variable>,
  values: Map<Variable, Term>,
  bindings: [Binding],
  variable: Size,
  outer: Size,
) {
  require @is_lawful(),
    graph.is_read_by(self),
    @solves_nodes(values, graph, bindings),
    binds_variables(graph.nodes, bindings)
  claim not (occurs_in(graph.nodes, bindings, variable, outer)
    and @joins(values, graph, variable, outer))

  if occurs_in(graph.nodes, bindings, variable, outer) and @joins(values, graph, variable, outer) {
    inner = under(values, graph.terms[variable])
    prove every depth: Depth { not @is_within(as_is(@head(inner).term), depth.levels) } by {
      @occurrence_is_endless(graph, values, bindings, variable, outer, depth.levels)
    }
  }
}

proof fn Syntax.occurrence_is_endless(
  self,
  graph: TermGraph<Term, Variable>,
  values: Map<Variable, Term>,
  bindings: [Binding],
  variable: Size,
  outer: Size,
  levels: Int,
) {
  require @is_lawful(),
    graph.is_read_by(self),
    @solves_nodes(values, graph, bindings),
    binds_variables(graph.nodes, bindings)
  require occurs_in(graph.nodes, bindings, variable, outer), @joins(values, graph, variable, outer)
  decreases levels
  claim not @is_within(under(values, graph.terms[variable]), levels)

  if not @is_within(under(values, graph.terms[variable]), levels) { return }
  @equal_terms_are_as_deep(
    under(values, graph.terms[variable]),
    under(values, graph.terms[outer]),
    levels,
    levels,
  )
  members = range_list(0, graph.terms.size)
    .map(at => at == outer or @is_within(under(values, graph.terms[at]), levels - 1))
  prove every above in 0..members.size, below in 0..members.size {
    if members[above] and leads_down(graph.nodes, bindings, above, below) { members[below] }
  } by {
    @step_down_is_no_deeper(
      graph,
      values,
      bindings,
      above,
      below,
      if above == outer { levels } else { levels - 1 },
      levels - 1,
    )
  }

  @occurrence_is_endless(graph, values, bindings, variable, outer, levels - 1)
}

proof fn Syntax.step_down_is_no_deeper(
  self,
  graph: TermGraph<Term, Variable>,
  values: Map<Variable, Term>,
  bindings: [Binding],
  above: Int,
  below: Int,
  levels: Int,
  limit: Int,
) {
  require @is_lawful(),
    graph.is_read_by(self),
    @solves_nodes(values, graph, bindings),
    binds_variables(graph.nodes, bindings)
  require leads_down(graph.nodes, bindings, above, below), 0 <= below < graph.terms.size
  require @is_within(under(values, graph.terms[above]), levels),
    limit >= levels - Int(graph.nodes[above].first_use is none)
  claim @is_within(under(values, graph.terms[below]), limit)

  (node, lower) = (graph.nodes[above], under(values, graph.terms[below]))
  if node.first_use is none {
    @child_is_branch(graph, values, above, below - node.first_child)
    @equals_itself(lower)
    @equal_terms_are_as_deep(lower, lower, levels - 1, limit)
  }
}

// `after` has the `added` bindings, and those from `before` that they don't replace.
spec fn is_saved_over<Term: Owned + Copy, Variable: Key + Owned + Copy>(
  after: Map<Variable, Term>,
  before: Map<Variable, Term>,
  added: Map<Variable, Term>,
) -> Bool {
  every variable: Variable {
    identical(after.get(variable), added.get(variable) else before.get(variable))
  }
}

// Saving these bindings makes no cycle, and leaves just the solutions that unify the two terms.
spec fn Syntax.adds_equation(
  self,
  before: Map<Variable, Term>,
  added: Map<Variable, Term>,
  left: Term,
  right: Term,
) -> Bool {
  every after: Map<Variable, Term> {
    if is_saved_over(after, before, added) {
      (if @is_acyclic(before) { @is_acyclic(after) }) and every values: Map<Variable, Term> {
        @solves(values, after) == (@solves(values, before) and @unifies(values, left, right))
      }
    }
  }
}

proof fn Syntax.saving_adds_equation(
  self,
  graph: TermGraph<Term, Variable>,
  before: Map<Variable, Term>,
  added: Map<Variable, Term>,
) {
  require @is_lawful(), graph.is_read_by(self), graph.takes_in(self, before), graph.terms.size >= 2
  require @is_safe_to_save(graph, added),
    every variable, _ in added { graph.first_uses.has(variable) }
  require every binding in graph.bindings {
    @value_in(added, graph.terms[binding.variable]) is not none
  }

  require every values: Map<Variable, Term> {
    @solves(values, added) == @solves_graph(values, graph)
  }

  claim @adds_equation(before, added, graph.terms[0], graph.terms[1])

  prove every after: Map<Variable, Term> {
    if is_saved_over(after, before, added) and @is_acyclic(before) { @is_acyclic(after) }
  } by {
    @saving_adds_no_cycle(graph, before, added, after)
  }

  prove every after: Map<Variable, Term>, values: Map<Variable, Term> {
    if is_saved_over(after, before, added) {
      @solves(values, after) == (@solves(values, before) and @joins(values, graph, 0, 1))
    }
  } by {
    @saving_keeps_solutions(graph, before, added, after, values)
  }
}

// The bindings that are saved over were all in the graph, so the new ones still imply them.
proof fn Syntax.saving_keeps_solutions(
  self,
  graph: TermGraph<Term, Variable>,
  before: Map<Variable, Term>,
  added: Map<Variable, Term>,
  after: Map<Variable, Term>,
  values: Map<Variable, Term>,
) {
  require @is_lawful(), graph.is_read_by(self), graph.takes_in(self, before)
  require @solves(values, added) == @solves_graph(values, graph)
  require every variable, _ in added { graph.first_uses.has(variable) }
  require every variable: Variable {
    identical(after.get(variable), added.get(variable) else before.get(variable))
  }

  claim @solves(values, after) == (@solves(values, before) and @joins(values, graph, 0, 1))

  @graph_has_solutions(graph, before, values)
  if @solves(values, after) {
    prove every term: Term {
      if @value_in(added, term) is some(value) { @unifies(values, term, value) }
    } by {
      @solution_joins(values, after, term)
    }

    prove @solves(values, added) by { unfold @solves(values, added) }
    prove every term: Term {
      if @value_in(before, term) is some(value) { @unifies(values, term, value) }
    } by {
      @solution_joins(values, after, term)
      if @variable_of(term) is some(variable)
          and graph.first_uses.get(variable) is some(first)
          and before.get(variable) is some(old_value) {
        prove @unifies(values, graph.terms[first], old_value)
        @variable_equals_itself(values, term, graph.terms[first])
        @equality_chains(
          under(values, term),
          under(values, graph.terms[first]),
          under(values, old_value),
        )
      }
    }

    unfold @solves(values, before)
  }

  if @solves(values, before) and @solves(values, added) {
    prove every term: Term {
      if @value_in(after, term) is some(value) { @unifies(values, term, value) }
    } by {
      @solution_joins(values, before, term)
      @solution_joins(values, added, term)
    }

    unfold @solves(values, after)
  }
}

proof fn Syntax.graph_has_solutions(
  self,
  graph: TermGraph<Term, Variable>,
  bindings: Map<Variable, Term>,
  values: Map<Variable, Term>,
) {
  require graph.takes_in(self, bindings)
  claim if @solves(values, bindings) { @solves_nodes(values, graph, graph.bindings) }
}
