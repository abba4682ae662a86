// The solver binds only the scheme's quantified variables, each to a part of the signature.
// Choosing those parts for them satisfies its bindings.

part of unify

// What the solver claims of its bindings.
spec fn Trial.is_matched_by(self, solved: [Binding]) -> Bool {
  (every binding in solved { binding.variable < @size() and binding.value < @size() })
    and binds_variables(@graph.nodes, solved)
    and @graph.bindings.is_prefix_of(solved)
    and take_values_from(@ground(), solved, @graph.bindings.size)
}

spec fn Trial.variable_at(self, at: Int) -> Variable? {
  @scopes.unifier.syntax().variable_of((try @graph.parts.get(at)).term)
}

proof fn Trial.binds_quantified(self, solved: [Binding], at: Int) {
  require @is_valid(), @is_matched_by(solved), @graph.bindings.size <= at < solved.size
  claim @scopes.name_of(@graph.parts[solved[at].variable]) is some(name)
    and name.scope == :scheme
    and @scopes.value_of(name) is none
}

// If the solver bound this variable, its value reads as `choice`.
spec fn Trial.suits(self, solved: [Binding], variable: Variable, choice: Term) -> Bool {
  opaque

  every at in @graph.bindings.size..solved.size {
    if @variable_at(solved[at].variable) == variable { @always_reads_as(solved[at].value, choice) }
  }
}

proof fn Trial.some_choice_suits(self, solved: [Binding], variable: Variable) {
  require @is_valid(), @is_matched_by(solved)
  claim any choice: Term { @suits(solved, variable, choice) }

  // Any term suits a variable that wasn't bound.
  if @suits(solved, variable, @scopes.scheme.term) { return }
  prove every at in @graph.bindings.size..solved.size, choice: Term {
    if @variable_at(solved[at].variable) == variable
        and @always_reads_as(solved[at].value, choice) {
      @suits(solved, variable, choice)
    }
  } by {
    @binds_quantified(solved, at)

    // No other binding is of the same variable.
    prove every other in @graph.bindings.size..solved.size {
      if @variable_at(solved[other].variable) == variable { other == at }
    } by {
      @binds_quantified(solved, other)
      prove solved[other].variable == solved[at].variable
    }
  }

  prove every at in @graph.bindings.size..solved.size { @is_rigid(solved[at].value) }
}

// `chosen` has a suitable term for each of the first `count` quantified variables.
spec fn Trial.suits_first(
  self,
  solved: [Binding],
  chosen: Map<Variable, Term>,
  count: Int,
) -> Bool {
  chosen.size <= count and every variable: Variable {
    if @scopes.scheme.quantified.position(variable) is some(at) and at < count {
      chosen.get(variable) is some(choice) and @suits(solved, variable, choice)
    }
  }
}

spec fn Trial.has_choices(self, solved: [Binding], count: Int) -> Bool {
  opaque

  any chosen: Map<Variable, Term> { @suits_first(solved, chosen, count) }
}

proof fn Trial.choices_are(self, solved: [Binding], chosen: Map<Variable, Term>, count: Int) {
  require @suits_first(solved, chosen, count)
  claim @has_choices(solved, count)
}

// Only proofs call this. It's ordinary code because a spec function can't edit a Map.
fn with_choice<Term: Owned + Copy, Variable: Key + Owned + Copy>(
  earlier: Map<Variable, Term>,
  variable: Variable,
  choice: Term,
) -> Map<Variable, Term> {
  require earlier.size < (1 << 32) - 1  // That's the most that a Map holds.

  var chosen = copy earlier
  chosen[variable] = choice
  chosen
}

proof fn Trial.choices_exist(self, solved: [Binding], count: Int) {
  require @is_valid(), @is_matched_by(solved), 0 <= count <= @scopes.scheme.quantified.size
  decreases count
  claim @has_choices(solved, count)

  if count == 0 {
    @choices_are(solved, Map(), 0)
    return
  }

  variable = @scopes.scheme.quantified.key_at(count - 1)
  @choices_exist(solved, count - 1)
  @some_choice_suits(solved, variable)
  prove every earlier: Map<Variable, Term>, choice: Term {
    if @suits_first(solved, earlier, count - 1) and @suits(solved, variable, choice) {
      @has_choices(solved, count)
    }
  } by {
    @choices_are(solved, with_choice(earlier, variable, choice), count)
  }

  unfold @has_choices(solved, count - 1)
}

proof fn Trial.choices_satisfy(self, solved: [Binding], ids: [Int]) {
  require @is_valid(), @is_numbering(ids)
  require @is_matched_by(solved), @suits_first(solved, @chosen, @scopes.scheme.quantified.size)
  claim satisfies(ids, solved)

  @links_are_alike()
  prove every at in @graph.bindings.size..solved.size {
    @are_alike(solved[at].variable, solved[at].value)
  } by {
    @binds_quantified(solved, at)
    x = @reading(@graph.parts[solved[at].variable])
    choice = @root(solved[at].variable)
    prove @scopes.unifier.choice_for(x) is not none
    prove @always_reads_as(solved[at].value, choice)
    prove @choosing(@chosen).reads_as(solved[at].value, choice)
    @scopes.unifier.reading_by_parts(x, choice)
    @same_target_is_alike(solved[at].variable, solved[at].value, choice)
  }
}

// Syntax's lemma of this name is about a TermGraph, which has no scopes or constants.
proof fn Trial.numbering_is_structural(self, ids: [Int]) {
  require @is_valid(), @is_numbering(ids)
  claim @scopes.is_structural(@graph, ids)

  prove every a: Size, b: Size {
    if same_shape(@graph.nodes, a, b)
        and @scopes.same_root(@graph.parts, a, b)
        and children_equal(ids, @graph.nodes, a, b) {
      equal(ids, a, b)
    }
  } by {
    @alike_by_parts(ids, a, b)
  }
}

proof fn Trial.alike_by_parts(self, ids: [Int], a: Size, b: Size) {
  require @is_valid(), @is_numbering(ids), same_shape(@graph.nodes, a, b)
  require @scopes.same_root(@graph.parts, a, b), children_equal(ids, @graph.nodes, a, b)
  claim @are_alike(a, b)

  if @variable_at(a) is not none {
    @name_decides(a, b)
    return
  }

  prove every index in 0..@graph.nodes[a].child_count {
    @are_alike(child(@graph.nodes, a, index), child(@graph.nodes, b, index))
  }

  prove every target: Term { @reads_as(a, target) == @reads_as(b, target) } by {
    @node_reads_by_parts(a, target)
    @node_reads_by_parts(b, target)
  }
}

// What's rigid doesn't depend on what's chosen.
proof fn Trial.choosing_keeps_rigid(self, chosen: Map<Variable, Term>, solved: [Binding]) {
  claim @choosing(chosen).is_matched_by(solved) == @is_matched_by(solved)
  claim every variable: Variable, choice: Term {
    @choosing(chosen).suits(solved, variable, choice) == @suits(solved, variable, choice)
  }

  prove every at: Size, target: Term {
    @choosing(chosen).always_reads_as(at, target) == @always_reads_as(at, target)
  }

  prove every at: Size { @choosing(chosen).is_rigid(at) == @is_rigid(at) }
}

// Syntax's lemma of this name is about substituted terms, and this one is about what nodes read as.
proof fn Trial.route_is_a_path(
  self,
  ids: [Int],
  route: [Frame],
  path: [Size],
  left: Size,
  right: Size,
  target: Term,
) {
  require @is_valid(), @is_numbering(ids), @reads_as(1, target)
  require right < ids.size, leads_to(ids, @graph.nodes, route, left, right)
  require path.size == route.size, every depth, frame in route { path[depth] == frame.index }
  decreases route.size
  claim @scopes.unifier.syntax().subterm(target, path) is some(found) and @reads_as(right, found)

  if route.size == 0 { return }

  (frame, above) = (route[route.size - 1], path[..path.size - 1])
  @route_is_a_path(ids, route[..route.size - 1], above, frame.left, frame.right, target)
  if @scopes.unifier.syntax().subterm(target, above) is some(parent) {
    @node_reads_by_parts(frame.right, parent)
  }
}

spec fn Scopes.is_structural(self, graph: ScopedGraph<Term>, ids: [Int]) -> Bool {
  names_variables(ids, graph.nodes) and every a: Size, b: Size {
    if same_shape(graph.nodes, a, b)
        and @same_root(graph.parts, a, b)
        and children_equal(ids, graph.nodes, a, b) {
      equal(ids, a, b)
    }
  }
}

proof fn Scopes.solution_is_real(
  self,
  graph: ScopedGraph<Term>,
  solution: solver.Solution,
  given: Map<Variable, Term>,
  target: Term,
) {
  spec solved = solution.bindings
  spec start = Trial { scopes: self, graph, chosen: given, given }

  require start.is_valid(), @unifier.becomes(@signature, given, target)
  require are_within(solved, graph.nodes.size),
    binds_variables(graph.nodes, solved),
    graph.bindings.is_prefix_of(solved)
  require every ground: List<Bool> {
    if is_ground(ground, graph.nodes, graph.bindings) {
      take_values_from(ground, solved, graph.bindings.size)
    }
  }

  require every ids: List<Int> {
    if @is_structural(graph, ids) and satisfies(ids, solved) {
      if solution.conflict is some(conflict) {
        leads_to(ids, graph.nodes, conflict.route, conflict.left, conflict.right)
      } else {
        equal(ids, 0, 1)
      }
    }
  }

  require if solution.conflict is some(conflict) {
    conflict.right < graph.nodes.size and conflict.path == conflict.route.map(frame => frame.index)
  }

  claim if solution.conflict is some(conflict) {
    @unifier.syntax().subterm(target, conflict.path) is not none
  } else {
    @unifier.can_become(@scheme, target)
  }

  start.signature_is_ground(target)
  start.choices_exist(solved, @scheme.quantified.size)
  prove every chosen: Map<Variable, Term> {
    if start.suits_first(solved, chosen, @scheme.quantified.size) {
      if solution.conflict is some(conflict) {
        @unifier.syntax().subterm(target, conflict.path) is not none
      } else {
        @unifier.becomes(@scheme, chosen, target)
      }
    }
  } by {
    trial = start.choosing(chosen)
    ids = trial.numbering()
    start.choosing_keeps_rigid(chosen, solved)
    trial.choices_satisfy(solved, ids)
    trial.numbering_is_structural(ids)
    prove trial.reads_as(1, target)
    if solution.conflict is some(stop) {
      trial.route_is_a_path(ids, stop.route, stop.path, stop.left, stop.right, target)
    } else {
      prove trial.reads_as(0, target)
    }
  }
}
