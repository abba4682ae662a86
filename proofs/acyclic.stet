// A Unifier never has a cycle, since the solver's bindings have none.

part of unify

// Like `expands_within_more` and `reads_within_more`. Each is an induction on its own spec
// function, so they can't be one lemma.
proof fn Syntax.ends_within_more(
  self,
  bindings: Map<Variable, Term>,
  term: Term,
  levels: Int,
  limit: Int,
) {
  require @ends_within(bindings, term, levels), levels <= limit
  decreases levels
  claim @ends_within(bindings, term, limit)

  if @value_in(bindings, term) is some(value) {
    @ends_within_more(bindings, value, levels - 1, limit - 1)
  } else {
    prove every index in 0..@arity(term) {
      @ends_within(bindings, @child(term, index), limit - 1)
    } by {
      @ends_within_more(bindings, @child(term, index), levels - 1, limit - 1)
    }
  }
}

proof fn Syntax.ends_at(self, bindings: Map<Variable, Term>, term: Term, depth: Depth) {
  require @ends_within(bindings, term, depth.levels)
  claim @ends(bindings, term)
}

proof fn Syntax.ends_by_parts(self, bindings: Map<Variable, Term>, term: Term) {
  require if @value_in(bindings, term) is some(value) {
    @ends(bindings, value)
  } else {
    every index in 0..@arity(term) { @ends(bindings, @child(term, index)) }
  }

  claim @ends(bindings, term)

  if @value_in(bindings, term) is some(value) {
    prove every depth: Depth {
      if @ends_within(bindings, value, depth.levels) { @ends(bindings, term) }
    } by {
      // The prover doesn't always find this depth by itself.
      @ends_at(bindings, term, Depth { levels: depth.levels + 1 })
    }
  } else {
    prove every index in 0..@arity(term), depth: Depth, deeper: Depth {
      if @ends_within(bindings, @child(term, index), depth.levels)
          and depth.levels <= deeper.levels {
        @ends_within(bindings, @child(term, index), deeper.levels)
      }
    } by {
      @ends_within_more(bindings, @child(term, index), depth.levels, deeper.levels)
    }

    one_depth_does_for_all(
      @arity(term),
      (index, depth) => @ends_within(bindings, @child(term, index), depth.levels),
    )
    prove every depth: Depth {
      if depth.levels >= 0 and every index in 0..@arity(term) {
        @ends_within(bindings, @child(term, index), depth.levels)
      } {
        @ends(bindings, term)
      }
    } by {
      @ends_at(bindings, term, Depth { levels: depth.levels + 1 })
    }
  }
}

// A term is finite, so it ends if all the bound variables do.
proof fn Syntax.variables_decide(self, bindings: Map<Variable, Term>) {
  require @is_lawful(),
    every term: Term {
      if @value_in(bindings, term) is not none { @ends(bindings, term) }
    }

  claim @is_acyclic(bindings)

  prove every term: Term { @ends(bindings, term) } by {
    prove every depth: Depth {
      if @is_within(as_is(term), depth.levels) { @ends(bindings, term) }
    } by {
      @finite_term_ends(bindings, term, depth.levels)
    }
  }
}

proof fn Syntax.finite_term_ends(self, bindings: Map<Variable, Term>, term: Term, levels: Int) {
  require @is_within(as_is(term), levels),
    every other: Term {
      if @value_in(bindings, other) is not none { @ends(bindings, other) }
    }

  decreases levels
  claim @ends(bindings, term)

  if @value_in(bindings, term) is not none { return }
  prove every index in 0..@arity(term) { @ends(bindings, @child(term, index)) } by {
    @finite_term_ends(bindings, @child(term, index), levels - 1)
  }

  @ends_by_parts(bindings, term)
}

proof fn Syntax.no_bindings_are_acyclic(self, bindings: Map<Variable, Term>) {
  require @is_lawful(), bindings.size == 0
  claim @is_acyclic(bindings)

  @variables_decide(bindings)
}

// Both bind the graph's variables in the same way.
spec fn agree_on<Term: Owned + Copy, Variable: Key + Owned + Copy>(
  graph: TermGraph<Term, Variable>,
  a: Map<Variable, Term>,
  b: Map<Variable, Term>,
) -> Bool {
  every variable: Variable {
    if graph.first_uses.has(variable) { identical(a.get(variable), b.get(variable)) }
  }
}

spec fn Syntax.is_variable_in(self, graph: TermGraph<Term, Variable>, term: Term) -> Bool {
  @variable_of(term) is some(variable) and graph.first_uses.has(variable)
}

// With these bindings the graph's variables end, whatever the other variables are bound to.
spec fn Syntax.is_safe_to_save(
  self,
  graph: TermGraph<Term, Variable>,
  added: Map<Variable, Term>,
) -> Bool {
  opaque

  every saved: Map<Variable, Term>, term: Term {
    if agree_on(graph, saved, added) and @is_variable_in(graph, term) { @ends(saved, term) }
  }
}

proof fn Syntax.safe_bindings_are_acyclic(
  self,
  graph: TermGraph<Term, Variable>,
  bindings: Map<Variable, Term>,
) {
  require @is_lawful(),
    @is_safe_to_save(graph, bindings),
    every variable, _ in bindings { graph.first_uses.has(variable) }
  claim @is_acyclic(bindings)

  @variables_decide(bindings)
}

proof fn Syntax.saving_adds_no_cycle(
  self,
  graph: TermGraph<Term, Variable>,
  before: Map<Variable, Term>,
  added: Map<Variable, Term>,
  after: Map<Variable, Term>,
) {
  require @is_acyclic(before),
    @is_safe_to_save(graph, added),
    graph.is_read_by(self),
    graph.takes_in(self, before)
  require every variable, _ in added { graph.first_uses.has(variable) }
  require every binding in graph.bindings {
    @value_in(added, graph.terms[binding.variable]) is not none
  }

  require every variable: Variable {
    identical(after.get(variable), added.get(variable) else before.get(variable))
  }

  claim @is_acyclic(after)

  prove every variable: Variable {
    if graph.first_uses.has(variable) and before.has(variable) { added.has(variable) }
  }

  prove every term: Term { @ends(after, term) } by {
    prove every depth: Depth {
      if @ends_within(before, term, depth.levels) { @ends(after, term) }
    } by {
      @term_still_ends(before, after, term, depth.levels)
    }
  }
}

proof fn Syntax.term_still_ends(
  self,
  before: Map<Variable, Term>,
  after: Map<Variable, Term>,
  term: Term,
  levels: Int,
) {
  require @ends_within(before, term, levels)
  require every other: Term {
    @ends(after, other) or identical(@value_in(after, other), @value_in(before, other))
  }

  decreases levels
  claim @ends(after, term)

  if @ends(after, term) { return }
  if @value_in(before, term) is some(value) {
    @term_still_ends(before, after, value, levels - 1)
  } else {
    prove every index in 0..@arity(term) { @ends(after, @child(term, index)) } by {
      @term_still_ends(before, after, @child(term, index), levels - 1)
    }
  }

  @ends_by_parts(after, term)
}

// What `compact_bindings` was given, and what it worked out.
spec data Compaction<Term: Owned + Copy, Variable: Key + Owned + Copy> {
  graph: TermGraph<Term, Variable>,
  bindings: List<Binding>,
  ends: List<Size>,
  owners: List<Size?>,
  names: List<read Term?>,
  compact: Map<Variable, Term>,
}

spec fn Compaction.is_right(self, syntax: Syntax<Term, Variable>) -> Bool {
  syntax.is_lawful()
    and @graph.is_read_by(syntax)
    and binds_variables(@graph.nodes, @bindings)
    and are_ends_of(@ends, @graph.nodes, @bindings)
    and are_owners(@graph, @bindings, @ends, @owners, @names)
    and (every binding in @bindings {
      binding.value < @ends.size
        and syntax.value_in(@compact, @graph.terms[binding.variable]) is not none
    })
    and every variable, value in @compact {
      syntax.is_compact_value(@graph, @bindings, @ends, @owners, @names, variable, value)
    }
}

proof fn Syntax.compacting_adds_no_cycle(self, made: Compaction<Term, Variable>) {
  require made.is_right(self), has_no_cycle(made.graph.nodes, made.bindings)
  claim @is_safe_to_save(made.graph, made.compact)

  prove every saved: Map<Variable, Term>, term: Term {
    if agree_on(made.graph, saved, made.compact) and @is_variable_in(made.graph, term) {
      @ends(saved, term)
    }
  } by {
    if @variable_of(term) is some(variable) {
      prove every ranks: List<Int> {
        if steps_rise(ranks, made.graph.nodes, made.bindings) { @ends(saved, term) }
      } by {
        @compact_variable_ends(made, saved, ranks, made.graph.first_uses[variable], term)
      }
    }
  }
}

spec fn Compaction.is_ranked(self, ranks: [Int]) -> Bool {
  steps_rise(ranks, @graph.nodes, @bindings) and every rank in ranks { rank <= Int.max_value() }
}

proof fn end_is_no_earlier(
  nodes: Nodes,
  bindings: [Binding],
  ends: [Size],
  ranks: [Int],
  at: Size,
) {
  require are_ends_of(ends, nodes, bindings), steps_rise(ranks, nodes, bindings), at < nodes.size
  require every rank in ranks { rank <= Int.max_value() }
  decreases Int.max_value() - ranks[at]
  claim ranks[at] <= ranks[ends[at]]

  first = nodes[at].first_use else at
  if first != at {
    end_is_no_earlier(nodes, bindings, ends, ranks, first)
  } else {
    if bindings.first_where(each => each.variable == at) is some(binding) {
      end_is_no_earlier(nodes, bindings, ends, ranks, binding.value)
    }
  }
}

// This and the next two go by induction on the solver's ranks.
proof fn Syntax.compact_variable_ends(
  self,
  made: Compaction<Term, Variable>,
  saved: Map<Variable, Term>,
  ranks: [Int],
  first: Size,
  term: Term,
) {
  require made.is_right(self),
    made.is_ranked(ranks),
    agree_on(made.graph, saved, made.compact),
    first < ranks.size
  require @variable_of(term) is some(variable) and made.graph.first_uses.get(variable) == first
  decreases (Int.max_value() - ranks[first], 2)
  claim @ends(saved, term)

  if @value_in(made.compact, term) is some(value) {
    end = made.ends[first]
    end_is_no_earlier(made.graph.nodes, made.bindings, made.ends, ranks, first)
    if made.graph.is_built_below(self, end, made.names, value) {
      @compact_end_ends(made, saved, ranks, end, value)
    } else {
      @compact_name_ends(made, saved, ranks, end, value)
    }
  }
}

proof fn Syntax.compact_name_ends(
  self,
  made: Compaction<Term, Variable>,
  saved: Map<Variable, Term>,
  ranks: [Int],
  at: Size,
  term: Term,
) {
  require made.is_right(self),
    made.is_ranked(ranks),
    agree_on(made.graph, saved, made.compact),
    at < ranks.size
  require made.names[at] is some(name) and identical(name, term)
  decreases (Int.max_value() - ranks[at], 1)
  claim @ends(saved, term)

  if @value_in(made.compact, term) is some(value) {
    @compact_end_ends(made, saved, ranks, at, value)
  }
}

proof fn Syntax.compact_end_ends(
  self,
  made: Compaction<Term, Variable>,
  saved: Map<Variable, Term>,
  ranks: [Int],
  at: Size,
  term: Term,
) {
  require made.is_right(self),
    made.is_ranked(ranks),
    agree_on(made.graph, saved, made.compact),
    at < ranks.size
  require made.ends[at] == at, made.graph.is_built_below(self, at, made.names, term)
  decreases (Int.max_value() - ranks[at], 0)
  claim @ends(saved, term)

  nodes = made.graph.nodes
  prove @value_in(made.compact, term) is none and @arity(term) == nodes[at].child_count
  prove every index in 0..@arity(term) { @ends(saved, @child(term, index)) } by {
    (below, part) = (nodes[at].first_child + index, @child(term, index))
    prove made.graph.is_built(self, below, made.names, part)
    if made.names[below] is not none {
      @compact_name_ends(made, saved, ranks, below, part)
    } else {
      if nodes[below].first_use is some(first) {
        @compact_variable_ends(made, saved, ranks, first, part)
      } else {
        @compact_end_ends(made, saved, ranks, below, part)
      }
    }
  }

  @ends_by_parts(saved, term)
}

// Binding a variable that's in no value can't close a cycle.
proof fn Syntax.unused_adds_no_cycle(
  self,
  before: Map<Variable, Term>,
  after: Map<Variable, Term>,
  used: Set<Variable>,
) {
  require @is_lawful(), @is_acyclic(before), @values_are_over(after, used)
  require every variable in used { identical(after.get(variable), before.get(variable)) }
  claim @is_acyclic(after)

  prove every term: Term {
    if @value_in(after, term) is not none { @ends(after, term) }
  } by {
    if @value_in(after, term) is some(value) {
      prove every depth: Depth {
        if @ends_within(before, value, depth.levels) { @ends(after, value) }
      } by {
        @used_term_ends(before, after, used, value, depth.levels)
      }
    }
  }

  @variables_decide(after)
}

proof fn Syntax.used_term_ends(
  self,
  before: Map<Variable, Term>,
  after: Map<Variable, Term>,
  used: Set<Variable>,
  term: Term,
  levels: Int,
) {
  require @values_are_over(after, used), @is_over(term, used), @ends_within(before, term, levels)
  require every variable in used { identical(after.get(variable), before.get(variable)) }
  decreases levels
  claim @ends_within(after, term, levels)

  @variables_by_parts(term)
  if @value_in(after, term) is some(value) {
    @used_term_ends(before, after, used, value, levels - 1)
  } else {
    prove every index in 0..@arity(term) {
      @ends_within(after, @child(term, index), levels - 1)
    } by {
      @used_term_ends(before, after, used, @child(term, index), levels - 1)
    }
  }
}
