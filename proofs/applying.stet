// What `apply` builds is the term's expansion, and general facts about expansions.

part of unify

spec fn Unifier.are_expansions(
  self,
  graph: TermGraph<Term, Variable>,
  values: [Term?],
  levels: Int,
) -> Bool {
  values.size == graph.terms.size and every at in 0..values.size {
    if values[at] is some(value) {
      @syntax().expands_within(@bindings, graph.terms[at], value, levels)
    }
  }
}

// Some of the values may have been taken, and the rest are as they were.
spec fn are_left_of<Term: Owned + Copy>(values: [Term?], before: [Term?]) -> Bool {
  values.size == before.size
    and every at in 0..values.size { values[at] is none or identical(values[at], before[at]) }
}

// A bound variable expands as what it's linked to does, and any other node to itself with its
// children expanded.
proof fn Unifier.node_expands(
  self,
  graph: TermGraph<Term, Variable>,
  links: Links,
  values: [Term?],
  at: Size,
  value: Term,
  levels: Int,
) {
  require @syntax().is_lawful(), graph.is_read_by(@syntax()), graph.takes_in(@syntax(), @bindings)
  require are_links_of(links, graph.nodes, graph.bindings), at < links.size
  require levels > 0, @are_expansions(graph, values, levels - 1)
  require if graph.nodes[at].first_use is some(first) and links[first] != first {
    values[links[at]] is some(linked) and identical(value, linked)
  } else if graph.nodes[at].child_count == 0 {
    identical(value, graph.terms[at])
  } else {
    @syntax().same_root(graph.terms[at], value) and every index in 0..graph.nodes[at].child_count {
      values[graph.nodes[at].first_child + index] is some(part)
        and identical(@syntax().child(value, index), part)
    }
  }

  claim @syntax().expands_within(@bindings, graph.terms[at], value, levels)
  claim @are_expansions(graph, values, levels)

  prove every other in 0..values.size {
    if values[other] is some(built) {
      @syntax().expands_within(@bindings, graph.terms[other], built, levels)
    }
  } by {
    if values[other] is some(made) {
      @syntax().expands_within_more(@bindings, graph.terms[other], made, levels - 1)
    }
  }
}

proof fn Syntax.expands_at(
  self,
  bindings: Map<Variable, Term>,
  term: Term,
  expanded: Term,
  depth: Depth,
) {
  require @expands_within(bindings, term, expanded, depth.levels)
  claim @expands(bindings, term, expanded)
}

// Like `ends_within_more` and `reads_within_more`. Each is an induction on its own spec function,
// so they can't be one lemma.
proof fn Syntax.expands_within_more(
  self,
  bindings: Map<Variable, Term>,
  term: Term,
  expanded: Term,
  levels: Int,
) {
  require @expands_within(bindings, term, expanded, levels)
  decreases levels
  claim @expands_within(bindings, term, expanded, levels + 1)

  if @value_in(bindings, term) is some(value) {
    @expands_within_more(bindings, value, expanded, levels - 1)
  } else {
    prove every index in 0..@arity(term) {
      @expands_within(bindings, @child(term, index), @child(expanded, index), levels)
    } by {
      @expands_within_more(bindings, @child(term, index), @child(expanded, index), levels - 1)
    }
  }
}

// A solution can't tell a term from its expansion.
proof fn Syntax.solution_absorbs_expansion(
  self,
  values: Map<Variable, Term>,
  bindings: Map<Variable, Term>,
  term: Term,
  expanded: Term,
  levels: Int,
) {
  require @is_lawful(), @solves(values, bindings), @expands_within(bindings, term, expanded, levels)
  decreases levels
  claim @unifies(values, term, expanded)

  (x, y) = (under(values, term), under(values, expanded))
  if @value_in(bindings, term) is some(value) {
    @solution_absorbs_expansion(values, bindings, value, expanded, levels - 1)
    @equality_chains(x, under(values, value), y)
  } else if @variable_of(term) is not none {} else {
    prove every index in 0..@width(x) { @are_equal(@branch(x, index), @branch(y, index)) } by {
      @solution_absorbs_expansion(
        values,
        bindings,
        @child(term, index),
        @child(expanded, index),
        levels - 1,
      )
    }
  }
}

proof fn Syntax.expansions_are_equal(
  self,
  bindings: Map<Variable, Term>,
  term: Term,
  a: Term,
  b: Term,
  a_levels: Int,
  b_levels: Int,
) {
  require @is_lawful(),
    @expands_within(bindings, term, a, a_levels),
    @expands_within(bindings, term, b, b_levels)
  decreases a_levels
  claim @are_equal(as_is(a), as_is(b))

  if @value_in(bindings, term) is some(value) {
    @expansions_are_equal(bindings, value, a, b, a_levels - 1, b_levels - 1)
  } else {
    prove every index in 0..@arity(term) {
      @are_equal(@branch(as_is(a), index), @branch(as_is(b), index))
    } by {
      @expansions_are_equal(
        bindings,
        @child(term, index),
        @child(a, index),
        @child(b, index),
        a_levels - 1,
        b_levels - 1,
      )
    }
  }
}

// `values` has the expansion of each bound variable, and nothing else.
spec fn Syntax.is_solved_form(
  self,
  values: Map<Variable, Term>,
  bindings: Map<Variable, Term>,
) -> Bool {
  every variable: Variable {
    if bindings.get(variable) is some(bound) {
      values.get(variable) is some(value) and @expands(bindings, bound, value)
    } else {
      not values.has(variable)
    }
  }
}

proof fn Syntax.solved_form_expands(
  self,
  values: Map<Variable, Term>,
  bindings: Map<Variable, Term>,
  term: Term,
  expanded: Term,
  levels: Int,
) {
  require @is_lawful(),
    @is_solved_form(values, bindings),
    @expands_within(bindings, term, expanded, levels)
  decreases levels
  claim @turns_into(values, term, expanded)

  x = under(values, term)
  if @value_in(bindings, term) is some(bound) {
    value = @head(x).term
    prove every depth: Depth {
      if @expands_within(bindings, bound, value, depth.levels) {
        @are_equal(as_is(value), as_is(expanded))
      }
    } by {
      @expansions_are_equal(bindings, bound, value, expanded, depth.levels, levels - 1)
    }

    @equality_by_parts(as_is(value), as_is(expanded))
  } else {
    prove every index in 0..@width(x) {
      @are_equal(@branch(x, index), @branch(as_is(expanded), index))
    } by {
      @solved_form_expands(
        values,
        bindings,
        @child(term, index),
        @child(expanded, index),
        levels - 1,
      )
    }
  }

  @equality_by_parts(x, as_is(expanded))
}

proof fn Syntax.solved_form_gives(
  self,
  values: Map<Variable, Term>,
  bindings: Map<Variable, Term>,
  term: Term,
  expanded: Term,
) {
  require @is_lawful(), @is_solved_form(values, bindings), @expands(bindings, term, expanded)
  claim @turns_into(values, term, expanded)

  prove every depth: Depth {
    if @expands_within(bindings, term, expanded, depth.levels) {
      @turns_into(values, term, expanded)
    }
  } by {
    @solved_form_expands(values, bindings, term, expanded, depth.levels)
  }
}

proof fn Syntax.solved_form_solves(
  self,
  values: Map<Variable, Term>,
  bindings: Map<Variable, Term>,
) {
  require @is_lawful(), @is_solved_form(values, bindings)
  claim @solves(values, bindings)

  prove every term: Term {
    if @value_in(bindings, term) is some(bound) { @unifies(values, term, bound) }
  } by {
    if @value_in(bindings, term) is some(given) and @value_in(values, term) is some(value) {
      @solved_form_gives(values, bindings, given, value)
      @equals_itself(under(values, term))
      @equality_chains(under(values, term), under(values, given), as_is(value))
    }
  }
}
