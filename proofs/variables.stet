// The search for free variables finds all of them, and no others.

part of unify

proof fn Syntax.variables_by_parts(self, term: Term) {
  claim every variable: Variable {
    @mentions(term, variable)
      == (@variable_of(term) == variable
        or any index in 0..@arity(term) { @mentions(@child(term, index), variable) })
  } by {
    if @variable_of(term) == variable { @mentions_at(term, variable, Depth { levels: 1 }) }
    prove every index in 0..@arity(term), depth: Depth {
      if @mentions_within(@child(term, index), variable, depth.levels) { @mentions(term, variable) }
    } by {
      @mentions_at(term, variable, Depth { levels: depth.levels + 1 })
    }

    prove every index in 0..@arity(term), depth: Depth {
      if @mentions_within(@child(term, index), variable, depth.levels - 1) {
        @mentions(@child(term, index), variable)
      }
    } by {
      @mentions_at(@child(term, index), variable, Depth { levels: depth.levels - 1 })
    }
  }
}

proof fn Syntax.mentions_at(self, term: Term, variable: Variable, depth: Depth) {
  require @mentions_within(term, variable, depth.levels)
  claim @mentions(term, variable)
}

proof fn Syntax.is_free_at(
  self,
  bindings: Map<Variable, Term>,
  root: Variable,
  variable: Variable,
  depth: Depth,
) {
  require @is_free_within(bindings, root, variable, depth.levels)
  claim @is_free_under(bindings, root, variable)
}

proof fn Syntax.free_by_parts(self, bindings: Map<Variable, Term>, root: Variable) {
  claim every variable: Variable {
    @is_free_under(bindings, root, variable)
      == if bindings.get(root) is some(value) {
        @is_free_in(bindings, value, variable)
      } else {
        root == variable
      }
  } by {
    if bindings.get(root) is some(bound) {
      prove every next: Variable, depth: Depth {
        if @mentions(bound, next) and @is_free_within(bindings, next, variable, depth.levels) {
          @is_free_under(bindings, root, variable)
        }
      } by {
        @is_free_at(bindings, root, variable, Depth { levels: depth.levels + 1 })
      }

      prove every depth: Depth {
        if @is_free_within(bindings, root, variable, depth.levels) {
          @is_free_in(bindings, bound, variable)
        }
      } by {
        prove every next: Variable {
          if @is_free_within(bindings, next, variable, depth.levels - 1) {
            @is_free_under(bindings, next, variable)
          }
        } by {
          @is_free_at(bindings, next, variable, Depth { levels: depth.levels - 1 })
        }
      }
    } else {
      @is_free_at(bindings, root, root, Depth { levels: 1 })
    }
  }
}

spec fn Syntax.is_free_under_any(
  self,
  bindings: Map<Variable, Term>,
  roots: [Variable],
  variable: Variable,
) -> Bool {
  any root in roots { @is_free_under(bindings, root, variable) }
}

// What's free under this variable is free under one of the roots.
spec fn Syntax.adds_nothing(
  self,
  bindings: Map<Variable, Term>,
  roots: [Variable],
  met: Variable,
) -> Bool {
  opaque

  every variable: Variable {
    if @is_free_under(bindings, met, variable) { @is_free_under_any(bindings, roots, variable) }
  }
}

proof fn Syntax.value_adds_nothing(
  self,
  bindings: Map<Variable, Term>,
  roots: [Variable],
  met: Variable,
) {
  require @adds_nothing(bindings, roots, met)
  claim if bindings.get(met) is some(value) {
    every next: Variable {
      if @mentions(value, next) { @adds_nothing(bindings, roots, next) }
    }
  } else {
    @is_free_under_any(bindings, roots, met)
  }

  @free_by_parts(bindings, met)
}

spec fn Reached.has(self, variable: Variable) -> Bool {
  @free.has(variable) or @bound.has(variable)
}

// Each variable is in the right set, and each value has only free ones and earlier bound ones.
spec fn Reached.is_closed<Variable: Key + Owned + Copy, Term: Owned + Copy>(
  self,
  syntax: Syntax<Term, Variable>,
  bindings: Map<Variable, Term>,
) -> Bool {
  (every variable in @free { not bindings.has(variable) }) and every variable: Variable {
    if @bound.position(variable) is some(at) {
      bindings.get(variable) is some(value) and every next: Variable {
        if syntax.mentions(value, next) {
          @free.has(next) or (@bound.position(next) is some(earlier) and earlier < at)
        }
      }
    }
  }
}

spec fn waits_from<Variable: Key + Owned + Copy>(
  pending: [Visit<Variable>],
  first: Int,
  variable: Variable,
) -> Bool {
  any at in 0..pending.size { first <= at and pending[at].variable == variable }
}

spec fn Reached.will_finish<Variable: Key + Owned + Copy, Term: Owned + Copy>(
  self,
  syntax: Syntax<Term, Variable>,
  bindings: Map<Variable, Term>,
  pending: [Visit<Variable>],
) -> Bool {
  every at in 0..pending.size, next: Variable {
    if pending[at].is_second
        and bindings.get(pending[at].variable) is some(value)
        and syntax.mentions(value, next) {
      @has(next) or waits_from(pending, at + 1, next)
    }
  }
}

proof fn Reached.has_all_free<Variable: Key + Owned + Copy, Term: Owned + Copy>(
  self,
  syntax: Syntax<Term, Variable>,
  bindings: Map<Variable, Term>,
) {
  require @is_closed(syntax, bindings)
  claim every root: Variable, variable: Variable {
    if @has(root) and syntax.is_free_under(bindings, root, variable) { @free.has(variable) }
  } by {
    prove every depth: Depth {
      if syntax.is_free_within(bindings, root, variable, depth.levels) { @free.has(variable) }
    } by {
      @has_free(syntax, bindings, root, variable, depth.levels)
    }
  }
}

proof fn Reached.has_free<Variable: Key + Owned + Copy, Term: Owned + Copy>(
  self,
  syntax: Syntax<Term, Variable>,
  bindings: Map<Variable, Term>,
  root: Variable,
  variable: Variable,
  levels: Int,
) {
  require @is_closed(syntax, bindings),
    @has(root),
    syntax.is_free_within(bindings, root, variable, levels)
  decreases levels
  claim @free.has(variable)

  if bindings.get(root) is some(value) {
    prove every next: Variable {
      if syntax.mentions(value, next)
          and syntax.is_free_within(bindings, next, variable, levels - 1) {
        @free.has(variable)
      }
    } by {
      @has_free(syntax, bindings, next, variable, levels - 1)
    }
  }
}

// A term's expansion depends only on the bindings that it leads to.
proof fn Syntax.reached_bindings_suffice(
  self,
  reached: [Variable],
  all: Map<Variable, Term>,
  kept: Map<Variable, Term>,
  term: Term,
  expanded: Term,
  levels: Int,
) {
  require every variable: Variable {
    if @mentions(term, variable) { reached.has(variable) }
  }

  require every variable: Variable {
    if reached.has(variable) { identical(kept.get(variable), all.get(variable)) }
  }

  require every variable: Variable, next: Variable {
    if reached.has(variable) and all.get(variable) is some(value) and @mentions(value, next) {
      reached.has(next)
    }
  }

  decreases levels
  claim @expands_within(kept, term, expanded, levels)
    == @expands_within(all, term, expanded, levels)

  if levels <= 0 { return }
  @variables_by_parts(term)
  if @value_in(all, term) is some(value) {
    @reached_bindings_suffice(reached, all, kept, value, expanded, levels - 1)
  } else {
    prove every index in 0..@arity(term) {
      @expands_within(kept, @child(term, index), @child(expanded, index), levels - 1)
        == @expands_within(all, @child(term, index), @child(expanded, index), levels - 1)
    } by {
      @reached_bindings_suffice(
        reached,
        all,
        kept,
        @child(term, index),
        @child(expanded, index),
        levels - 1,
      )
    }
  }
}

proof fn Syntax.expansion_has_the_free(
  self,
  bindings: Map<Variable, Term>,
  term: Term,
  expanded: Term,
  variable: Variable,
  levels: Int,
) {
  require @expands_within(bindings, term, expanded, levels)
  decreases levels
  claim @mentions(expanded, variable) == @is_free_in(bindings, term, variable)

  @variables_by_parts(term)
  @variables_by_parts(expanded)
  if @variable_of(term) is some(root) {
    @free_by_parts(bindings, root)
    if bindings.get(root) is some(value) {
      @expansion_has_the_free(bindings, value, expanded, variable, levels - 1)
    }
  } else {
    prove every index in 0..@arity(term) {
      @mentions(@child(expanded, index), variable)
        == @is_free_in(bindings, @child(term, index), variable)
    } by {
      @expansion_has_the_free(
        bindings,
        @child(term, index),
        @child(expanded, index),
        variable,
        levels - 1,
      )
    }
  }
}

proof fn Reached.bindings_suffice<Variable: Key + Owned + Copy, Term: Owned + Copy>(
  self,
  syntax: Syntax<Term, Variable>,
  all: Map<Variable, Term>,
  kept: Map<Variable, Term>,
  term: Term,
) {
  require @is_closed(syntax, all)
  require every variable: Variable {
    if syntax.mentions(term, variable) { @has(variable) }
  }

  require every variable: Variable {
    if @has(variable) { identical(kept.get(variable), all.get(variable)) }
  }

  claim every body: Term {
    syntax.expands(kept, term, body) == syntax.expands(all, term, body)
  }

  both = @free.keys() + @bound.keys()
  prove every body: Term, depth: Depth {
    syntax.expands_within(kept, term, body, depth.levels)
      == syntax.expands_within(all, term, body, depth.levels)
  } by {
    syntax.reached_bindings_suffice(both, all, kept, term, body, depth.levels)
  }
}

proof fn Unifier.expansion_is_in_use(self, term: Term, expanded: Term, levels: Int) {
  require @syntax().is_over(term, @in_use),
    @syntax().expands_within(@bindings, term, expanded, levels)
  decreases levels
  claim @syntax().is_over(expanded, @in_use)

  @syntax().variables_by_parts(term)
  if @syntax().value_in(@bindings, term) is some(value) {
    @expansion_is_in_use(value, expanded, levels - 1)
  } else {
    prove every index in 0..@syntax().arity(term) {
      @syntax().is_over(@syntax().child(expanded, index), @in_use)
    } by {
      @expansion_is_in_use(
        @syntax().child(term, index),
        @syntax().child(expanded, index),
        levels - 1,
      )
    }
  }
}
