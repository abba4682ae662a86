// A term reads as a target just when its parts do, and reads as no two unequal ones.

part of unify

proof fn Unifier.reads_at(self, x: Reading<Term, Variable>, target: Term, depth: Depth) {
  require @reads_within(x, target, depth.levels)
  claim @reads_as(x, target)
}

// Like `ends_within_more` and `expands_within_more`. Each is an induction on its own spec function,
// so they can't be one lemma.
proof fn Unifier.reads_within_more(
  self,
  x: Reading<Term, Variable>,
  target: Term,
  levels: Int,
  limit: Int,
) {
  require @reads_within(x, target, levels), levels <= limit
  decreases levels
  claim @reads_within(x, target, limit)

  if @value_behind(x) is some(value) {
    @reads_within_more(value, target, levels - 1, limit - 1)
  } else if @choice_for(x) is none {
    prove every index in 0..@syntax().arity(x.term) {
      @reads_within(@below(x, index), @syntax().child(target, index), limit - 1)
    } by {
      @reads_within_more(@below(x, index), @syntax().child(target, index), levels - 1, limit - 1)
    }
  }
}

spec fn Unifier.parts_read_as(self, x: Reading<Term, Variable>, target: Term) -> Bool {
  if @value_behind(x) is some(value) { return @reads_as(value, target) }
  if @choice_for(x) is some(choice) { return @syntax().are_equal(as_is(choice), as_is(target)) }
  @syntax().same_root(x.term, target) and every index in 0..@syntax().arity(x.term) {
    @reads_as(@below(x, index), @syntax().child(target, index))
  }
}

spec fn Unifier.child_reads_within(
  self,
  x: Reading<Term, Variable>,
  target: Term,
  index: Int,
  depth: Depth,
) -> Bool {
  @reads_within(@below(x, index), @syntax().child(target, index), depth.levels)
}

proof fn Unifier.children_read_together(self, x: Reading<Term, Variable>, target: Term) {
  require @value_behind(x) is none, @choice_for(x) is none, @parts_read_as(x, target)
  claim @reads_as(x, target)

  count = @syntax().arity(x.term)
  prove every index in 0..count, depth: Depth, deeper: Depth {
    if @child_reads_within(x, target, index, depth) and depth.levels <= deeper.levels {
      @child_reads_within(x, target, index, deeper)
    }
  } by {
    @reads_within_more(
      @below(x, index),
      @syntax().child(target, index),
      depth.levels,
      deeper.levels,
    )
  }

  one_depth_does_for_all(count, (index, depth) => @child_reads_within(x, target, index, depth))
  prove every depth: Depth {
    if depth.levels >= 0
        and every index in 0..count { @child_reads_within(x, target, index, depth) } {
      @reads_as(x, target)
    }
  } by {
    @reads_at(x, target, Depth { levels: depth.levels + 1 })
  }
}

proof fn Unifier.reading_by_parts(self, x: Reading<Term, Variable>, target: Term) {
  claim @reads_as(x, target) == @parts_read_as(x, target)

  // If the term reads as the target, its parts do so one level lower.
  prove every depth: Depth {
    if @reads_within(x, target, depth.levels) { @parts_read_as(x, target) }
  } by {
    lower = Depth { levels: depth.levels - 1 }
    if @value_behind(x) is some(behind) {
      @reads_at(behind, target, lower)
    } else if @choice_for(x) is none {
      prove every index in 0..@syntax().arity(x.term) {
        @reads_as(@below(x, index), @syntax().child(target, index))
      } by {
        @reads_at(@below(x, index), @syntax().child(target, index), lower)
      }
    }
  }

  // If its parts do, the term does so one level higher.
  if not @parts_read_as(x, target) {
    unfold @reads_as(x, target)
  } else if @value_behind(x) is some(value) {
    prove every depth: Depth {
      if @reads_within(value, target, depth.levels) { @reads_as(x, target) }
    } by {
      @reads_at(x, target, Depth { levels: depth.levels + 1 })
    }

    unfold @reads_as(value, target)
  } else if @choice_for(x) is none {
    @children_read_together(x, target)
  } else {
    @reads_at(x, target, Depth { levels: 1 })
  }
}

proof fn Unifier.reading_is_unique(self, x: Reading<Term, Variable>, target: Term, other: Term) {
  require @syntax().is_lawful(), @reads_as(x, target)
  claim @reads_as(x, other) == @syntax().are_equal(as_is(target), as_is(other))

  prove every depth: Depth {
    if @reads_within(x, target, depth.levels) {
      @reads_as(x, other) == @syntax().are_equal(as_is(target), as_is(other))
    }
  } by {
    @reading_is_unique_within(x, target, other, depth.levels)
  }
}

proof fn Unifier.reading_is_unique_within(
  self,
  x: Reading<Term, Variable>,
  target: Term,
  other: Term,
  levels: Int,
) {
  require @syntax().is_lawful(), @reads_within(x, target, levels)
  decreases levels
  claim @reads_as(x, other) == @syntax().are_equal(as_is(target), as_is(other))

  @reading_by_parts(x, other)
  if @value_behind(x) is some(value) {
    @reading_is_unique_within(value, target, other, levels - 1)
  } else if @choice_for(x) is some(choice) {
    @syntax().equality_chains(as_is(choice), as_is(target), as_is(other))
  } else {
    prove every index in 0..@syntax().arity(x.term) {
      @reads_as(@below(x, index), @syntax().child(other, index)) == @syntax()
        .are_equal(@syntax().branch(as_is(target), index), @syntax().branch(as_is(other), index))
    } by {
      @reading_is_unique_within(
        @below(x, index),
        @syntax().child(target, index),
        @syntax().child(other, index),
        levels - 1,
      )
    }

    @syntax().equality_by_parts(as_is(target), as_is(other))
  }
}

// Outside a scheme, reading a term is applying the Unifier.
proof fn Unifier.reads_as_expansion(self, term: Term, expanded: Term, levels: Int) {
  require @syntax().is_lawful(), @syntax().expands_within(@bindings, term, expanded, levels)
  decreases levels
  claim @reads_as(Reading { term, inside: none }, expanded)

  x = Reading<Term, Variable> { term, inside: none }
  if @syntax().value_in(@bindings, term) is some(value) {
    @reads_as_expansion(value, expanded, levels - 1)
  } else {
    prove every index in 0..@syntax().arity(term) {
      @reads_as(@below(x, index), @syntax().child(expanded, index))
    } by {
      @reads_as_expansion(
        @syntax().child(term, index),
        @syntax().child(expanded, index),
        levels - 1,
      )
    }
  }

  @reading_by_parts(x, expanded)
}

// `values` has what's chosen for each quantified variable, and this Unifier applied to the others.
spec fn Unifier.spells_out(
  self,
  filling: Filling<Term, Variable>,
  values: Map<Variable, Term>,
) -> Bool {
  every variable: Variable {
    if filling.scheme.quantified.has(variable) {
      identical(values.get(variable), filling.chosen.get(variable))
    } else if @bindings.get(variable) is some(bound) {
      values.get(variable) is some(value) and @syntax().expands(@bindings, bound, value)
    } else {
      not values.has(variable)
    }
  }
}

// Inside one, it's substituting those values into the body.
proof fn Unifier.reads_as_filled_body(
  self,
  filling: Filling<Term, Variable>,
  values: Map<Variable, Term>,
  term: Term,
  body: Term,
  filled: Term,
  levels: Int,
) {
  require @syntax().is_lawful(),
    @spells_out(filling, values),
    @syntax().turns_into(values, body, filled)
  require @syntax().expands_within(filling.scheme.bindings, term, body, levels)
  decreases levels
  claim @reads_as(Reading { term, inside: filling }, filled)

  x = Reading<Term, Variable> { term, inside: filling }
  @reading_by_parts(x, filled)
  if @syntax().value_in(filling.scheme.bindings, term) is some(part) {
    @reads_as_filled_body(filling, values, part, body, filled, levels - 1)
    return
  }

  @syntax().equality_by_parts(under(values, body), as_is(filled))
  if @syntax().value_in(values, term) is some(value) {
    @syntax().equality_by_parts(as_is(value), as_is(filled))
    if @value_behind(x) is some(bound) {
      prove every depth: Depth {
        if @syntax().expands_within(@bindings, bound.term, value, depth.levels) {
          @reads_as(bound, filled)
        }
      } by {
        @reads_as_expansion(bound.term, value, depth.levels)
        @reading_is_unique(bound, value, filled)
      }
    }
  } else {
    @syntax().roots_chain(term, body, filled)
    prove every index in 0..@syntax().arity(term) {
      @reads_as(@below(x, index), @syntax().child(filled, index))
    } by {
      @reads_as_filled_body(
        filling,
        values,
        @syntax().child(term, index),
        @syntax().child(body, index),
        @syntax().child(filled, index),
        levels - 1,
      )
    }
  }
}
