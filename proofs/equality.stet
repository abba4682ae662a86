// Structural equality is an equivalence, and holds just when the roots and the branches are equal.

part of unify

internal proof fn Syntax.roots_chain(self, a: Term, b: Term, c: Term) {
  require @is_lawful()
  claim @same_root(a, a) and @same_root(a, b) == @same_root(b, a)
  claim if @same_root(a, b) { @same_root(a, c) == @same_root(b, c) }
}

internal proof fn Syntax.rebuild_keeps_parts(self, term: Term, children: List<Term>) {
  claim if @is_lawful() and children.size == @arity(term) > 0 {
    @has_parts(@rebuild(term, children), term, children)
  }
}

proof fn Syntax.agrees_with_itself(self, x: Substituted<Term, Variable>, levels: Int) {
  require @is_lawful()
  decreases levels
  claim @agree(x, x, levels)

  if levels > 0 {
    prove every index in 0..@width(x) {
      @agree(@branch(x, index), @branch(x, index), levels - 1)
    } by {
      @agrees_with_itself(@branch(x, index), levels - 1)
    }
  }
}

proof fn Syntax.agreement_chains(
  self,
  x: Substituted<Term, Variable>,
  y: Substituted<Term, Variable>,
  z: Substituted<Term, Variable>,
  levels: Int,
) {
  require @is_lawful(), @agree(x, y, levels), @agree(x, z, levels)
  decreases levels
  claim @agree(y, z, levels)

  if levels > 0 {
    prove every index in 0..@width(x) {
      @agree(@branch(y, index), @branch(z, index), levels - 1)
    } by {
      @agreement_chains(@branch(x, index), @branch(y, index), @branch(z, index), levels - 1)
    }
  }
}

internal proof fn Syntax.equals_itself(self, x: Substituted<Term, Variable>) {
  require @is_lawful()
  claim @are_equal(x, x) and @are_equal(x, @head(x)) and @are_equal(@head(x), x)

  prove every depth: Depth {
    @agree(x, x, depth.levels)
      and @agree(x, @head(x), depth.levels)
      and @agree(@head(x), x, depth.levels)
  } by {
    @agrees_with_itself(x, depth.levels)
  }
}

proof fn Syntax.both_equal(
  self,
  x: Substituted<Term, Variable>,
  y: Substituted<Term, Variable>,
  z: Substituted<Term, Variable>,
) {
  require @is_lawful()
  claim if @are_equal(x, y) and @are_equal(x, z) { @are_equal(y, z) }

  if @are_equal(x, y) and @are_equal(x, z) {
    prove every depth: Depth { @agree(y, z, depth.levels) } by {
      @agreement_chains(x, y, z, depth.levels)
    }
  }
}

// Two equal terms can stand in for each other in a comparison with a third.
internal proof fn Syntax.equality_chains(
  self,
  x: Substituted<Term, Variable>,
  y: Substituted<Term, Variable>,
  z: Substituted<Term, Variable>,
) {
  require @is_lawful()
  claim @are_equal(x, y) == @are_equal(y, x)
    and @are_equal(x, z) == @are_equal(z, x)
    and @are_equal(y, z) == @are_equal(z, y)
  claim if @are_equal(x, y) { @are_equal(x, z) == @are_equal(y, z) }
  claim if @are_equal(x, z) and @are_equal(y, z) { @are_equal(x, y) }

  @equality_is_mutual(x, y)
  @both_equal(x, y, z)
}

internal proof fn Syntax.equality_is_mutual(
  self,
  x: Substituted<Term, Variable>,
  y: Substituted<Term, Variable>,
) {
  require @is_lawful()
  claim @are_equal(x, y) == @are_equal(y, x)

  @equals_itself(x)
  @both_equal(x, y, x)
}

internal spec fn Syntax.parts_match(
  self,
  x: Substituted<Term, Variable>,
  y: Substituted<Term, Variable>,
) -> Bool {
  @same_root(@head(x).term, @head(y).term)
    and every index in 0..@width(x) { @are_equal(@branch(x, index), @branch(y, index)) }
}

internal proof fn Syntax.equality_by_parts(
  self,
  x: Substituted<Term, Variable>,
  y: Substituted<Term, Variable>,
) {
  claim @are_equal(x, y) == @parts_match(x, y)

  if @are_equal(x, y) {
    @equal_terms_agree(x, y, Depth { levels: 1 })
    prove every index in 0..@width(x) { @are_equal(@branch(x, index), @branch(y, index)) } by {
      prove every depth: Depth { @agree(@branch(x, index), @branch(y, index), depth.levels) } by {
        @equal_terms_agree(x, y, Depth { levels: depth.levels + 1 })
      }
    }
  }

  if @parts_match(x, y) {
    prove every depth: Depth { @agree(x, y, depth.levels) } by {
      prove every index in 0..@width(x) {
        @agree(@branch(x, index), @branch(y, index), depth.levels - 1)
      } by {
        @equal_terms_agree(@branch(x, index), @branch(y, index), Depth { levels: depth.levels - 1 })
      }
    }
  }
}

proof fn Syntax.equal_terms_agree(
  self,
  x: Substituted<Term, Variable>,
  y: Substituted<Term, Variable>,
  depth: Depth,
) {
  require @are_equal(x, y)
  claim @agree(x, y, depth.levels)
}

// Terms that are equal as they're written stay equal under any substitution.
proof fn Syntax.equal_terms_unify(self, values: Map<Variable, Term>, a: Term, b: Term) {
  require @is_lawful(), @are_equal(as_is(a), as_is(b))
  claim @unifies(values, a, b)

  prove every depth: Depth { @agree(under(values, a), under(values, b), depth.levels) } by {
    @equal_terms_agree_under(values, a, b, depth.levels)
  }
}

proof fn Syntax.equal_terms_agree_under(
  self,
  values: Map<Variable, Term>,
  a: Term,
  b: Term,
  levels: Int,
) {
  require @is_lawful(), @are_equal(as_is(a), as_is(b))
  decreases levels
  claim @agree(under(values, a), under(values, b), levels)

  if levels <= 0 { return }
  @equality_by_parts(as_is(a), as_is(b))
  if @value_in(values, a) is some(value) {
    @agrees_with_itself(as_is(value), levels)
  } else {
    prove every index in 0..@arity(a) {
      @agree(under(values, @child(a, index)), under(values, @child(b, index)), levels - 1)
    } by {
      @equal_terms_agree_under(values, @child(a, index), @child(b, index), levels - 1)
    }
  }
}

// Two occurrences of a variable may differ in what the Syntax ignores.
proof fn Syntax.variable_equals_itself(self, values: Map<Variable, Term>, a: Term, b: Term) {
  require @is_lawful(), @variable_of(a) is not none, @variable_of(a) == @variable_of(b)
  claim @unifies(values, a, b)

  @equals_itself(under(values, a))
}

proof fn Syntax.equal_terms_are_as_deep(
  self,
  x: Substituted<Term, Variable>,
  y: Substituted<Term, Variable>,
  levels: Int,
  limit: Int,
) {
  require @are_equal(x, y), @is_within(x, levels), levels <= limit
  decreases levels
  claim @is_within(y, limit)

  @equality_by_parts(x, y)
  prove every index in 0..@width(y) { @is_within(@branch(y, index), limit - 1) } by {
    @equal_terms_are_as_deep(@branch(x, index), @branch(y, index), levels - 1, limit - 1)
  }
}
