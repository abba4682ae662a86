// Reusing or binding a part changes nothing that a special case of the Unifier could tell.

part of unify

spec fn Syntax.unifies_all(
  self,
  values: Map<Variable, Term>,
  pairs: [(read Term, read Term)],
) -> Bool {
  every pair in pairs { @unifies(values, pair.0, pair.1) }
}

spec fn Syntax.unifies_children(
  self,
  values: Map<Variable, Term>,
  a: Term,
  b: Term,
  count: Int,
) -> Bool {
  every index in 0..count { @unifies(values, @child(a, index), @child(b, index)) }
}

// `x` and `y` can stand in for `a` and `b`, and unify if their roots and their children do.
proof fn Unifier.pair_unifies_by_parts(self, a: Term, b: Term, x: Term, y: Term) {
  require @syntax().is_lawful(),
    every values: Map<Variable, Term> {
      if @is_solved_by(values) {
        @syntax().unifies(values, a, x) and @syntax().unifies(values, b, y)
      }
    }

  claim every values: Map<Variable, Term> {
    if @is_solved_by(values) {
      @syntax().unifies(values, a, b) == @syntax().unifies(values, x, y)
    }
  } by {
    @syntax().equality_chains(under(values, a), under(values, x), under(values, b))
    @syntax().equality_chains(under(values, b), under(values, y), under(values, x))
  }

  claim every values: Map<Variable, Term> {
    if @syntax().same_root(x, y) and @syntax().unifies_children(values, x, y, @syntax().arity(x)) {
      @syntax().unifies(values, x, y)
    }
  } by {
    @syntax().equals_itself(under(values, x))
    @syntax().equality_by_parts(under(values, x), under(values, x))
    @syntax().equality_by_parts(under(values, x), under(values, y))
  }
}

spec fn Syntax.stands_for(self, parts: Map<Variable, Term>, stand_in: Term, part: Term) -> Bool {
  @value_in(parts, stand_in) is some(value) and identical(value, part)
}
