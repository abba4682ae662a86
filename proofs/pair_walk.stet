// What a walk's two steps do to the facts that its loops keep.

part of pair_walk

pub proof fn PairWalk.took<Term: Owned + Copy, Variable: Key + Owned + Copy>(
  self,
  syntax: Syntax<Term, Variable>,
  before: PairWalk<Term>,
  pair: Pair<Term>,
  left: Term,
  right: Term,
) {
  require before.is_inside(syntax, left, right), @has_taken(before, pair)
  claim @is_inside(syntax, left, right)
    and every rest in @pending { rest.parent_depth() <= @path.size }
  claim syntax.is_at(left, @path, pair.left) and syntax.is_at(right, @path, pair.right)
  claim every values: Map<Variable, Term>? {
    before.rest_matches(syntax, values)
      == (@rest_matches(syntax, values) and pair.matches(syntax, values))
  }
}

pub proof fn PairWalk.descended<Term: Owned + Copy, Variable: Key + Owned + Copy>(
  self,
  syntax: Syntax<Term, Variable>,
  before: PairWalk<Term>,
  pair: Pair<Term>,
  left: Term,
  right: Term,
) {
  require before.is_inside(syntax, left, right), @has_descended(syntax, before, pair)
  require syntax.is_at(left, @path, pair.left), syntax.is_at(right, @path, pair.right)
  require syntax.variable_of(pair.left) is none, syntax.same_root(pair.left, pair.right)
  claim @is_inside(syntax, left, right)
  claim every values: Map<Variable, Term>? {
    @rest_matches(syntax, values)
      == (before.rest_matches(syntax, values) and pair.matches(syntax, values))
  } by {
    (x, y) = (Substituted { term: pair.left, values }, as_is<Term, Variable>(pair.right))
    syntax.equality_by_parts(x, y)
    prove every index in 0..syntax.width(x) {
      syntax.are_equal(syntax.branch(x, index), syntax.branch(y, index))
        == @pending[@pending.size - 1 - index].matches(syntax, values)
    }
  }
}
