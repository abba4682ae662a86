// What a walk's two steps do to the facts that its loops keep.

part of pair_walk

pub proof fn PairWalk.took<Term: Owned + Copy, Variable: Key + Owned + Copy>(
  self,
  syntax: Syntax<Term, Variable>,
  before: PairWalk<Term>,
  pair: Pair<Term>,
  left: Term,
  right: Term,
) {
  require before.is_inside(syntax, left, right), @has_taken(before, pair)
  claim @is_inside(syntax, left, right)
    and every rest in @pending { rest.parent_depth <= @path.size }
  claim syntax.is_at(left, @path, pair.left) and syntax.is_at(right, @path, pair.right)
  claim every values: Map<Variable, Term>? {
    before.rest_matches(syntax, values)
      == (@rest_matches(syntax, values) and pair.matches(syntax, values))
  }

  prove identical(before.pending[@pending.size], pair)
  prove every at, rest in @pending {
    identical(before.pending[at], rest)
      and rest.parent_depth <= pair.parent_depth
      and rest.place(@path) == rest.place(before.path)
  }
}

pub proof fn PairWalk.descended<Term: Owned + Copy, Variable: Key + Owned + Copy>(
  self,
  syntax: Syntax<Term, Variable>,
  before: PairWalk<Term>,
  pair: Pair<Term>,
  left: Term,
  right: Term,
) {
  require before.is_inside(syntax, left, right), @has_descended(syntax, before, pair)
  require syntax.is_at(left, @path, pair.left), syntax.is_at(right, @path, pair.right)
  require syntax.variable_of(pair.left) is none, syntax.same_root(pair.left, pair.right)
  claim @is_inside(syntax, left, right)
  claim every values: Map<Variable, Term>? {
    @rest_matches(syntax, values)
      == (before.rest_matches(syntax, values) and pair.matches(syntax, values))
  } by {
    (x, y) = (Instance { term: pair.left, values }, as_is<Term, Variable>(pair.right))
    syntax.equality_by_parts(x, y)
    prove every index in 0..syntax.width(x) {
      syntax.are_equal(syntax.branch(x, index), syntax.branch(y, index))
        == @pending[@pending.size - 1 - index].matches(syntax, values)
    }

    prove every at in before.pending.size..@pending.size {
      if pair.matches(syntax, values) { @pending[at].matches(syntax, values) }
    } by {
      index = @pending.size - 1 - at
      prove syntax.are_equal(syntax.branch(x, index), syntax.branch(y, index))
    }
  }

  prove every at in before.pending.size..@pending.size {
    syntax.is_at(left, @pending[at].place(@path), @pending[at].left)
      and syntax.is_at(right, @pending[at].place(@path), @pending[at].right)
  } by {
    child = @pending[at]
    prove child.is_child(syntax, pair, @path.size, @pending.size - 1 - at)
    if child.index is some(position) {
      path_grows(syntax, left, @path, pair.left, position)
      path_grows(syntax, right, @path, pair.right, position)
    }
  }
}

proof fn path_grows<Term: Owned + Copy, Variable: Key + Owned + Copy>(
  syntax: Syntax<Term, Variable>,
  whole: Term,
  path: [Size],
  part: Term,
  index: Size,
) {
  require syntax.is_at(whole, path, part), index < syntax.arity(part)
  claim syntax.is_at(whole, path + [index], syntax.child(part, index))

  prove (path + [index])[..path.size] == path
}
