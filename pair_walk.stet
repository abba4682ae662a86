// Walks two terms side by side, parents first and from left to right.

part proofs/pair_walk

import ./unify { Substituted, Syntax, TermPath, as_is }

// The subterms at one place. `index` is their position among their siblings.
pub type Pair<Term> { pub left: read Term, pub right: read Term, depth: Int, index: Size }

// `path` leads to the pair that `next` last returned.
pub type PairWalk<Term> { pending: List<Pair<Term>>, pub readonly path: TermPath = [] }

pub fn PairWalk.new(left: read Term, right: read Term) -> PairWalk<Term> {
  PairWalk { pending: [Pair { left, right, depth: 0, index: 0 }] }
}

pub fn PairWalk.next(edit self) -> Pair<Term>? {
  pair = try @pending.pop()
  if pair.depth > 0 {
    @path.truncate(pair.depth - 1)
    @path.push(pair.index)
  } else {
    @path.clear()
  }

  pair
}

// Visits the pair's children next, if it has the same constructor and as many children on both
// sides. Returns whether it does.
pub fn PairWalk.descend<Term: Owned + Copy, Variable: Key + Owned + Copy>(
  edit self,
  syntax: Syntax<Term, Variable>,
  pair: Pair<Term>,
) -> Bool {
  from pair, syntax
  claim result
    == (syntax.variable_of(pair.left) is none and syntax.same_root(pair.left, pair.right))
  claim @path == old @path
  claim if result { @has_descended(syntax, old self, pair) } else { identical(self, old self) }

  if syntax.variable_of(pair.left) is not none or syntax.variable_of(pair.right) is not none {
    return false
  }

  if not syntax.same_constructor(pair.left, pair.right) { return false }
  lefts = syntax.children_of(pair.left)
  rights = syntax.children_of(pair.right)
  if lefts.size != rights.size { return false }
  for index in reverse 0..lefts.size {
    @pending.push(Pair { left: lefts[index], right: rights[index], depth: @path.size + 1, index })
  }

  true
}

pub data Difference<Term> { path: TermPath, left: read Term, right: read Term }

// Returns the first place where two terms differ, or none if they're structurally equal.
pub fn find_difference<Term: Owned + Copy, Variable: Key + Owned + Copy>(
  syntax: Syntax<Term, Variable>,
  left: Term,
  right: Term,
) -> Difference<Term>? {
  claim (result is none) == syntax.are_equal(as_is(left), as_is(right))
  claim if result is some(found) {
    syntax.is_at(left, found.path, found.left)
      and syntax.is_at(right, found.path, found.right)
      and not syntax.same_root(found.left, found.right)
  }

  var walk = PairWalk.new(left, right)
  loop {
    invariant walk.is_inside(syntax, left, right)
    invariant syntax.are_equal(as_is(left), as_is(right)) == walk.rest_matches(syntax, none)

    pair = walk.next() else return none
    spec taken = walk
    agrees = if syntax.variable_of(pair.left) is some(variable) {
      syntax.variable_of(pair.right) == variable
    } else {
      walk.descend(syntax, pair)
    }

    proof syntax.equality_by_parts(as_is(pair.left), as_is(pair.right))
    proof if agrees and syntax.variable_of(pair.left) is none {
      walk.descended(syntax, taken, pair, left, right)
    }

    if not agrees {
      return Difference { path: walk.path, left: pair.left, right: pair.right }
    }
  }
}

// The claims above use these definitions.

// Each pending pair is at its place in the two terms, and the deepest come last.
pub spec fn PairWalk.is_inside<Term: Owned + Copy, Variable: Key + Owned + Copy>(
  self,
  syntax: Syntax<Term, Variable>,
  left: Term,
  right: Term,
) -> Bool {
  every at, pair in @pending {
    pair.parent_depth() <= @path.size
      and syntax.is_at(left, pair.place(@path), pair.left)
      and syntax.is_at(right, pair.place(@path), pair.right)
      and every earlier in 0..at { @pending[earlier].parent_depth() <= pair.parent_depth() }
  }
}

spec fn Pair.parent_depth(self) -> Int { max(@depth - 1, 0) }

spec fn Pair.place(self, path: [Size]) -> [Size] {
  require @parent_depth() <= path.size

  if @depth > 0 { path[..@parent_depth()] + [@index] } else { [] }
}

// Substituting `values` into the left side gives the right side.
pub spec fn Pair.matches<Term: Owned + Copy, Variable: Key + Owned + Copy>(
  self,
  syntax: Syntax<Term, Variable>,
  values: Map<Variable, Term>?,
) -> Bool {
  syntax.are_equal(Substituted { term: @left, values }, as_is(@right))
}

pub spec fn PairWalk.rest_matches<Term: Owned + Copy, Variable: Key + Owned + Copy>(
  self,
  syntax: Syntax<Term, Variable>,
  values: Map<Variable, Term>?,
) -> Bool {
  every pair in @pending { pair.matches(syntax, values) }
}

spec fn Pair.is_child<Term: Owned + Copy, Variable: Key + Owned + Copy>(
  self,
  syntax: Syntax<Term, Variable>,
  parent: Pair<Term>,
  depth: Int,
  index: Int,
) -> Bool {
  @depth == depth + 1
    and @index == index
    and identical(@left, syntax.child(parent.left, index))
    and identical(@right, syntax.child(parent.right, index))
}

// The pair's children were added to what was pending, with the first of them last.
pub spec fn PairWalk.has_descended<Term: Owned + Copy, Variable: Key + Owned + Copy>(
  self,
  syntax: Syntax<Term, Variable>,
  before: PairWalk<Term>,
  pair: Pair<Term>,
) -> Bool {
  @path == before.path
    and @pending.size == before.pending.size + syntax.arity(pair.left)
    and (every at, kept in before.pending { identical(@pending[at], kept) })
    and every at in before.pending.size..@pending.size {
      @pending[at].is_child(syntax, pair, @path.size, @pending.size - 1 - at)
    }
}

pub spec fn PairWalk.has_taken(self, before: PairWalk<Term>, pair: Pair<Term>) -> Bool {
  identical(before.pending, @pending + [pair])
    and if pair.parent_depth() <= before.path.size { @path == pair.place(before.path) }
}
