// Walks two terms side by side, parents first and from left to right.

import ./unify { Syntax, TermPath }

// The subterms at one place. Their parents' path has `parent_depth` steps, and `index` is their
// position among their siblings, or none for the roots.
pub type Pair<Term> { pub left: read Term, pub right: read Term, parent_depth: Size, index: Size? }

// `path` leads to the pair that `next` last returned.
pub type PairWalk<Term> { pending: List<Pair<Term>>, pub readonly path: TermPath = [] }

pub fn PairWalk.new(left: read Term, right: read Term) -> PairWalk<Term> {
  PairWalk { pending: [Pair { left, right, parent_depth: 0, index: none }] }
}

pub fn PairWalk.next(edit self) -> Pair<Term>? {
  pair = try @pending.pop()
  @path.truncate(pair.parent_depth)
  if pair.index is some(index) { @path.push(index) }
  pair
}

// Visits the pair's children next, if it has the same constructor and as many children on both
// sides. Returns whether it does.
pub fn PairWalk.descend<Term: Owned + Copy, Variable: Key + Owned + Copy>(
  edit self,
  syntax: Syntax<Term, Variable>,
  pair: Pair<Term>,
) -> Bool {
  from pair, syntax

  if syntax.variable_of(pair.left) is not none or syntax.variable_of(pair.right) is not none {
    return false
  }

  if not syntax.same_constructor(pair.left, pair.right) { return false }
  lefts = syntax.children_of(pair.left)
  rights = syntax.children_of(pair.right)
  if lefts.size != rights.size { return false }
  for index in reverse 0..lefts.size {
    @pending.push(Pair {
      left: lefts[index],
      right: rights[index],
      parent_depth: @path.size,
      index,
    })
  }

  true
}

pub data Difference<Term> { path: TermPath, left: read Term, right: read Term }

// Returns the first place where two terms differ, or none if they're structurally equal.
pub fn find_difference<Term: Owned + Copy, Variable: Key + Owned + Copy>(
  syntax: Syntax<Term, Variable>,
  left: Term,
  right: Term,
) -> Difference<Term>? {
  var walk = PairWalk.new(left, right)
  while walk.next() is some(pair) {
    agrees = if syntax.variable_of(pair.left) is some(variable) {
      syntax.variable_of(pair.right) == variable
    } else {
      walk.descend(syntax, pair)
    }

    if not agrees {
      return Difference { path: walk.path, left: pair.left, right: pair.right }
    }
  }

  none
}
