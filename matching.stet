part of unify

// The first place, from left to right, where the subject doesn't fit the pattern. `found` is the
// subject's subterm at `path`. `expected` is the pattern's, or part of what a variable that the
// pattern repeats had already matched.
pub data NoMatch<Term: Owned> { path: TermPath, expected: Term, found: Term }

NoMatch<Term: Owned> is Shown {
  fn text(self) -> Text { "the subject doesn't match the pattern at path {@path}" }
}

// Returns a binding for each of the pattern's variables, such that `substitute` turns the pattern
// into the subject. The subject's variables count as constants, even those that the pattern has
// too.
pub fn Syntax.match_pattern(self, pattern: Term, subject: Term) -> Map<Variable, Term>
    fails NoMatch<Term> {
  // These are borrowed, so that a match that fails hasn't copied them.
  var matched = Map<Variable, read Term>()
  var walk = PairWalk.new(pattern, subject)
  while walk.next() is some(pair) {
    if @variable_of(pair.left) is some(variable) {
      earlier = matched.get(variable) else {
        matched[variable] = pair.right
        continue
      }

      if find_difference(self, earlier, pair.right) is some(inner) {
        fail NoMatch<Term> {
          path: walk.path + inner.path,
          expected: inner.left,
          found: inner.right,
        }
      }
    } else if not walk.descend(self, pair) {
      fail NoMatch<Term> { path: walk.path, expected: pair.left, found: pair.right }
    }
  }

  var bindings = Map<Variable, Term>()
  for variable, term in matched { bindings[variable] = term }
  bindings
}
