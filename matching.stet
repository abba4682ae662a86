part of unify

// The first place, from left to right, where the subject doesn't fit the pattern. `found` is the
// subject's subterm at `path`. `expected` is the pattern's, or part of what a variable that the
// pattern repeats had already matched.
pub data NoMatch<Term: Owned> { path: TermPath, expected: Term, found: Term }

NoMatch<Term: Owned> is Shown {
  fn text(self) -> Text { Mismatch { path: @path }.text() }
}

// The same place as a NoMatch has, without the terms that are there.
pub data Mismatch { path: TermPath }

Mismatch is Shown {
  fn text(self) -> Text { "the subject doesn't match the pattern at path {@path}" }
}

// Returns a binding for each of the pattern's variables, such that `substitute` turns the pattern
// into the subject. The subject's variables count as constants, even those that the pattern has
// too. A failure copies the two subterms that differ, which `try_pattern` doesn't.
pub fn Syntax.match_pattern(self, pattern: Term, subject: Term) -> Map<Variable, Term>
    fails NoMatch<Term> {
  claim if succeeds and @is_lawful() { @turns_into(result, pattern, subject) }
  claim if succeeds {
    every variable, _ in result { @has_variable(pattern, variable) }
  }

  // It only fails if nothing would do, and the path leads to what didn't fit.
  claim if fails and @is_lawful() {
    every values: Map<Variable, Term> { not @turns_into(values, pattern, subject) }
  }

  claim if fails failure {
    @is_at(subject, failure.path, failure.found) and not @same_root(failure.expected, failure.found)
  }

  match take @attempt(pattern, subject) {
    :matched(bindings) => bindings
    :differs(at) => fail NoMatch<Term> { path: at.path, expected: at.left, found: at.right }
  }
}

// Like `match_pattern`, but a failure has only the path, and so costs only what was compared.
pub fn Syntax.try_pattern(self, pattern: Term, subject: Term) -> Map<Variable, Term>
    fails Mismatch {
  claim if succeeds and @is_lawful() { @turns_into(result, pattern, subject) }
  claim if succeeds {
    every variable, _ in result { @has_variable(pattern, variable) }
  }

  claim if fails and @is_lawful() {
    every values: Map<Variable, Term> { not @turns_into(values, pattern, subject) }
  }

  claim if fails failure { @subterm(subject, failure.path) is not none }

  match take @attempt(pattern, subject) {
    :matched(bindings) => bindings
    :differs(at) => fail Mismatch { path: at.path }
  }
}

// A difference borrows its terms, which a failure can't.
type Attempt<Term: Owned, Variable: Key + Owned> =
  | matched(Map<Variable, Term>)
  | differs(Difference<Term>)

fn Syntax.attempt(self, pattern: Term, subject: Term) -> Attempt<Term, Variable> {
  claim if result is :matched(bindings) and @is_lawful() { @turns_into(bindings, pattern, subject) }
  claim if result is :matched(bindings) {
    every variable, _ in bindings { @has_variable(pattern, variable) }
  }

  claim if result is :differs(_) and @is_lawful() {
    every values: Map<Variable, Term> { not @turns_into(values, pattern, subject) }
  }

  claim if result is :differs(at) {
    @is_at(subject, at.path, at.right) and not @same_root(at.left, at.right)
  }

  // These are borrowed, so that a match that fails hasn't copied them.
  var matched = Map<Variable, read Term>()
  var walk = PairWalk.new(pattern, subject)
  loop {
    // The walk's paths are real in both terms.
    invariant walk.is_inside(self, pattern, subject)
    invariant every variable, _ in matched { @has_variable(pattern, variable) }

    // What's been matched, with what's still to be, has the same solutions as the whole.
    invariant every values: Map<Variable, Term> {
      if @is_lawful() {
        @turns_into(values, pattern, subject)
          == (@keeps_to(values, matched) and walk.rest_matches(self, values))
      }
    }

    spec before = walk
    pair = walk.next() else break
    spec (taken, had) = (walk, matched)
    proof taken.took(self, before, pair, pattern, subject)
    if @variable_of(pair.left) is some(variable) {
      earlier = matched.get(variable) else {
        matched[variable] = pair.right
        proof @first_match_is_kept(had, matched, variable, pair.left, pair.right)
        continue
      }

      proof @repeat_has_to_be_equal(matched, pair.left, earlier, pair.right)
      if find_difference(self, earlier, pair.right) is some(inner) {
        proof @paths_join(subject, walk.path, pair.right, inner.path)
        return :differs(Difference { ..inner, path: walk.path + inner.path })
      }
    } else if walk.descend(self, pair) {
      proof walk.descended(self, taken, pair, pattern, subject)
    } else {
      prove every values: Map<Variable, Term> { not pair.matches(self, values) } by {
        @equality_by_parts(under(values, pair.left), as_is(pair.right))
      }

      return :differs(Difference { path: walk.path, left: pair.left, right: pair.right })
    }
  }

  var bindings = Map<Variable, Term>()
  for variable, term in matched { bindings[variable] = term }
  proof if @is_lawful() { @copy_keeps_to(bindings, matched) }
  :matched(bindings)
}
