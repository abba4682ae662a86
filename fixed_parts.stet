// Keeps a scheme's fixed parts, which have no quantified variable, from multiplying in a run of
// lets. One that's a bound variable's value is copied into a Unifier once, and then reused. Any
// other has to keep its source positions, so it's copied, but becomes a variable's value.

part of unify

// A fixed part with fewer nodes than this stays where it's written, and takes no variable. Any
// limit would stop a part from doubling for ever, so the number is a compromise. At 16, everyday
// types such as `fn(int, list(int))` cost no variable or binding, and what's left in place is still
// cheap to copy. Callers can tell which parts get a variable, and README.md gives the number.
const large_size = 16

// Returns the variable of an earlier copy that's equal to the value, or else binds a new one to it.
fn Unifier.reuse_or_bind(
  edit self,
  take value: Term,
  take mark: Mark<Variable>,
  edit search: VariableSearch<Term, Variable>,
  fresh: fn() -> Term,
) -> Term {
  claim @extends(old self, old search) and search.continues(old search)
  claim if @syntax().is_lawful() { @equates(value, result) }

  // Earlier calls may have left any number of unequal copies with this mark, and trying them all
  // would make a run of calls quadratic. Missing one of those only costs another copy. But this
  // call's own copies have to be tried, or a scheme's equal parts would stay apart, and multiply
  // from round to round. It makes at most one for each binding, so that many are enough.
  for stand_in in reverse @copies.latest(mark, search.scheme.bindings.size) {
    if @finds_equal(value, stand_in, mark.size) { return stand_in }
  }

  new = @bind_new(value, edit search, fresh)
  @copies.add(mark, new)
  new.term
}

// Returns true if the Unifier already makes the terms equal, and it takes no more than `limit`
// pairs of nodes to see that. It doesn't look below a variable that both have in the same place.
fn Unifier.finds_equal(self, left: Term, right: Term, limit: Size) -> Bool {
  claim if result and @syntax().is_lawful() { @equates(left, right) }

  syntax = @syntax()
  var pending: List<(read Term, read Term)> = [(left, right)]
  for done in 0..limit {
    invariant every values: Map<Variable, Term> {
      if syntax.is_lawful() and @is_solved_by(values) and syntax.unifies_all(values, pending) {
        syntax.unifies(values, left, right)
      }
    }

    if pending.size > limit - done { return false }
    pair = pending.pop() else break
    (left_end, right_end) = (@follow_chain(pair.0), @follow_chain(pair.1))
    (a, b) = (left_end.last_alias, right_end.last_alias)
    proof if syntax.is_lawful() { @pair_unifies_by_parts(pair.0, pair.1, a, b) }
    if syntax.variable_of(a) is some(variable) and syntax.variable_of(b) == variable { continue }

    (x, y) = (left_end.resolved, right_end.resolved)
    if syntax.variable_of(x) is not none or syntax.variable_of(y) is not none { return false }
    if not syntax.same_constructor(x, y) { return false }
    (lefts, rights) = (syntax.children_of(x), syntax.children_of(y))
    if lefts.size != rights.size { return false }
    proof if syntax.is_lawful() { @pair_unifies_by_parts(pair.0, pair.1, x, y) }
    spec rest = pending
    for index, child in lefts {
      invariant every values: Map<Variable, Term> {
        if syntax.unifies_all(values, pending) {
          syntax.unifies_all(values, rest) and syntax.unifies_children(values, x, y, index)
        }
      }

      pending.push((child, rights[index]))
    }
  }

  pending.is_empty()
}

// Returns the term with a new bound variable in place of each large part that has no `varying`
// variable.
fn Unifier.bind_large_parts(
  edit self,
  take term: Term,
  varying: Set<Variable>,
  edit search: VariableSearch<Term, Variable>,
  fresh: fn() -> Term,
) -> Term {
  claim @extends(old self, old search) and search.continues(old search)
  claim if @syntax().is_lawful() { @equates(term, result) }

  proof if @syntax().is_lawful() { @equates_itself(term) }
  (shrunk, parts) = @cut_large_parts(term, varying, edit search, fresh) else return term
  for done in 0..parts.size { @bind_unused(parts.key_at(done), parts.value_at(done)) }

  proof @solutions_solve(parts)
  shrunk
}

// Returns none if there's no large fixed part.
fn Unifier.cut_large_parts(
  self,
  term: Term,
  varying: Set<Variable>,
  edit search: VariableSearch<Term, Variable>,
  fresh: fn() -> Term,
) -> (Term, Map<Variable, Term>)? {
  claim search.continues(old search)
  claim if result is some((_, parts)) {
    every variable: Variable {
      if parts.has(variable) { @could_take(old search, variable) }
    }
  }

  claim if result is some((shrunk, parts)) and @syntax().is_lawful() {
    every values: Map<Variable, Term> {
      if @syntax().solves(values, parts) { @syntax().unifies(values, term, shrunk) }
    }
  }

  no_bindings = Map<Variable, Term>()
  graph = TermGraph.of(@syntax(), [term], no_bindings)
  roots = @syntax().large_parts(graph, varying)
  if roots.is_empty() { return none }

  var stand_ins = List<Term?>.filled(graph.nodes.size, none), parts = Map<Variable, Term>()
  for at in roots {
    invariant search.continues(old search) and stand_ins.size == graph.nodes.size
    invariant every variable: Variable {
      if parts.has(variable) {
        search.supplied.has(variable) and @could_take(old search, variable)
      }
    }

    invariant every replaced in 0..stand_ins.size {
      if stand_ins[replaced] is some(stand_in) {
        @syntax().stands_for(parts, stand_in, graph.terms[replaced])
      }
    }

    NewVariable { variable, term: stand_in } = search.next(self, fresh)
    parts[variable] = graph.terms[at]
    stand_ins[at] = stand_in
  }

  replacements = List<read Term?>.filled_by(graph.nodes.size, at => try stand_ins[at])
  shrunk = graph.build(@syntax(), 0, replacements)
  prove every values: Map<Variable, Term> {
    if @syntax().is_lawful() and @syntax().solves(values, parts) {
      @syntax().unifies(values, term, shrunk)
    }
  } by {
    @syntax().naming_keeps_term(values, graph, replacements, 0, shrunk)
    @syntax().equality_is_mutual(under(values, shrunk), under(values, term))
  }

  (shrunk, parts)
}

// Counting stops once a part is large.
type PartSize = Int where 1 <= it <= large_size

// Lists the roots of the large fixed parts that are inside no other.
fn Syntax.large_parts(
  self,
  graph: TermGraph<Term, Variable>,
  varying: Set<Variable>,
) -> List<Size> {
  claim result.all(at => at < graph.nodes.size)

  var roots = List<Size>()
  if graph.nodes.size < large_size { return roots }

  // A part that isn't fixed has no size.
  var sizes = List<PartSize?>.filled(graph.nodes.size, 1)
  for at, node in reverse graph.nodes {
    if @variable_of(graph.terms[at]) is some(stand_in) and varying.has(stand_in) {
      sizes[at] = none
    }

    (first, end) = (node.first_child, node.first_child + node.child_count)
    for below in first..end { sizes[at] = joined_size(sizes[at], sizes[below]) }
    if sizes[at] is not none { continue }
    for below in first..end {
      if sizes[below] == large_size { roots.push(below) }
    }
  }

  if sizes[0] == large_size { roots.push(0) }
  roots
}

fn joined_size(a: PartSize?, b: PartSize?) -> PartSize? { min((try a) + (try b), large_size) }
