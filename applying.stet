// Reads what a Unifier makes of a term or a variable.

part of unify

// Replaces bound variables until none is left. The result can be exponentially larger than the
// terms that were unified. But each variable's value is built once and then copied, so a type that
// keeps its children in a Frozen stays small.
pub fn Unifier.apply(self, term: Term) -> Term {
  claim if @syntax().is_lawful() { @syntax().expands(@bindings, term, result) }

  graph = TermGraph.of(@syntax(), [term], @bindings)
  links = links_of(graph.nodes, graph.bindings)
  order = parents_first(graph.nodes, links) else panic("a unifier has no cycle")
  var uses_left = count_parents(graph.nodes, links)
  var values = List<Term?>.filled(graph.nodes.size, none)
  for position, at in reverse order {
    invariant values.size == graph.nodes.size and uses_left.size == graph.nodes.size
    invariant if @syntax().is_lawful() { @are_expansions(graph, values, order.size - position) }

    spec (before, levels) = (values, order.size - position)
    node = graph.nodes[at]

    // A free variable is linked to its first use too, but that may have another source position.
    value = if node.first_use is some(first) and links[first] != first {
      use_value(edit values, edit uses_left, links[at])
    } else if node.child_count == 0 {
      copy graph.terms[at]
    } else {
      children = use_values(edit values, edit uses_left, node.first_child, node.child_count)
      proof @syntax().rebuild_keeps_parts(graph.terms[at], children)
      @syntax().rebuild(graph.terms[at], children)
    }

    proof if @syntax().is_lawful() { @node_expands(graph, links, before, at, value, levels) }
    values[at] = value
  }

  spec depth = Depth { levels: order.size }
  prove if @syntax().is_lawful() and values[0] is some(expanded) {
    @syntax().expands_within(@bindings, term, expanded, depth.levels)
  }

  values[0].take() else panic("nothing is above the root")
}

fn use_values<Term: Owned + Copy>(
  edit values: List<Term?>,
  edit uses_left: List<Int>,
  first: Size,
  count: Size,
) -> List<Term> {
  require first + count <= values.size, uses_left.size == values.size
  claim values.size == old values.size and uses_left.size == values.size
  claim are_left_of(values, old values) and result.size == count
  claim every index, term in result {
    (old values)[first + index] is some(value) and identical(term, value)
  }

  var used = List<Term>()
  used.reserve(count)
  for done in 0..count {
    used.push(use_value(edit values, edit uses_left, first + done))
  }

  used
}

// The last use takes the value, since copying it every time would make a deep term quadratic.
fn use_value<Term: Owned + Copy>(
  edit values: List<Term?>,
  edit uses_left: List<Int>,
  at: Size,
) -> Term {
  require at < values.size, at < uses_left.size
  claim values.size == old values.size and uses_left.size == old uses_left.size
  claim are_left_of(values, old values)
    and (old values)[at] is some(value)
    and identical(result, value)

  uses_left[at] -= 1
  value = if uses_left[at] == 0 { values[at].take() } else { copy values[at] }
  value else panic("a value is built before it's used")
}

// Returns the variable's fully substituted value, or none if it's free.
pub fn Unifier.get(self, variable: Variable) -> Term? {
  claim (result is not none) == @bindings.has(variable)
  claim if @syntax().is_lawful() and result is some(expanded) {
    @syntax().expands(@bindings, @bindings[variable], expanded)
  }

  @apply(try @bindings.get(variable))
}

// Follows a bound variable to a constructor or a free variable, and substitutes nothing below that.
// It lets you look into a term that would be too large to `apply`.
pub fn Unifier.resolve(self, term: Term) -> read Term {
  claim terminates
  claim @syntax().value_in(@bindings, result) is none
  claim if @syntax().value_in(@bindings, term) is none { identical(result, term) }
  claim every values: Map<Variable, Term> {
    if @syntax().is_lawful() and @is_solved_by(values) { @syntax().unifies(values, term, result) }
  }

  @follow_chain(term).resolved
}

// Where a chain of variables ends. `resolved` is a constructor or a free variable, and `last_alias`
// is the chain's last variable. For a term that isn't a variable, both are that term.
type ChainEnd<Term> { last_alias: read Term, resolved: read Term }

// This is inline so that `resolve` does no work for the `last_alias` that it ignores.
inline fn Unifier.follow_chain(self, term: Term) -> ChainEnd<Term> {
  claim terminates
  claim @syntax().value_in(@bindings, result.resolved) is none
  claim if @syntax().value_in(@bindings, term) is none { identical(result.resolved, term) }
  claim every values: Map<Variable, Term> {
    if @syntax().is_lawful() and @is_solved_by(values) {
      @syntax().unifies(values, term, result.last_alias)
        and @syntax().unifies(values, term, result.resolved)
    }
  }

  prove every values: Map<Variable, Term> {
    if @syntax().is_lawful() { @syntax().unifies(values, term, term) }
  } by {
    @syntax().equals_itself(under(values, term))
  }

  var last_alias: read Term = term, current: read Term = term

  // A chain has no variable twice, so it's no longer than the bindings.
  for _ in 0..=@bindings.size {
    variable = @syntax().variable_of(current) else return ChainEnd { last_alias, resolved: current }
    last_alias = current
    value = @bindings.get(variable) else return ChainEnd { last_alias, resolved: current }
    proof @value_stands_in(term, current, value)
    current = value
  }

  panic("a unifier has no cycle")
}

pub fn Unifier.bound_variables(self) -> List<Variable> { @bindings.keys() }
