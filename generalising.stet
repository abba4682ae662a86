part of unify

// Substituting `left` into the template gives the left term back, and `right` the right one. Both
// bind just the template's fresh variables, in the order that those first appear.
pub data Generalisation<Term: Owned, Variable: Key + Owned> {
  template: Term,
  left: Map<Variable, Term>,
  right: Map<Variable, Term>,
}

// Returns the most specific template that both terms are special cases of. Where they differ it has
// a fresh variable, which is the same one wherever they differ in the same way.
//
// `fresh` has to return another variable each time, or this panics. One that either term already
// has is skipped.
pub fn Syntax.generalise(
  self,
  left: Term,
  right: Term,
  fresh: fn() -> Term,
) -> Generalisation<Term, Variable> {
  claim if @is_lawful() {
    @turns_into(result.left, result.template, left)
      and @turns_into(result.right, result.template, right)
  }

  // A fresh variable never hides a constructor, or a variable, that both terms have there.
  claim @differ_at_roots(result.left, result.right)

  // A fresh variable is new to both terms.
  claim every variable, _ in result.left {
    not @has_variable(left, variable) and not @has_variable(right, variable)
  }

  // Places that differ in the same way never get different variables.
  claim if @is_lawful() and @labels_lawfully() { @repeat_no_difference(result.left, result.right) }

  no_bindings = Map<Variable, Term>()
  graph = TermGraph.of(self, [left, right], no_bindings)
  var holes = Holes<Term, Variable> {}

  // The template is the left term with holes in it.
  var hole_at = List<Term?>.filled(graph.nodes.size, none)
  var pending: List<(Size, Size)> = [(0, 1)]
  spec var visited: List<Bool> = graph.nodes.map(_ => false)
  while not pending.is_empty() {
    invariant hole_at.size == graph.nodes.size
    invariant pending.all(pair => pair.0 < graph.nodes.size and pair.1 < graph.nodes.size)
    invariant every pair in pending { pair.1 == opposite_of(graph.nodes, pair.0) }
    invariant holes.are_sound(self, graph) and holes.fill(self, graph, hole_at)
    invariant holes.are_complete(self, graph)
    invariant @has_walked(graph, visited, pending, hole_at)

    // Labels of their own leave a difference at most one earlier one to be compared with.
    invariant if @has_own_labels() { holes.are_filed_apart(self, graph) }

    spec before = (visited, pending, hole_at)
    (at, opposite) = pending[pending.size - 1]
    pending.truncate(pending.size - 1)
    spec visited[at] = true
    if graph.same_root(self, at, opposite) {
      proof children_are_opposite(graph.nodes, at)
      push_children(edit pending, graph.nodes, at, opposite)
    } else {
      hole_at[at] = holes.variable_for(self, graph, at, opposite, fresh)
    }

    proof @walk_goes_on(graph, before.0, before.1, before.2, pending, hole_at)
  }

  replacements = List<read Term?>.filled_by(graph.nodes.size, at => try hole_at[at])
  template = graph.build(self, 0, replacements)
  proof if @is_lawful() {
    @template_gives_both(graph, holes, visited, hole_at, replacements, template)
  }

  proof graph.lists_variables(self, 0)
  proof graph.lists_variables(self, 1)
  Generalisation { template, left: take holes.left, right: take holes.right }
}

// Pairs up the two nodes' children. The first pair goes last, so that it's the next to be taken.
fn push_children(edit pending: List<(Size, Size)>, nodes: Nodes, left: Size, right: Size) {
  require left < nodes.size, right < nodes.size, nodes[left].child_count == nodes[right].child_count
  require pending.all(pair => pair.0 < nodes.size and pair.1 < nodes.size)
  claim pending.all(pair => pair.0 < nodes.size and pair.1 < nodes.size)
  claim has_children_from(pending, old pending, nodes, left, right, 0)

  for index in reverse 0..nodes[left].child_count {
    pending.push((nodes[left].first_child + index, nodes[right].first_child + index))
  }
}

// A fresh variable, and the two subterms that it stands for.
type Hole<Term: Owned> { term: Term, left: read Term, right: read Term }

type Holes<Term: Owned + Copy, Variable: Key + Owned + Copy> {
  left: Map<Variable, Term> = Map(),
  right: Map<Variable, Term> = Map(),
  supplied: Set<Variable> = Set(),
  // The key has the sketches of a hole's two sides.
  by_sketch: Map<(Text, Text), List<Hole<Term>>> = Map(),
}

// Returns the variable for this pair of subterms, which is new unless an equal pair has one.
fn Holes.variable_for(
  edit self,
  syntax: Syntax<Term, Variable>,
  graph: TermGraph<Term, Variable>,
  left: Size,
  right: Size,
  fresh: fn() -> Term,
) -> Term {
  from graph
  spec was_sound = (old self).are_sound(syntax, graph)

  require left < graph.nodes.size, right < graph.nodes.size
  claim if was_sound and not syntax.same_root(graph.terms[left], graph.terms[right]) {
    @are_sound(syntax, graph)
      and keeps_entries(old @left, @left)
      and keeps_entries(old @right, @right)
  }

  claim if was_sound {
    @stands_for(syntax, result, graph.terms[left], graph.terms[right])
  }

  claim if was_sound and (old self).are_complete(syntax, graph) and graph.is_read_by(syntax) {
    @are_complete(syntax, graph)
  }

  claim if syntax.has_own_labels() and graph.is_read_by(syntax) {
    if (old self).are_filed_apart(syntax, graph) { @are_filed_apart(syntax, graph) }
  }

  (left_term, right_term) = (graph.terms[left], graph.terms[right])
  sketches = (graph.sketch(syntax, left), graph.sketch(syntax, right))
  if @by_sketch.get(sketches) is some(similar) {
    for hole in similar {
      if find_difference(syntax, hole.left, left_term) is none
          and find_difference(syntax, hole.right, right_term) is none {
        proof if was_sound { @hole_is_reused(syntax, hole, left_term, right_term) }
        return hole.term
      }
    }
  }

  spec before = self
  proof before.sketches_are_new(syntax, graph, sketches, left_term, right_term)
  (variable, term) = syntax.unused_variable(graph, edit @supplied, fresh)
  @left[variable] = left_term
  @right[variable] = right_term
  proof if syntax.is_lawful() {
    syntax.equals_itself(as_is(left_term))
    syntax.equals_itself(as_is(right_term))
  }

  @by_sketch.get_or_insert(sketches, []).push(Hole { term, left: left_term, right: right_term })
  proof if was_sound and before.are_complete(syntax, graph) and graph.is_read_by(syntax) {
    before.difference_is_new(syntax, graph, sketches, left_term, right_term)
    @hole_is_added(syntax, graph, before, sketches, variable, Hole {
      term,
      left: left_term,
      right: right_term,
    })
  }

  term
}

// Each try that's skipped uses up another of the graph's variables, so one more try is enough.
fn Syntax.unused_variable(
  self,
  graph: TermGraph<Term, Variable>,
  edit supplied: Set<Variable>,
  fresh: fn() -> Term,
) -> (Variable, Term) {
  claim @variable_of(result.1) == result.0 and not graph.first_uses.has(result.0)
  claim not (old supplied).has(result.0) and supplied.has(result.0)
  claim every earlier in old supplied { supplied.has(earlier) }

  spec var given: List<Variable> = []
  for _tries in 0..=graph.first_uses.size {
    invariant every name: Variable {
      supplied.has(name) == ((old supplied).has(name) or given.has(name))
    }

    invariant given.size == _tries and given.all_distinct(name => name)
    invariant every name in given { graph.first_uses.has(name) }

    term = fresh()
    variable = @variable_of(term) else panic("`fresh` returned a term that isn't a variable")
    spec given = given + [variable]
    if not supplied.add(variable) { break }
    if not graph.first_uses.has(variable) { return (variable, term) }
  }

  // The supply is only blamed if it did repeat itself, so the tries never run out. No claim needs
  // this step, but README.md promises it.
  prove not given.all_distinct(name => name) or any name in given { (old supplied).has(name) } by {
    if given.all_distinct(name => name) and every name in given { graph.first_uses.has(name) } {
      pigeonhole(given, name => name, graph.first_uses.keys())
    }
  }

  panic("`fresh` returned the same variable twice")
}

// Both bind the same variables, each to two terms with different roots.
pub spec fn Syntax.differ_at_roots(
  self,
  left: Map<Variable, Term>,
  right: Map<Variable, Term>,
) -> Bool {
  every variable: Variable {
    if left.get(variable) is some(a) {
      right.get(variable) is some(b) and not @same_root(a, b)
    } else {
      not right.has(variable)
    }
  }
}

// No two variables stand for equal terms on the left and equal terms on the right.
pub spec fn Syntax.repeat_no_difference(
  self,
  left: Map<Variable, Term>,
  right: Map<Variable, Term>,
) -> Bool {
  every variable: Variable, other: Variable {
    if left.get(variable) is some(a)
        and right.get(variable) is some(b)
        and @binds_to(left, other, a)
        and @binds_to(right, other, b) {
      other == variable
    }
  }
}

pub spec fn Syntax.binds_to(
  self,
  values: Map<Variable, Term>,
  variable: Variable,
  term: Term,
) -> Bool {
  values.get(variable) is some(value) and @are_equal(as_is(value), as_is(term))
}
