part of term_graph

spec fn TermGraph.are_built(
  self,
  syntax: Syntax<Term, Variable>,
  parent: Size,
  replacements: [read Term?],
  children: [Term],
) -> Bool {
  parent < @nodes.size and every index, child in children {
    @is_built(syntax, @nodes[parent].first_child + index, replacements, child)
  }
}

// The node that the first `depth` of the parents are waiting for.
spec fn next_below<Term: Owned>(
  nodes: [Node],
  root: Size,
  parents: [Partial<Term>],
  depth: Int,
) -> Int {
  parent = parents.get(depth - 1) else return root
  (nodes.get(parent.at)?.first_child else 0) + parent.children.size
}

// The steps that it takes to finish a node once this many of its children are done.
spec fn work_from(nodes: [Node], at: Int, done: Int) -> Int {
  decreases (nodes.size - at, (nodes.get(at)?.child_count else 0) - done)
  claim result > 0

  node = nodes.get(at) else return 1
  if not 0 <= done < node.child_count or node.first_child <= at { return 1 }
  1 + work_from(nodes, node.first_child + done, 0) + work_from(nodes, at, done + 1)
}

spec fn work_above<Term: Owned>(nodes: [Node], parents: [Partial<Term>]) -> Int {
  claim result >= 0

  parent = parents.last() else return 0
  work_above(nodes, parents[..parents.size - 1])
    + work_from(nodes, parent.at, parent.children.size + 1)
}

// Each node that's reached has a goal, which is how it should read once it's built and `values` are
// put in. It meets that if its replacement does, or else if its children meet theirs.
pub spec fn TermGraph.meets_goal(
  self,
  syntax: Syntax<Term, Variable>,
  at: Int,
  replacements: [read Term?],
  values: Map<Variable, Term>?,
  goals: [Substituted<Term, Variable>],
  reached: [Bool],
) -> Bool {
  require 0 <= at < @nodes.size, replacements.size == goals.size == reached.size == @nodes.size

  if replacements[at] is some(term) {
    syntax.are_equal(Substituted { term, values }, goals[at])
  } else {
    @passes_goal_down(syntax, at, values, goals, reached)
  }
}

pub spec fn TermGraph.passes_goal_down(
  self,
  syntax: Syntax<Term, Variable>,
  at: Int,
  values: Map<Variable, Term>?,
  goals: [Substituted<Term, Variable>],
  reached: [Bool],
) -> Bool {
  require 0 <= at < @nodes.size, goals.size == reached.size == @nodes.size

  node = @nodes[at]
  if node.child_count == 0 {
    return syntax.are_equal(Substituted { term: @terms[at], values }, goals[at])
  }

  syntax.same_root(@terms[at], syntax.head(goals[at]).term) and every index in 0..node.child_count {
    reached[node.first_child + index]
      and identical(goals[node.first_child + index], syntax.branch(goals[at], index))
  }
}

pub proof fn TermGraph.built_meets_goal(
  self,
  syntax: Syntax<Term, Variable>,
  at: Int,
  replacements: [read Term?],
  values: Map<Variable, Term>?,
  goals: [Substituted<Term, Variable>],
  reached: [Bool],
  term: Term,
) {
  require syntax.is_lawful(),
    @is_read_by(syntax),
    replacements.size == goals.size == reached.size == @nodes.size
  require @is_built(syntax, at, replacements, term), reached[at]
  require every other in at..@nodes.size {
    if reached[other] {
      @meets_goal(syntax, other, replacements, values, goals, reached)
    }
  }

  decreases (@nodes.size - at, 1)
  claim syntax.are_equal(Substituted { term, values }, goals[at])

  if replacements[at] is none {
    @built_below_meets_goal(syntax, at, replacements, values, goals, reached, term)
  }
}

pub proof fn TermGraph.built_below_meets_goal(
  self,
  syntax: Syntax<Term, Variable>,
  at: Int,
  replacements: [read Term?],
  values: Map<Variable, Term>?,
  goals: [Substituted<Term, Variable>],
  reached: [Bool],
  term: Term,
) {
  require syntax.is_lawful(),
    @is_read_by(syntax),
    replacements.size == goals.size == reached.size == @nodes.size
  require 0 <= at < @nodes.size, @is_built_below(syntax, at, replacements, term)
  require @passes_goal_down(syntax, at, values, goals, reached)
  require every other in at + 1..@nodes.size {
    if reached[other] {
      @meets_goal(syntax, other, replacements, values, goals, reached)
    }
  }

  decreases (@nodes.size - at, 0)
  claim syntax.are_equal(Substituted { term, values }, goals[at])

  node = @nodes[at]
  if node.child_count == 0 { return }
  built = Substituted { term, values }
  prove every index in 0..node.child_count {
    syntax.are_equal(syntax.branch(built, index), syntax.branch(goals[at], index))
  } by {
    @built_meets_goal(
      syntax,
      node.first_child + index,
      replacements,
      values,
      goals,
      reached,
      syntax.child(term, index),
    )
  }
}

// `first_uses` has each variable of this node's term.
pub proof fn TermGraph.lists_variables(self, syntax: Syntax<Term, Variable>, root: Size) {
  require @is_read_by(syntax), root < @nodes.size
  claim every variable: Variable {
    if syntax.has_variable(@terms[root], variable) { @first_uses.has(variable) }
  }

  prove every path: TermPath {
    if syntax.subterm(@terms[root], path) is some(found) {
      any at in 0..@nodes.size { identical(@terms[at], found) }
    }
  }
}
