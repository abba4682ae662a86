part of unify

spec fn keeps_entries<Term: Owned + Copy, Variable: Key + Owned + Copy>(
  before: Map<Variable, Term>,
  after: Map<Variable, Term>,
) -> Bool {
  every variable: Variable {
    if before.has(variable) { identical(after.get(variable), before.get(variable)) }
  }
}

// The two substitutions turn this variable into the two terms.
spec fn Holes.stands_for(
  self,
  syntax: Syntax<Term, Variable>,
  variable: Term,
  left: Term,
  right: Term,
) -> Bool {
  syntax.value_in(@left, variable) is some(a)
    and syntax.value_in(@right, variable) is some(b)
    and if syntax.is_lawful() {
      syntax.are_equal(as_is(a), as_is(left)) and syntax.are_equal(as_is(b), as_is(right))
    }
}

spec fn Holes.are_sound(
  self,
  syntax: Syntax<Term, Variable>,
  graph: TermGraph<Term, Variable>,
) -> Bool {
  syntax.differ_at_roots(@left, @right)
    and (every variable: Variable {
      if @left.has(variable) {
        @supplied.has(variable) and not graph.first_uses.has(variable)
      }
    })
    and every _, similar in @by_sketch {
      every hole in similar { @stands_for(syntax, hole.term, hole.left, hole.right) }
    }
}

proof fn Holes.hole_is_reused(
  self,
  syntax: Syntax<Term, Variable>,
  hole: Hole<Term>,
  left: Term,
  right: Term,
) {
  require @stands_for(syntax, hole.term, hole.left, hole.right)
  require syntax.are_equal(as_is(hole.left), as_is(left)),
    syntax.are_equal(as_is(hole.right), as_is(right))
  claim @stands_for(syntax, hole.term, left, right)

  if syntax.is_lawful()
      and syntax.value_in(@left, hole.term) is some(a)
      and syntax.value_in(@right, hole.term) is some(b) {
    syntax.equality_chains(as_is(a), as_is(hole.left), as_is(left))
  }
}

// Each variable can be found by its sketches, and so no difference has been given a second one.
spec fn Holes.are_complete(
  self,
  syntax: Syntax<Term, Variable>,
  graph: TermGraph<Term, Variable>,
) -> Bool {
  opaque

  (every variable: Variable {
    if @left.has(variable) {
      any sketches: (Text, Text) { @is_filed(syntax, graph, variable, sketches) }
    }
  })
    and if syntax.is_lawful() and syntax.labels_lawfully() {
      syntax.repeat_no_difference(@left, @right)
    }
}

spec fn Holes.is_filed(
  self,
  syntax: Syntax<Term, Variable>,
  graph: TermGraph<Term, Variable>,
  variable: Variable,
  sketches: (Text, Text),
) -> Bool {
  @left.get(variable) is some(a)
    and @right.get(variable) is some(b)
    and graph.is_sketch_of(syntax, sketches.0, a)
    and graph.is_sketch_of(syntax, sketches.1, b)
    and @by_sketch.get(sketches) is some(similar)
    and any hole in similar { identical(hole.left, a) and identical(hole.right, b) }
}

// No variable stands for these two terms yet.
spec fn Holes.lack(self, syntax: Syntax<Term, Variable>, left: Term, right: Term) -> Bool {
  every variable: Variable {
    not (syntax.binds_to(@left, variable, left) and syntax.binds_to(@right, variable, right))
  }
}

// A difference that isn't among those with its sketches isn't anywhere else either.
proof fn Holes.difference_is_new(
  self,
  syntax: Syntax<Term, Variable>,
  graph: TermGraph<Term, Variable>,
  sketches: (Text, Text),
  left: Term,
  right: Term,
) {
  require @are_complete(syntax, graph), graph.is_read_by(syntax)
  require graph.is_sketch_of(syntax, sketches.0, left),
    graph.is_sketch_of(syntax, sketches.1, right)
  require if @by_sketch.get(sketches) is some(similar) {
    every hole in similar { not hole.has_sides(syntax, left, right) }
  }

  claim if syntax.labels_lawfully() { @lack(syntax, left, right) }

  if not syntax.labels_lawfully() { return }
  prove every variable: Variable, key: (Text, Text) {
    if @is_filed(syntax, graph, variable, key) {
      not (syntax.binds_to(@left, variable, left) and syntax.binds_to(@right, variable, right))
    }
  } by {
    if @left.get(variable) is some(a) and @right.get(variable) is some(b) {
      graph.equal_terms_have_one_sketch(syntax, a, key.0, left, sketches.0)
      graph.equal_terms_have_one_sketch(syntax, b, key.1, right, sketches.1)
    }
  }
}

spec fn Hole.has_sides<Term: Owned + Copy, Variable: Key + Owned + Copy>(
  self,
  syntax: Syntax<Term, Variable>,
  left: Term,
  right: Term,
) -> Bool {
  syntax.are_equal(as_is(@left), as_is(left)) and syntax.are_equal(as_is(@right), as_is(right))
}

proof fn Holes.hole_is_added(
  self,
  syntax: Syntax<Term, Variable>,
  graph: TermGraph<Term, Variable>,
  before: Holes<Term, Variable>,
  sketches: (Text, Text),
  added: Variable,
  hole: Hole<Term>,
) {
  require before.are_complete(syntax, graph), @is_filed(syntax, graph, added, sketches)
  require if syntax.labels_lawfully() { before.lack(syntax, hole.left, hole.right) }
  require identical(@left.get(added), hole.left), identical(@right.get(added), hole.right)
  require every other: Variable {
    other == added
      or (identical(@left.get(other), before.left.get(other))
        and identical(@right.get(other), before.right.get(other)))
  }

  require every key: (Text, Text) {
    if before.by_sketch.get(key) is some(had) {
      @by_sketch.get(key) is some(has)
        and had.size <= has.size
        and every at, kept in had { identical(has[at], kept) }
    }
  }

  claim @are_complete(syntax, graph)

  prove every variable: Variable, key: (Text, Text) {
    if variable != added and before.is_filed(syntax, graph, variable, key) {
      @is_filed(syntax, graph, variable, key)
    }
  }

  if syntax.is_lawful() and syntax.labels_lawfully() {
    prove every other: Variable {
      if before.left.get(other) is some(a) and before.right.get(other) is some(b) {
        not hole.has_sides(syntax, a, b)
      }
    } by {
      syntax.equality_is_mutual(as_is(hole.left), as_is(before.left[other]))
      syntax.equality_is_mutual(as_is(hole.right), as_is(before.right[other]))
    }
  }
}

// Each hole is under its own sketches, and no other hole is there with it.
spec fn Holes.are_filed_apart(
  self,
  syntax: Syntax<Term, Variable>,
  graph: TermGraph<Term, Variable>,
) -> Bool {
  every sketches, similar in @by_sketch {
    similar.size == 1
      and graph.is_sketch_of(syntax, sketches.0, similar[0].left)
      and graph.is_sketch_of(syntax, sketches.1, similar[0].right)
  }
}

// With labels of their own, any hole that had a new difference's sketches would be equal to it.
proof fn Holes.sketches_are_new(
  self,
  syntax: Syntax<Term, Variable>,
  graph: TermGraph<Term, Variable>,
  sketches: (Text, Text),
  left: Term,
  right: Term,
) {
  require graph.is_sketch_of(syntax, sketches.0, left),
    graph.is_sketch_of(syntax, sketches.1, right)
  require if @by_sketch.get(sketches) is some(similar) {
    every hole in similar { not hole.has_sides(syntax, left, right) }
  }

  claim if syntax.has_own_labels()
      and graph.is_read_by(syntax)
      and @are_filed_apart(syntax, graph) {
    not @by_sketch.has(sketches)
  } by {
    if @by_sketch.get(sketches) is some(similar) {
      graph.only_equal_terms_share_a_sketch(syntax, sketches.0, similar[0].left, left)

      // The same goes for the right side.
      graph.only_equal_terms_share_a_sketch(syntax, sketches.1, similar[0].right, right)
    }
  }
}

// Each hole stands for its node and the opposite one.
spec fn Holes.fill(
  self,
  syntax: Syntax<Term, Variable>,
  graph: TermGraph<Term, Variable>,
  hole_at: [Term?],
) -> Bool {
  hole_at.size == graph.terms.size and every at in 0..hole_at.size {
    if hole_at[at] is some(variable) {
      graph.terms.get(opposite_of(graph.nodes, at)) is some(opposite)
        and @stands_for(syntax, variable, graph.terms[at], opposite)
    }
  }
}

// The node that has the same path from root 1 as this one has from root 0.
spec fn opposite_of(nodes: [Node], at: Int) -> Int {
  opaque

  decreases at

  parent = nodes.find_where(node => node.first_child <= at < node.first_child + node.child_count)
    else return 1
  if parent < at {
    child(nodes, opposite_of(nodes, parent), at - nodes[parent].first_child)
  } else {
    1
  }
}

proof fn children_are_opposite(nodes: Nodes, at: Size) {
  require is_forest(nodes), at < nodes.size
  claim every below in nodes[at].first_child..nodes[at].first_child + nodes[at].child_count {
    opposite_of(nodes, below) == child(nodes, opposite_of(nodes, at), below - nodes[at].first_child)
  }
}

// `pending` has what it had before, and the two nodes' children from this position on.
spec fn has_children_from(
  pending: [(Size, Size)],
  before: [(Size, Size)],
  nodes: [Node],
  left: Size,
  right: Size,
  from: Int,
) -> Bool {
  require left < nodes.size, right < nodes.size

  (first, count) = (nodes[left].first_child, nodes[left].child_count)
  (every pair in before { pending.has(pair) })
    and (every below in first + from..first + count {
      any pair in pending { pair.0 == below }
    })
    and every pair in pending {
      before.has(pair)
        or (first <= pair.0 < first + count and pair.1 == child(nodes, right, pair.0 - first))
    }
}

spec fn is_reached(visited: [Bool], pending: [(Size, Size)], at: Int) -> Bool {
  visited.get(at) == true or any pair in pending { pair.0 == at }
}

// Each node that was visited is a hole, or else is like its opposite and has had its children
// reached.
spec fn Syntax.has_walked(
  self,
  graph: TermGraph<Term, Variable>,
  visited: [Bool],
  pending: [(Size, Size)],
  hole_at: [Term?],
) -> Bool {
  visited.size == hole_at.size == graph.nodes.size
    and is_reached(visited, pending, 0)
    and every at in 0..visited.size {
      if visited[at] and hole_at[at] is none { @is_passed_through(graph, visited, pending, at) }
    }
}

spec fn Syntax.is_passed_through(
  self,
  graph: TermGraph<Term, Variable>,
  visited: [Bool],
  pending: [(Size, Size)],
  at: Int,
) -> Bool {
  node = graph.nodes.get(at) else return false
  graph.terms.get(opposite_of(graph.nodes, at)) is some(opposite)
    and @same_root(graph.terms[at], opposite)
    and every below in node.first_child..node.first_child + node.child_count {
      is_reached(visited, pending, below)
    }
}

proof fn Syntax.walk_goes_on(
  self,
  graph: TermGraph<Term, Variable>,
  visited: [Bool],
  before: [(Size, Size)],
  holes_before: [Term?],
  pending: [(Size, Size)],
  hole_at: [Term?],
) {
  spec at = before[before.size - 1].0
  spec now_visited = visited.with_item_at(at, true)

  require @has_walked(graph, visited, before, holes_before), before.size > 0, at < visited.size
  require every pair in before[..before.size - 1] { pending.has(pair) }
  require hole_at.size == visited.size,
    every other in 0..hole_at.size {
      if hole_at[other] is none { holes_before[other] is none }
    }

  require hole_at[at] is not none or @is_passed_through(graph, now_visited, pending, at)

  claim @has_walked(graph, now_visited, pending, hole_at)
}

proof fn Syntax.template_gives_both(
  self,
  graph: TermGraph<Term, Variable>,
  holes: Holes<Term, Variable>,
  visited: [Bool],
  hole_at: [Term?],
  replacements: [read Term?],
  template: Term,
) {
  require @is_lawful(),
    graph.is_read_by(self),
    graph.nodes.size >= 2,
    holes.are_sound(self, graph),
    holes.fill(self, graph, hole_at)
  require @has_walked(graph, visited, [], hole_at), graph.is_built(self, 0, replacements, template)
  require replacements.size == hole_at.size,
    every at in 0..hole_at.size { identical(replacements[at], hole_at[at]) }
  claim @turns_into(holes.left, template, graph.terms[0])
    and @turns_into(holes.right, template, graph.terms[1])

  size = graph.nodes.size
  lefts = graph.terms.map(term => as_is<Term, Variable>(term))
  rights = range_list(0, size)
    .map(at => as_is<Term, Variable>(graph.terms.get(opposite_of(graph.nodes, at)) else template))
  prove every at in 0..size {
    if visited[at] {
      graph.meets_goal(self, at, replacements, holes.left, lefts, visited)
    }
  } by {
    @leaf_is_filled(holes.left, hole_at[at] else graph.terms[at], lefts[at].term)
  }

  prove every at in 0..size {
    if visited[at] {
      graph.meets_goal(self, at, replacements, holes.right, rights, visited)
    }
  } by {
    children_are_opposite(graph.nodes, at)
    @leaf_is_filled(holes.right, hole_at[at] else graph.terms[at], rights[at].term)
  }

  graph.built_meets_goal(self, 0, replacements, holes.left, lefts, visited, template)
  graph.built_meets_goal(self, 0, replacements, holes.right, rights, visited, template)
}

proof fn Syntax.leaf_is_filled(self, values: Map<Variable, Term>, leaf: Term, goal: Term) {
  claim if @value_in(values, leaf) is some(value) {
    @turns_into(values, leaf, goal) == @are_equal(as_is(value), as_is(goal))
  } else {
    if @arity(leaf) == 0 and @same_root(leaf, goal) { @turns_into(values, leaf, goal) }
  }
}
