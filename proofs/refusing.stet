// A choice that turns a scheme into a signature is a unifier of their graph, so there's no clash.

part of unify

spec fn Trial.is_readable(self, at: Int) -> Bool {
  opaque

  any target: Term { @reads_as(at, target) }
}

proof fn Trial.same_target_is_alike(self, a: Int, b: Int, target: Term) {
  require @scopes.unifier.syntax().is_lawful(), @reads_as(a, target), @reads_as(b, target)
  claim @are_alike(a, b) and @is_readable(a) and @is_readable(b)

  prove every other: Term { @reads_as(a, other) == @reads_as(b, other) } by {
    @scopes.unifier.reading_is_unique(@reading(@graph.parts[a]), target, other)
    @scopes.unifier.reading_is_unique(@reading(@graph.parts[b]), target, other)
  }
}

proof fn Trial.step_down_is_readable(self, above: Int, below: Int, target: Term) {
  require @is_valid(),
    @reads_as(above, target),
    leads_down(@graph.nodes, @graph.bindings, above, below)
  claim @is_readable(below)

  node = @graph.nodes[above]
  if node.first_use is none {
    @node_reads_by_parts(above, target)
    prove child(@graph.nodes, above, below - node.first_child) == below
  } else {
    @links_are_alike()
  }
}

proof fn Trial.nodes_are_readable(self, count: Int) {
  require @is_valid(), @is_readable(0), @is_readable(1), count <= @size()
  decreases count
  claim every at in 0..count { @is_readable(at) }

  if count <= 2 { return }
  @nodes_are_readable(count - 1)
  prove has_parent(@graph.nodes, @graph.bindings, count - 1)
  prove every above in 0..count - 1, target: Term {
    if @reads_as(above, target) and leads_down(@graph.nodes, @graph.bindings, above, count - 1) {
      @is_readable(count - 1)
    }
  } by {
    @step_down_is_readable(above, count - 1, target)
  }
}

proof fn Trial.numbering_unifies(self, ids: [Int], target: Term) {
  require @is_valid(), @is_numbering(ids), @reads_as(0, target), @reads_as(1, target)
  claim parts_are_equal(ids, @graph.nodes) and is_unifier(ids, @graph.bindings)
  claim every at in 0..@size() { @is_readable(at) }

  @links_are_alike()
  @same_target_is_alike(0, 1, target)
  @nodes_are_readable(@size())
  prove every a in 0..ids.size, b in 0..ids.size, part: Term {
    if same_shape(@graph.nodes, a, b) and @are_alike(a, b) and @reads_as(a, part) {
      children_equal(ids, @graph.nodes, a, b)
    }
  } by {
    @node_reads_by_parts(a, part)
    @node_reads_by_parts(b, part)

    // Their children are alike, since they read as the same children of that part.
    prove every index in 0..@graph.nodes[a].child_count {
      equal(ids, child(@graph.nodes, a, index), child(@graph.nodes, b, index))
    } by {
      @same_target_is_alike(
        child(@graph.nodes, a, index),
        child(@graph.nodes, b, index),
        @scopes.unifier.syntax().child(part, index),
      )
    }
  }
}

// The signature's quantified variables were given new names, so no two constants read alike.
proof fn Trial.joined_roots_are_same(self, a: Size, b: Size) {
  require @is_valid(), @scopes.has_read_schemes()
  require @scopes.unifier.names_constants(@scopes.scheme, @scopes.signature, @given)
  require a < @size(), b < @size(), @are_alike(a, b), @is_readable(a)
  require @graph.nodes[a].first_use is none, @graph.nodes[b].first_use is none
  claim @graph.nodes[a].child_count == @graph.nodes[b].child_count
    and @scopes.same_root(@graph.parts, a, b)

  syntax = @scopes.unifier.syntax()
  prove every target: Term {
    if @reads_as(a, target) and @reads_as(b, target) { syntax.same_root(@root(a), @root(b)) }
  } by {
    @node_reads_by_parts(a, target)
    @node_reads_by_parts(b, target)
    syntax.roots_chain(@root(a), target, @root(b))
  }

  syntax.roots_chain(@root(a), @root(a), @root(a))
  prove syntax.same_root(@root(a), @root(b))
  syntax.variables_by_parts(@graph.parts[a].term)
  syntax.variables_by_parts(@graph.parts[b].term)
  prove @scopes.accounts_for(@graph.parts[a]) and @scopes.accounts_for(@graph.parts[b])
}
