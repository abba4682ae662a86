// Carries the solver's claims, which are about numbered nodes, over to a scheme and a signature.

part of unify

// The two bodies, with `chosen` in place of the scheme's quantified variables, and `given` in place
// of the signature's.
spec data Trial<Term: Owned + Copy, Variable: Key + Owned + Copy> {
  scopes: Scopes<Term, Variable>,
  graph: ScopedGraph<Term>,
  chosen: Map<Variable, Term>,
  given: Map<Variable, Term>,
}

spec fn Trial.is_valid(self) -> Bool {
  @scopes.unifier.syntax().is_lawful() and @scopes.has_graph(@graph)
}

spec fn Trial.size(self) -> Int { @graph.nodes.size }

spec fn Trial.reading(self, part: ScopedTerm<Term>) -> Reading<Term, Variable> {
  inside: Filling<Term, Variable>? = match part.scope {
    :scheme => Filling { scheme: @scopes.scheme, chosen: @chosen }
    :signature => Filling { scheme: @scopes.signature, chosen: @given }
    :unifier => none
  }

  Reading { term: part.term, inside }
}

spec fn Trial.reads_as(self, at: Int, target: Term) -> Bool {
  opaque

  0 <= at < @size() and @scopes.unifier.reads_as(@reading(@graph.parts[at]), target)
}

spec fn Trial.are_alike(self, a: Int, b: Int) -> Bool {
  opaque

  every target: Term { @reads_as(a, target) == @reads_as(b, target) }
}

// The `ids` by which the solver's claims know this trial.
spec fn Trial.numbering(self) -> [Int] {
  opaque

  claim @is_numbering(result) and every id in result { 0 <= id <= @size() }

  numbering_by(@size(), (a, b) => @are_alike(a, b))
}

spec fn Trial.is_numbering(self, ids: [Int]) -> Bool {
  ids.size == @size() and is_numbering_by(ids, (a, b) => @are_alike(a, b))
}

proof fn Trial.name_decides(self, a: Int, b: Int) {
  require 0 <= a < @size(), 0 <= b < @size()
  require @scopes.name_of(@graph.parts[a]) is some(name)
    and @scopes.name_of(@graph.parts[b]) == name
  claim @are_alike(a, b)

  prove every target: Term { @reads_as(a, target) == @reads_as(b, target) } by {
    @scopes.unifier.reading_by_parts(@reading(@graph.parts[a]), target)
    @scopes.unifier.reading_by_parts(@reading(@graph.parts[b]), target)
  }
}

proof fn Trial.value_decides(self, a: Int, b: Int) {
  require 0 <= a < @size(), 0 <= b < @size()
  require @scopes.name_of(@graph.parts[a]) is some(name)
    and @scopes.value_of(name) is some(value)
    and identical(value, @graph.parts[b])
  claim @are_alike(a, b)

  prove every target: Term { @reads_as(a, target) == @reads_as(b, target) } by {
    @scopes.unifier.reading_by_parts(@reading(@graph.parts[a]), target)
  }
}

proof fn Trial.links_are_alike(self) {
  require @is_valid()
  claim every at, node in @graph.nodes {
    if node.first_use is some(first) { @are_alike(at, first) }
  } by {
    @name_decides(at, node.first_use else at)
  }

  claim every binding in @graph.bindings { @are_alike(binding.variable, binding.value) } by {
    @value_decides(binding.variable, binding.value)
  }
}

// What stands at the root of a constructor or a constant.
spec fn Trial.root(self, at: Int) -> Term {
  require 0 <= at < @size()

  @scopes.unifier.choice_for(@reading(@graph.parts[at])) else @graph.parts[at].term
}

spec fn Trial.children_read_as(self, at: Int, target: Term) -> Bool {
  require 0 <= at < @size()

  every index in 0..@graph.nodes[at].child_count {
    @reads_as(child(@graph.nodes, at, index), @scopes.unifier.syntax().child(target, index))
  }
}

proof fn Trial.node_reads_by_parts(self, at: Int, target: Term) {
  spec syntax = @scopes.unifier.syntax()

  require @scopes.has_shapes(@graph.parts, @graph.nodes),
    0 <= at < @size(),
    @graph.nodes[at].first_use is none

  claim if @reads_as(at, target) {
    syntax.same_root(@root(at), target) and @children_read_as(at, target)
  }

  claim if @scopes.name_of(@graph.parts[at]) is none {
    @reads_as(at, target)
      == (syntax.same_root(@graph.parts[at].term, target) and @children_read_as(at, target))
  }

  x = @reading(@graph.parts[at])
  prove every index in 0..syntax.arity(x.term) {
    @reads_as(child(@graph.nodes, at, index), syntax.child(target, index))
      == @scopes.unifier.reads_as(@scopes.unifier.below(x, index), syntax.child(target, index))
  }

  @scopes.unifier.reading_by_parts(x, target)
}

spec fn Trial.choosing(self, chosen: Map<Variable, Term>) -> Trial<Term, Variable> {
  Trial { ..self, chosen }
}

// The node reads as the target whatever is chosen.
spec fn Trial.always_reads_as(self, at: Int, target: Term) -> Bool {
  opaque

  every chosen: Map<Variable, Term> { @choosing(chosen).reads_as(at, target) }
}

// The node isn't the scheme's own, and no choice changes what it reads as.
spec fn Trial.is_rigid(self, at: Int) -> Bool {
  opaque

  part = @graph.parts.get(at) else return false
  (@scopes.name_of(part)?.scope else part.scope) != :scheme
    and any target: Term { @always_reads_as(at, target) }
}

spec fn Trial.ground(self) -> [Bool] {
  opaque

  claim result.size == @size() and every at in 0..@size() { result[at] == @is_rigid(at) }

  range_list(0, @size()).map(at => @is_rigid(at))
}

proof fn Trial.step_down_is_rigid(self, above: Int, below: Int, target: Term) {
  require @is_valid(), 0 <= above < @size(), 0 <= below < @size()
  require leads_down(@graph.nodes, @graph.bindings, above, below)
  require @is_rigid(above), @always_reads_as(above, target)
  claim @is_rigid(below)

  node = @graph.nodes[above]
  if node.first_use is none {
    part = @scopes.unifier.syntax().child(target, below - node.first_child)
    prove every chosen: Map<Variable, Term> { @choosing(chosen).reads_as(below, part) } by {
      @choosing(chosen).node_reads_by_parts(above, target)
    }

    prove @always_reads_as(below, part)
  } else {
    prove every chosen: Map<Variable, Term> { @choosing(chosen).reads_as(below, target) } by {
      @choosing(chosen).links_are_alike()
    }

    prove @always_reads_as(below, target)
  }
}

proof fn Trial.signature_is_ground(self, target: Term) {
  require @is_valid(), @scopes.unifier.becomes(@scopes.signature, @given, target)
  claim is_ground(@ground(), @graph.nodes, @graph.bindings)

  prove @always_reads_as(1, target)
  prove every above in 0..@size(), below in 0..@size(), part: Term {
    if leads_down(@graph.nodes, @graph.bindings, above, below)
        and @is_rigid(above)
        and @always_reads_as(above, part) {
      @is_rigid(below)
    }
  } by {
    @step_down_is_rigid(above, below, part)
  }
}
