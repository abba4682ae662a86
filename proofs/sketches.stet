// What a sketch is, and why equal subterms have the same one.

part of term_graph

// The text is the sketch of a node that has this term.
pub spec fn TermGraph.is_sketch_of(
  self,
  syntax: Syntax<Term, Variable>,
  text: Str,
  term: Term,
) -> Bool {
  opaque

  any at in 0..@nodes.size {
    identical(@terms[at], term) and text.bytes == @sketch_from(syntax, [at], @nodes.size)
  }
}

// The marks of the next `steps` nodes, in a walk that goes a level at a time.
spec fn TermGraph.sketch_from(
  self,
  syntax: Syntax<Term, Variable>,
  queue: [Int],
  steps: Int,
) -> [u8] {
  decreases steps

  if steps <= 0 or queue.size == 0 { return [] }
  @mark(syntax, queue[0]) + @sketch_from(syntax, advanced(@nodes, queue), steps - 1)
}

// Takes the first node off the queue, and puts its children at the end.
spec fn advanced(nodes: [Node], queue: [Int]) -> [Int] {
  at = queue.first() else return []
  node = nodes.get(at) else return queue[1..]
  queue[1..] + range_list(node.first_child, node.first_child + node.child_count)
}

// What a sketch says of one node.
spec fn TermGraph.mark(self, syntax: Syntax<Term, Variable>, at: Int) -> [u8] {
  node = @nodes.get(at) else return []
  if node.first_use is some(variable) { return ['?'] + decimal(variable) + [' '] }
  @label_mark(syntax, @terms[at]) + ['/'] + decimal(node.child_count) + [' ']
}

spec fn TermGraph.label_mark(self, syntax: Syntax<Term, Variable>, term: Term) -> [u8] {
  if syntax.label_of is none { return [] }
  decimal(syntax.label(term).size) + [':'] + syntax.label(term)
}

// The two queues have equal subterms, one by one.
spec fn TermGraph.hold_equals(self, syntax: Syntax<Term, Variable>, xs: [Int], ys: [Int]) -> Bool {
  xs.size == ys.size and every index in 0..xs.size { @are_equal_at(syntax, xs[index], ys[index]) }
}

spec fn TermGraph.are_equal_at(self, syntax: Syntax<Term, Variable>, a: Int, b: Int) -> Bool {
  0 <= a < @nodes.size
    and 0 <= b < @nodes.size
    and syntax.are_equal(as_is(@terms[a]), as_is(@terms[b]))
}

proof fn TermGraph.same_roots_have_one_mark(self, syntax: Syntax<Term, Variable>, a: Int, b: Int) {
  require syntax.labels_lawfully(), @is_read_by(syntax), 0 <= a < @nodes.size, 0 <= b < @nodes.size
  require syntax.same_root(@terms[a], @terms[b])
  claim @mark(syntax, a) == @mark(syntax, b)

  prove @nodes[a].first_use == @nodes[b].first_use
    and @nodes[a].child_count == @nodes[b].child_count

  if @nodes[a].first_use is none {
    prove syntax.label(@terms[a]) == syntax.label(@terms[b])
    prove @label_mark(syntax, @terms[a]) == @label_mark(syntax, @terms[b])
  }
}

proof fn TermGraph.equals_sketch_alike(
  self,
  syntax: Syntax<Term, Variable>,
  xs: [Int],
  ys: [Int],
  steps: Int,
) {
  require syntax.labels_lawfully(), @is_read_by(syntax), @hold_equals(syntax, xs, ys)
  decreases steps
  claim @sketch_from(syntax, xs, steps) == @sketch_from(syntax, ys, steps)

  if steps <= 0 or xs.size == 0 { return }
  syntax.equality_by_parts(as_is(@terms[xs[0]]), as_is(@terms[ys[0]]))
  @same_roots_have_one_mark(syntax, xs[0], ys[0])
  @equals_sketch_alike(syntax, advanced(@nodes, xs), advanced(@nodes, ys), steps - 1)
}

pub proof fn TermGraph.equal_terms_have_one_sketch(
  self,
  syntax: Syntax<Term, Variable>,
  a: Term,
  a_sketch: Str,
  b: Term,
  b_sketch: Str,
) {
  require syntax.labels_lawfully(), @is_read_by(syntax)
  require @is_sketch_of(syntax, a_sketch, a), @is_sketch_of(syntax, b_sketch, b)
  claim if syntax.are_equal(as_is(a), as_is(b)) { a_sketch == b_sketch }

  prove every x in 0..@nodes.size, y in 0..@nodes.size {
    if @are_equal_at(syntax, x, y) {
      @sketch_from(syntax, [x], @nodes.size) == @sketch_from(syntax, [y], @nodes.size)
    }
  } by {
    @equals_sketch_alike(syntax, [x], [y], @nodes.size)
  }
}
