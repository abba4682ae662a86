// What a sketch is, why equal subterms have the same one, and when no others do.

part of term_graph

// The text is the sketch of a node that has this term.
pub spec fn TermGraph.is_sketch_of(
  self,
  syntax: Syntax<Term, Variable>,
  text: Str,
  term: Term,
) -> Bool {
  opaque

  any at in 0..@nodes.size {
    identical(@terms[at], term) and text.bytes == @sketch_from(syntax, [at], @nodes.size)
  }
}

// The pieces of the next `steps` nodes, in a walk that goes a level at a time.
spec fn TermGraph.sketch_from(
  self,
  syntax: Syntax<Term, Variable>,
  queue: [Int],
  steps: Int,
) -> [u8] {
  decreases steps

  if steps <= 0 or queue.size == 0 { return [] }
  @piece(syntax, queue[0]) + @sketch_from(syntax, advanced(@nodes, queue), steps - 1)
}

// Takes the first node off the queue, and puts its children at the end.
spec fn advanced(nodes: [Node], queue: [Int]) -> [Int] {
  at = queue.first() else return []
  node = nodes.get(at) else return queue[1..]
  queue[1..] + range_list(node.first_child, node.first_child + node.child_count)
}

// The piece of a sketch that describes one node.
spec fn TermGraph.piece(self, syntax: Syntax<Term, Variable>, at: Int) -> [u8] {
  node = @nodes.get(at) else return []
  if node.first_use is some(variable) { return ['?'] + decimal(variable) + [' '] }
  @label_piece(syntax, @terms[at]) + ['/'] + decimal(node.child_count) + [' ']
}

spec fn TermGraph.label_piece(self, syntax: Syntax<Term, Variable>, term: Term) -> [u8] {
  if syntax.label_of is none { return [] }
  decimal(syntax.label(term).size) + [':'] + syntax.label(term)
}

// The two queues have equal subterms, one by one.
spec fn TermGraph.hold_equals(self, syntax: Syntax<Term, Variable>, xs: [Int], ys: [Int]) -> Bool {
  xs.size == ys.size and every index in 0..xs.size { @are_equal_at(syntax, xs[index], ys[index]) }
}

spec fn TermGraph.are_equal_at(self, syntax: Syntax<Term, Variable>, a: Int, b: Int) -> Bool {
  0 <= a < @nodes.size
    and 0 <= b < @nodes.size
    and syntax.are_equal(as_is(@terms[a]), as_is(@terms[b]))
}

proof fn TermGraph.same_roots_have_one_piece(self, syntax: Syntax<Term, Variable>, a: Int, b: Int) {
  require syntax.labels_lawfully(), @is_read_by(syntax), 0 <= a < @nodes.size, 0 <= b < @nodes.size
  require syntax.same_root(@terms[a], @terms[b])
  claim @piece(syntax, a) == @piece(syntax, b)
}

proof fn TermGraph.equals_sketch_alike(
  self,
  syntax: Syntax<Term, Variable>,
  xs: [Int],
  ys: [Int],
  steps: Int,
) {
  require syntax.labels_lawfully(), @is_read_by(syntax), @hold_equals(syntax, xs, ys)
  decreases steps
  claim @sketch_from(syntax, xs, steps) == @sketch_from(syntax, ys, steps)

  if steps <= 0 or xs.size == 0 { return }
  syntax.equality_by_parts(as_is(@terms[xs[0]]), as_is(@terms[ys[0]]))
  @same_roots_have_one_piece(syntax, xs[0], ys[0])
  @equals_sketch_alike(syntax, advanced(@nodes, xs), advanced(@nodes, ys), steps - 1)
}

pub proof fn TermGraph.equal_terms_have_one_sketch(
  self,
  syntax: Syntax<Term, Variable>,
  a: Term,
  a_sketch: Str,
  b: Term,
  b_sketch: Str,
) {
  require syntax.labels_lawfully(), @is_read_by(syntax)
  require @is_sketch_of(syntax, a_sketch, a), @is_sketch_of(syntax, b_sketch, b)
  claim if syntax.are_equal(as_is(a), as_is(b)) { a_sketch == b_sketch }

  prove every x in 0..@nodes.size, y in 0..@nodes.size {
    if @are_equal_at(syntax, x, y) {
      @sketch_from(syntax, [x], @nodes.size) == @sketch_from(syntax, [y], @nodes.size)
    }
  } by {
    @equals_sketch_alike(syntax, [x], [y], @nodes.size)
  }
}

// Whatever follows a piece, it's plain where the piece ends and what root it was made from.
proof fn TermGraph.piece_reads_back(
  self,
  syntax: Syntax<Term, Variable>,
  a: Int,
  after_a: [u8],
  b: Int,
  after_b: [u8],
) {
  require syntax.has_own_labels(), @is_read_by(syntax), 0 <= a < @nodes.size, 0 <= b < @nodes.size
  require @piece(syntax, a) + after_a == @piece(syntax, b) + after_b
  claim syntax.same_root(@terms[a], @terms[b]) and after_a == after_b

  (x, y) = (@nodes[a], @nodes[b])
  prove ((@piece(syntax, a) + after_a)[0] == '?') == x.is_variable()
  if not x.is_variable() {
    constructor_reads_back(
      syntax.label(@terms[a]),
      x.child_count,
      after_a,
      syntax.label(@terms[b]),
      y.child_count,
      after_b,
    )
  }
}

proof fn constructor_reads_back(f: [u8], m: Size, after_f: [u8], g: [u8], n: Size, after_g: [u8]) {
  require decimal(f.size) + [':'] + f + ['/'] + decimal(m) + [' '] + after_f
    == decimal(g.size) + [':'] + g + ['/'] + decimal(n) + [' '] + after_g
  claim f == g and m == n and after_f == after_g
}

// The queue's nodes rise from `from`, and come before any child that's still to be added. So the
// walk meets no node twice, and has `nodes.size - from` steps left at most.
spec fn rises_from(nodes: [Node], queue: [Int], from: Int) -> Bool {
  from >= 0 and every index, at in queue {
    from <= at < nodes.size
      and (every earlier in 0..index { queue[earlier] < at })
      and every parent in queue[0]..nodes.size {
        parent < 0 or nodes[parent].child_count == 0 or at < nodes[parent].first_child
      }
  }
}

proof fn TermGraph.sketches_read_back(
  self,
  syntax: Syntax<Term, Variable>,
  xs: [Int],
  ys: [Int],
  steps: Int,
) {
  require syntax.has_own_labels(), @is_read_by(syntax), xs.size == ys.size
  require rises_from(@nodes, xs, @nodes.size - steps), rises_from(@nodes, ys, @nodes.size - steps)
  require @sketch_from(syntax, xs, steps) == @sketch_from(syntax, ys, steps)
  decreases steps
  claim @hold_equals(syntax, xs, ys)

  if xs.size == 0 { return }
  (x, y) = (xs[0], ys[0])
  (next_xs, next_ys) = (advanced(@nodes, xs), advanced(@nodes, ys))
  @piece_reads_back(
    syntax,
    x,
    @sketch_from(syntax, next_xs, steps - 1),
    y,
    @sketch_from(syntax, next_ys, steps - 1),
  )
  @sketches_read_back(syntax, next_xs, next_ys, steps - 1)
  @equals_come_from_equals(syntax, xs, ys)
}

proof fn TermGraph.equals_come_from_equals(
  self,
  syntax: Syntax<Term, Variable>,
  xs: [Int],
  ys: [Int],
) {
  require @is_read_by(syntax),
    xs.size == ys.size > 0,
    0 <= xs[0] < @nodes.size,
    0 <= ys[0] < @nodes.size
  require syntax.same_root(@terms[xs[0]], @terms[ys[0]])
  require @hold_equals(syntax, advanced(@nodes, xs), advanced(@nodes, ys))
  claim @hold_equals(syntax, xs, ys)

  (x, y) = (@nodes[xs[0]], @nodes[ys[0]])
  prove every index in 0..x.child_count {
    @are_equal_at(syntax, x.first_child + index, y.first_child + index)
  }

  syntax.equality_by_parts(as_is(@terms[xs[0]]), as_is(@terms[ys[0]]))
  prove @are_equal_at(syntax, xs[0], ys[0])
}

pub proof fn TermGraph.only_equal_terms_share_a_sketch(
  self,
  syntax: Syntax<Term, Variable>,
  sketch: Str,
  a: Term,
  b: Term,
) {
  require syntax.has_own_labels(), @is_read_by(syntax)
  require @is_sketch_of(syntax, sketch, a), @is_sketch_of(syntax, sketch, b)
  claim syntax.are_equal(as_is(a), as_is(b))

  prove every x in 0..@nodes.size, y in 0..@nodes.size {
    if @sketch_from(syntax, [x], @nodes.size) == @sketch_from(syntax, [y], @nodes.size) {
      @are_equal_at(syntax, x, y)
    }
  } by {
    @sketches_read_back(syntax, [x], [y], @nodes.size)
  }
}
