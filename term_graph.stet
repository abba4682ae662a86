// Numbers the subterms of the user's terms, and builds new terms from those numbers.

part proofs/sketches, proofs/term_graph

import ./nodes { Binding, Node, Nodes, are_within, binds_variables, has_first_uses, is_forest }
import ./unify { Substituted, Syntax, TermPath, as_is }

// `terms` and `nodes` have an item for each subterm. The terms are borrowed, and never copied.
pub type TermGraph<Term: Owned + Copy, Variable: Key + Owned + Copy> {
  pub readonly terms: List<read Term>,
  pub readonly nodes: Nodes,
  pub readonly first_uses: Map<Variable, Size>,
  pub readonly bindings: List<Binding>,
} where terms.size == nodes.size and are_within(bindings, nodes.size)
  claim is_forest(@nodes) and has_first_uses(@nodes) and binds_variables(@nodes, @bindings)

// The roots become nodes 0, 1 and so on. The graph takes in just the bindings that they lead to.
pub fn TermGraph.of(
  syntax: Syntax<Term, Variable>,
  take roots: List<read Term>,
  bindings: Map<Variable, Term>,
) -> TermGraph<Term, Variable> {
  claim result.nodes.size >= roots.size
  claim every at, root in roots { identical(result.terms[at], root) }
  claim result.is_read_by(syntax) and result.takes_in(syntax, bindings)

  var terms = roots, nodes = List<Node>()
  var first_uses = Map<Variable, Size>(), reached = List<Binding>()
  while nodes.size < terms.size {
    invariant nodes.size <= terms.size and are_within(reached, terms.size)
    invariant every at in 0..nodes.size { nodes[at].fits(at, terms.size) }
    invariant is_forest(nodes) and has_first_uses(nodes) and binds_variables(nodes, reached)
    invariant terms.size >= (old roots).size
      and every at, root in old roots { identical(terms[at], root) }
    invariant are_first_uses(syntax, first_uses, terms, nodes)
    invariant have_shapes(syntax, terms, nodes)
    invariant are_reached(syntax, reached, bindings, terms, nodes)

    at = nodes.size
    term = terms[at]
    if syntax.variable_of(term) is some(variable) {
      first_use: Size = first_uses.get_or_insert(variable, at)
      if first_use < at {
        nodes.push(Node { first_use })
        continue
      }

      nodes.push(Node { first_use: at })
      if bindings.get(variable) is some(value) {
        reached.push(Binding { variable: at, value: terms.size })
        terms.push(value)
      }
    } else {
      children = syntax.children_of(term)
      nodes.push(Node { first_child: terms.size, child_count: children.size })
      terms.append(children)
    }
  }

  TermGraph { terms, nodes, first_uses, bindings: reached }
}

// Whether both are nodes, with the same variable or the same constructor with as many children.
pub fn TermGraph.same_root(self, syntax: Syntax<Term, Variable>, a: Size, b: Size) -> Bool {
  claim if result {
    a < @nodes.size and b < @nodes.size and @nodes[a].child_count == @nodes[b].child_count
  }

  a < @nodes.size
    and b < @nodes.size
    and @nodes[a].first_use == @nodes[b].first_use
    and @nodes[a].child_count == @nodes[b].child_count
    and (@nodes[a].is_variable() or syntax.same_constructor(@terms[a], @terms[b]))
}

// Returns the node at this path from `root`, if it's an occurrence of the variable that `found` is
// the first use of. Otherwise it returns `found`.
pub fn TermGraph.occurrence_at(self, root: Size, path: [Size], found: Size) -> Size {
  require root < @nodes.size
  claim result == found or @nodes.get(result)?.first_use == found

  var at = root
  for index in path {
    if index >= @nodes[at].child_count { return found }
    at = @nodes[at].first_child + index
  }

  if @nodes[at].first_use == found { at } else { found }
}

// Returns a text that's the same for equal subterms, and for others only if their labels are.
pub fn TermGraph.sketch(self, syntax: Syntax<Term, Variable>, root: Size) -> Text {
  require root < @nodes.size
  claim @is_sketch_of(syntax, result, @terms[root])

  var text = "", parts: List<Size> = [root]
  for done in 0..@nodes.size {
    invariant done <= parts.size and parts.all(part => part < @nodes.size)
    invariant text.bytes + @sketch_from(syntax, parts[done..], @nodes.size - done)
      == @sketch_from(syntax, [root], @nodes.size)

    at = parts.get(done) else break
    node = @nodes[at]
    spec (written, queue) = (text, parts[done..])
    if node.first_use is some(variable) {
      text.add("?{variable} ")
    } else {
      // A label can be any text, so its size has to say where it ends.
      if syntax.label_of is some(label_of) {
        label = label_of(@terms[at])
        text.add("{label.size}:{label}")
      }

      text.add("/{node.child_count} ")
      for index in 0..node.child_count { parts.push(node.first_child + index) }
    }

    prove text.bytes == written.bytes + @piece(syntax, at)
    prove parts[done + 1..] == advanced(@nodes, queue)
  }

  text
}

// Returns the term at `root`, with each subterm that has a replacement replaced.
pub fn TermGraph.build(
  self,
  syntax: Syntax<Term, Variable>,
  root: Size,
  replacements: [read Term?],
) -> Term {
  require root < @nodes.size, replacements.size == @nodes.size
  claim if syntax.is_lawful() and @is_read_by(syntax) {
    @is_built(syntax, root, replacements, result)
  }

  if replacements[root] is some(term) { term } else { @build_below(syntax, root, replacements) }
}

// A constructor, and the children that have been built for it so far.
type Partial<Term: Owned> { at: Size, children: List<Term> }

// Like `build`, but the root itself stays.
pub fn TermGraph.build_below(
  self,
  syntax: Syntax<Term, Variable>,
  root: Size,
  replacements: [read Term?],
) -> Term {
  require root < @nodes.size, replacements.size == @nodes.size
  claim terminates
  claim if syntax.is_lawful() and @is_read_by(syntax) {
    @is_built_below(syntax, root, replacements, result)
  }

  if @nodes[root].child_count == 0 { return @terms[root] }

  var at = root, children = List<Term>(), parents = List<Partial<Term>>()
  loop {
    invariant at < @nodes.size and parents.all(parent => parent.at < @nodes.size)
    invariant @nodes[at].child_count > 0 and at == next_below(@nodes, root, parents, parents.size)
    invariant every depth, parent in parents {
      parent.at == next_below(@nodes, root, parents, depth)
        and parent.children.size < @nodes[parent.at].child_count
    }

    invariant children.size <= @nodes[at].child_count
    invariant if syntax.is_lawful() and @is_read_by(syntax) {
      @are_built(syntax, at, replacements, children)
    }

    invariant if syntax.is_lawful() and @is_read_by(syntax) {
      every parent in parents { @are_built(syntax, parent.at, replacements, parent.children) }
    }

    decreases work_from(@nodes, at, children.size) + work_above(@nodes, parents)

    if children.size < @nodes[at].child_count {
      next = @nodes[at].first_child + children.size
      if replacements[next] is some(term) {
        children.push(term)
      } else if @nodes[next].child_count == 0 {
        children.push(@terms[next])
      } else {
        parents.push(Partial { at, children })
        at = next
        children = []
      }
    } else {
      // The new term has this node's constructor, and the children that were built.
      proof syntax.rebuild_keeps_parts(@terms[at], children)
      term = syntax.rebuild(@terms[at], children)

      // So this node is finished.
      prove if syntax.is_lawful() and @is_read_by(syntax) {
        @is_built_below(syntax, at, replacements, term)
      }

      parent = parents.pop() else return term
      at = parent.at
      children = take parent.children
      children.push(term)
    }
  }
}

// The claims above use these definitions.

// The nodes say just what the Syntax says about the terms.
pub spec fn TermGraph.is_read_by(self, syntax: Syntax<Term, Variable>) -> Bool {
  have_shapes(syntax, @terms, @nodes) and are_first_uses(syntax, @first_uses, @terms, @nodes)
}

// The graph has a binding for each of its variables that has a value, and for no others.
pub spec fn TermGraph.takes_in(
  self,
  syntax: Syntax<Term, Variable>,
  values: Map<Variable, Term>,
) -> Bool {
  are_reached(syntax, @bindings, values, @terms, @nodes)
}

spec fn have_shapes<Term: Owned + Copy, Variable: Key + Owned + Copy>(
  syntax: Syntax<Term, Variable>,
  terms: [read Term],
  nodes: [Node],
) -> Bool {
  nodes.size <= terms.size and every at, node in nodes {
    (node.first_use is none) == (syntax.variable_of(terms[at]) is none)
      and node.child_count == syntax.arity(terms[at])
      and node.first_child + node.child_count <= terms.size
      and every index in 0..node.child_count {
        identical(terms[node.first_child + index], syntax.child(terms[at], index))
      }
  }
}

spec fn are_first_uses<Term: Owned + Copy, Variable: Key + Owned + Copy>(
  syntax: Syntax<Term, Variable>,
  first_uses: Map<Variable, Size>,
  terms: [read Term],
  nodes: [Node],
) -> Bool {
  nodes.size <= terms.size
    and (every variable, first in first_uses {
      first < nodes.size
        and nodes[first].first_use == first
        and syntax.variable_of(terms[first]) == variable
    })
    and every at, node in nodes {
      if syntax.variable_of(terms[at]) is some(variable) {
        first_uses.get(variable) is some(first) and node.first_use == first
      }
    }
}

spec fn are_reached<Term: Owned + Copy, Variable: Key + Owned + Copy>(
  syntax: Syntax<Term, Variable>,
  reached: [Binding],
  values: Map<Variable, Term>,
  terms: [read Term],
  nodes: [Node],
) -> Bool {
  nodes.size <= terms.size
    and (every binding in reached {
      binding.variable < terms.size
        and binding.value < terms.size
        and syntax.value_in(values, terms[binding.variable]) is some(value)
        and identical(value, terms[binding.value])
    })
    and every at, node in nodes {
      if node.first_use == at and syntax.value_in(values, terms[at]) is not none {
        any binding in reached { binding.variable == at }
      }
    }
}

pub spec fn TermGraph.is_built(
  self,
  syntax: Syntax<Term, Variable>,
  at: Int,
  replacements: [read Term?],
  term: Term,
) -> Bool {
  decreases (@nodes.size - at, 1)

  0 <= at < replacements.size
    and at < @nodes.size
    and if replacements[at] is some(replacement) {
      identical(term, replacement)
    } else {
      @is_built_below(syntax, at, replacements, term)
    }
}

pub spec fn TermGraph.is_built_below(
  self,
  syntax: Syntax<Term, Variable>,
  at: Int,
  replacements: [read Term?],
  term: Term,
) -> Bool {
  decreases (@nodes.size - at, 0)

  node = @nodes.get(at) else return false
  if node.child_count == 0 { return identical(term, @terms[at]) }
  syntax.same_root(@terms[at], term) and every index in 0..node.child_count {
    @is_built(syntax, node.first_child + index, replacements, syntax.child(term, index))
  }
}
