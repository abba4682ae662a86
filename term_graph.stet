// Numbers the subterms of the user's terms, and builds new terms from those numbers.

import ./nodes { Binding, Node, Nodes, are_within, binds_variables, has_first_uses }
import ./unify { Syntax }

// `terms` and `nodes` have an item for each subterm. The terms are borrowed, and never copied.
pub type TermGraph<Term: Owned + Copy, Variable: Key + Owned + Copy> {
  pub readonly terms: List<read Term>,
  pub readonly nodes: Nodes,
  pub readonly first_uses: Map<Variable, Size>,
  pub readonly bindings: List<Binding>,
} where terms.size == nodes.size and are_within(bindings, nodes.size)
  claim has_first_uses(@nodes) and binds_variables(@nodes, @bindings)

// The roots become nodes 0, 1 and so on. The graph takes in just the bindings that they lead to.
pub fn TermGraph.of(
  syntax: Syntax<Term, Variable>,
  take roots: List<read Term>,
  bindings: Map<Variable, Term>,
) -> TermGraph<Term, Variable> {
  claim result.nodes.size >= roots.size

  var terms = roots, nodes = List<Node>()
  var first_uses = Map<Variable, Size>(), reached = List<Binding>()
  while nodes.size < terms.size {
    invariant nodes.size <= terms.size and are_within(reached, terms.size)
    invariant every at in 0..nodes.size { nodes[at].fits(at, terms.size) }
    invariant has_first_uses(nodes) and binds_variables(nodes, reached)
    invariant every _, first in first_uses {
      first < nodes.size and nodes[first].first_use == first
    }

    at = nodes.size
    term = terms[at]
    if syntax.variable_of(term) is some(variable) {
      first_use: Size = first_uses.get_or_insert(variable, at)
      if first_use < at {
        nodes.push(Node { first_use })
        continue
      }

      nodes.push(Node { first_use: at })
      if bindings.get(variable) is some(value) {
        reached.push(Binding { variable: at, value: terms.size })
        terms.push(value)
      }
    } else {
      children = syntax.children_of(term)
      nodes.push(Node { first_child: terms.size, child_count: children.size })
      terms.append(children)
    }
  }

  TermGraph { terms, nodes, first_uses, bindings: reached }
}

// Whether both are nodes, with the same variable or the same constructor with as many children.
pub fn TermGraph.same_root(self, syntax: Syntax<Term, Variable>, a: Size, b: Size) -> Bool {
  a < @nodes.size
    and b < @nodes.size
    and @nodes[a].first_use == @nodes[b].first_use
    and @nodes[a].child_count == @nodes[b].child_count
    and (@nodes[a].is_variable() or syntax.same_constructor(@terms[a], @terms[b]))
}

// Returns a text that's the same for equal subterms. With labels, it's seldom the same for others.
pub fn TermGraph.sketch(self, syntax: Syntax<Term, Variable>, root: Size) -> Text {
  require root < @nodes.size

  var text = "", pending: List<Size> = [root]
  while pending.pop() is some(at) {
    invariant pending.all(next => next < @nodes.size)

    node = @nodes[at]
    if node.first_use is some(variable) {
      text.add("?{variable} ")
    } else {
      if syntax.label_of is some(label_of) { text.add(label_of(@terms[at])) }
      text.add("/{node.child_count} ")
      for index in 0..node.child_count { pending.push(node.first_child + index) }
    }
  }

  text
}

type BuildStep = enter(Size) | assemble(Size)

// Returns the term at `root`, with each subterm for which there's a `replacement` replaced. That's
// asked parents first and from left to right, and not about what's inside a subterm that was
// replaced.
pub fn TermGraph.build(
  self,
  syntax: Syntax<Term, Variable>,
  root: Size,
  replacement: fn(Size) -> Term?,
) -> Term {
  var steps: List<BuildStep> = [:enter(root)], built = List<Term>()
  while steps.pop() is some(step) {
    match step {
      :enter(at) => {
        node = @nodes[at]
        if replacement(at) is some(term) {
          built.push(term)
        } else if node.child_count == 0 {
          built.push(@terms[at])
        } else {
          steps.push(:assemble(at))
          for index in reverse 0..node.child_count { steps.push(:enter(node.first_child + index)) }
        }
      }
      :assemble(at) => {
        children = built.split_off(built.size - @nodes[at].child_count)
        built.push(syntax.rebuild(@terms[at], children))
      }
    }
  }

  built.pop() else panic("the root was built")
}
