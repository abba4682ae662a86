part of unify

// Substituting `left` into the template gives the left term back, and `right` the right one. Both
// bind just the template's fresh variables, in the order that those first appear.
pub data Generalisation<Term: Owned, Variable: Key + Owned> {
  template: Term,
  left: Map<Variable, Term>,
  right: Map<Variable, Term>,
}

// Returns the most specific template that both terms are instances of. Where they differ it has a
// fresh variable, which is the same one wherever they differ in the same way.
//
// `fresh` has to return another variable each time, or this panics. One that either term already
// has is skipped.
pub fn Syntax.generalise(
  self,
  left: Term,
  right: Term,
  fresh: fn() -> Term,
) -> Generalisation<Term, Variable> {
  no_bindings = Map<Variable, Term>()
  graph = TermGraph.of(self, [left, right], no_bindings)
  var holes = Holes<Term, Variable> {}

  // The template is the left term with holes in it.
  var hole_at = List<Term?>.filled(graph.nodes.size, none)
  var pending: List<(Size, Size)> = [(0, 1)]
  while pending.pop() is some((at, opposite)) {
    invariant hole_at.size == graph.nodes.size
    invariant pending.all(pair => pair.0 < graph.nodes.size and pair.1 < graph.nodes.size)

    if graph.same_root(self, at, opposite) {
      for index in reverse 0..graph.nodes[at].child_count {
        pending.push(
          (graph.nodes[at].first_child + index, graph.nodes[opposite].first_child + index)
        )
      }
    } else {
      hole_at[at] = holes.variable_for(self, graph, at, opposite, fresh)
    }
  }

  lent = List<read Term?>.filled_by(hole_at.size, at => try hole_at[at])
  template = graph.build(self, 0, lent)
  Generalisation {
    template,
    left: Map.of(holes.all, hole => (hole.variable, copy graph.terms[hole.left])),
    right: Map.of(holes.all, hole => (hole.variable, copy graph.terms[hole.right])),
  }
}

// A fresh variable, and the two nodes that it stands for.
type Hole<Term: Owned, Variable: Owned> { term: Term, variable: Variable, left: Size, right: Size }

type Holes<Term: Owned + Copy, Variable: Key + Owned + Copy> {
  all: List<Hole<Term, Variable>> = [],
  supplied: Set<Variable> = Set(),
  // Positions in `all`, by the sketches of a hole's two sides.
  by_sketch: Map<(Text, Text), List<Size>> = Map(),
}

// Returns the variable for this pair of subterms, which is new unless an equal pair has one.
fn Holes.variable_for(
  edit self,
  syntax: Syntax<Term, Variable>,
  graph: TermGraph<Term, Variable>,
  left: Size,
  right: Size,
  fresh: fn() -> Term,
) -> Term {
  sketches = (graph.sketch(syntax, left), graph.sketch(syntax, right))
  edit similar = @by_sketch.get_or_insert(sketches, [])
  for position in similar {
    hole = @all[position]
    if find_difference(syntax, graph.terms[hole.left], graph.terms[left]) is none
        and find_difference(syntax, graph.terms[hole.right], graph.terms[right]) is none {
      return hole.term
    }
  }

  loop {
    term = fresh()
    variable = syntax.variable_of(term) else panic("`fresh` returned a term that isn't a variable")
    if not @supplied.add(variable) { panic("`fresh` returned the same variable twice") }
    if graph.first_uses.has(variable) { continue }
    similar.push(@all.size)
    @all.push(Hole { term, variable, left, right })
    return term
  }
}
