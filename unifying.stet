part of unify

// A most general unifier. A variable's value may hold other bound variables, though never in a
// cycle, which keeps this small even when the fully substituted terms are exponentially large.
pub type Unifier<Term: Owned + Copy, Variable: Key + Owned + Copy> {
  syntax: Syntax<Term, Variable>,
  bindings: Map<Variable, Term>,
}

// Either two constructors differ, or this variable would have to contain itself.
pub type Reason<Variable> = clash | occurs(Variable)

// The first place, from left to right, where two terms can't be made equal. `so_far` has the
// bindings that were in force there, apart from older ones that neither term leads to. With those
// applied, `left` and `right` are what's at `path` in the two terms.
pub data NoUnifier<Term: Owned + Copy, Variable: Key + Owned + Copy> {
  reason: Reason<Variable>,
  path: TermPath,
  left: Term,
  right: Term,
  so_far: Unifier<Term, Variable>,
}

NoUnifier<Term: Owned + Copy, Variable: Key + Owned + Copy> is Shown {
  fn text(self) -> Text {
    match @reason {
      :clash => "the terms clash at path {@path}"
      :occurs(_) => "the variable at path {@path} would have to contain itself"
    }
  }
}

// Returns the most general unifier of two terms. Where two free variables meet, it binds the left.
pub fn Syntax.unify(self, left: Term, right: Term) -> Unifier<Term, Variable>
    fails NoUnifier<Term, Variable> {
  var unifier = Unifier.new(self)
  unifier.unify(left, right)
  unifier
}

// Returns a unifier that binds nothing.
pub fn Unifier.new(take syntax: Syntax<Term, Variable>) -> Unifier<Term, Variable> {
  Unifier { syntax, bindings: Map() }
}

// Makes these two terms equal as well as all that were unified before. A failure changes nothing.
// The time that it takes depends on the terms and the bindings that they lead to, and on no others.
pub fn Unifier.unify(edit self, left: Term, right: Term) fails NoUnifier<Term, Variable> {
  claim if fails { identical(self, old self) }

  // This saves the old bindings that were reached too, which shortens their chains of variables.
  for (variable, value) in take @bindings_for(left, right).into_list() {
    @bindings[variable] = value
  }
}

// Returns the bindings that the terms lead to, with those that it takes to make them equal.
fn Unifier.bindings_for(self, left: Term, right: Term) -> Map<Variable, Term>
    fails NoUnifier<Term, Variable> {
  graph = TermGraph.of(@syntax, [left, right], @bindings)
  solution = solver.solve(graph.nodes, graph.bindings, (a, b) => graph.same_root(@syntax, a, b))

  bindings = @syntax.compact_bindings(graph, solution.bindings)
  conflict = solution.conflict else return bindings
  (left_part, right_part) = (graph.terms[conflict.left], graph.terms[conflict.right])
  variable = @syntax.variable_of(left_part) else @syntax.variable_of(right_part)
  fail NoUnifier<Term, Variable> {
    reason: if variable is some(name) { :occurs(name) } else { :clash },
    path: conflict.path,
    left: left_part,
    right: right_part,
    so_far: Unifier { syntax: @syntax, bindings },
  }
}

// Turns bindings of nodes into bindings of terms, without copying any node twice. The first
// variable that stands for a constructor owns it, and everything else names that variable.
fn Syntax.compact_bindings(
  self,
  graph: TermGraph<Term, Variable>,
  bindings: [Binding],
) -> Map<Variable, Term> {
  require are_within(bindings, graph.nodes.size)
  proved require graph.is_read_by(self)

  var links: Links = links_of(graph.nodes, bindings)
  var owners = List<Size?>.filled(graph.nodes.size, none)
  for binding in bindings {
    end = follow(edit links, binding.variable)
    if owners[end] is none and not graph.nodes[end].is_variable() { owners[end] = binding.variable }
  }

  names = List<read Term?>.filled_by(owners.size, at => graph.terms[try owners[at]])
  var compact = Map<Variable, Term>()
  for binding in bindings {
    variable = @variable_of(graph.terms[binding.variable]) else panic("only variables are bound")
    end = follow(edit links, binding.variable)
    compact[variable] = if owners[end] == binding.variable {
      graph.build_below(self, end, names)
    } else {
      graph.build(self, end, names)
    }
  }

  compact
}

// Replaces bound variables until none is left. The result can be exponentially larger than the
// terms that were unified. But each variable's value is built once and then copied, so a type that
// keeps its children in a Frozen stays small.
pub fn Unifier.apply(self, term: Term) -> Term {
  graph = TermGraph.of(@syntax, [term], @bindings)
  links = links_of(graph.nodes, graph.bindings)
  order = parents_first(graph.nodes, links) else panic("a unifier has no cycle")
  var uses_left = count_parents(graph.nodes, links)
  var values = List<Term?>.filled(graph.nodes.size, none)
  for _, at in reverse order {
    node = graph.nodes[at]
    value = if links[at] != at {
      use_value(edit values, edit uses_left, links[at])
    } else if node.child_count == 0 {
      copy graph.terms[at]
    } else {
      children = List<Term>.filled_by(
        node.child_count,
        index => use_value(edit values, edit uses_left, node.first_child + index),
      )
      @syntax.rebuild(graph.terms[at], children)
    }

    values[at] = value
  }

  values[0].take() else panic("nothing is above the root")
}

// The last use takes the value, since copying it every time would make a deep term quadratic.
fn use_value<Term: Owned + Copy>(
  edit values: List<Term?>,
  edit uses_left: List<Int>,
  at: Size,
) -> Term {
  require at < values.size, at < uses_left.size

  uses_left[at] -= 1
  value = if uses_left[at] == 0 { values[at].take() } else { copy values[at] }
  value else panic("a value is built before it's used")
}

// Returns the variable's fully substituted value, or none if it's free.
pub fn Unifier.get(self, variable: Variable) -> Term? { @apply(try @bindings.get(variable)) }

// Follows a bound variable to a constructor or a free variable, and substitutes nothing below that.
// It lets you look into a term that would be too large to `apply`.
pub fn Unifier.resolve(self, term: Term) -> read Term {
  var current: read Term = term
  while @syntax.variable_of(current) is some(variable) and @bindings.get(variable) is some(value) {
    current = value
  }

  current
}

pub fn Unifier.bound_variables(self) -> List<Variable> { @bindings.keys() }
