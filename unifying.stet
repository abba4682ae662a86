part of unify

// A most general unifier. A variable's value may hold other bound variables, though never in a
// cycle, which keeps this small even when the fully substituted terms are exponentially large.
pub type Unifier<Term: Owned + Copy, Variable: Key + Owned + Copy> {
  held: HeldSyntax<Term, Variable>,
  bindings: Map<Variable, Term>,
  // The variables that are in a value or an instance, so that `instantiate` can skip them without a
  // search. One only leaves those once it's bound, and is skipped then too, so none is removed.
  in_use: Set<Variable>,
  // How many bindings there were when chains were last shortened.
  shortened_at: Size,
  // The variables that `instantiate` has bound to copies of fixed parts, and the mark of each.
  // These are only hints, since a copy is compared before it's shared. See fixed_parts.stet.
  copies: Map<Mark<Variable>, List<Term>> = Map(),
  marks: Map<Variable, Mark<Variable>> = Map(),
}
  claim if @syntax().is_lawful() { @syntax().is_acyclic(@bindings) }
  claim @syntax().values_are_over(@bindings, @in_use)

// A Syntax's functions may hold large tables, so a failure's `so_far` has to share it. It's only
// frozen for that at the first failure, since a `const` Unifier can't hold a Frozen.
type HeldSyntax<Term: Owned + Copy, Variable: Key + Owned + Copy> =
  | owned(Syntax<Term, Variable>)
  | frozen(Frozen<Syntax<Term, Variable>>)

fn HeldSyntax.freeze(take self) -> HeldSyntax<Term, Variable> {
  match take self {
    :owned(syntax) => :frozen(Frozen.of(syntax))
    :frozen(syntax) => :frozen(syntax)
  }
}

fn HeldSyntax.syntax(self) -> read Syntax<Term, Variable> {
  match self {
    :owned(syntax) => syntax
    :frozen(syntax) => syntax.value
  }
}

// This borrows the whole Unifier, so a call that edits another field has to use `@held.syntax()`.
fn Unifier.syntax(self) -> read Syntax<Term, Variable> { @held.syntax() }

// Either two constructors differ, or this variable would have to contain itself.
pub type Reason<Variable> = clash | occurs(Variable)

// The first place, from left to right, where two terms can't be made equal. `so_far` has the
// bindings that were in force there, apart from older ones that neither term leads to. With those
// applied, `left` and `right` are what's at `path` in the two terms.
pub data NoUnifier<Term: Owned + Copy, Variable: Key + Owned + Copy> {
  reason: Reason<Variable>,
  path: TermPath,
  left: Term,
  right: Term,
  so_far: Unifier<Term, Variable>,
}

NoUnifier<Term: Owned + Copy, Variable: Key + Owned + Copy> is Shown {
  fn text(self) -> Text {
    match @reason {
      :clash => "the terms clash at path {@path}"
      :occurs(_) => "the variable at path {@path} would have to contain itself"
    }
  }
}

// Returns the most general unifier of two terms. Where two free variables meet, it binds the left.
// Like `Unifier.new`, it copies the Syntax.
pub fn Syntax.unify(self, left: Term, right: Term) -> Unifier<Term, Variable>
    fails NoUnifier<Term, Variable> {
  claim if succeeds { identical(result.syntax(), self) }
  claim if succeeds and @is_lawful() {
    every values: Map<Variable, Term> {
      result.is_solved_by(values) == @unifies(values, left, right)
    }
  }

  claim if fails and @is_lawful() {
    every values: Map<Variable, Term> { not @unifies(values, left, right) }
  }

  claim if fails failure and @is_lawful() { failure.is_true_of(self, left, right) }

  var unifier = Unifier.new(self)
  unifier.unify(left, right)
  unifier
}

// Returns a unifier that binds nothing. If you go on using the Syntax, this copies all that its
// functions hold, so keep a large table in a Frozen.
pub fn Unifier.new(take syntax: Syntax<Term, Variable>) -> Unifier<Term, Variable> {
  claim identical(result.syntax(), syntax)
    and every values: Map<Variable, Term> { result.is_solved_by(values) }

  bindings = Map<Variable, Term>()
  proof if syntax.is_lawful() { syntax.no_bindings_are_acyclic(bindings) }
  Unifier { held: :owned(syntax), bindings, in_use: Set(), shortened_at: 0 }
}

// Makes these two terms equal as well as all that were unified before. A failure changes nothing.
// On average, the time that it takes depends on the terms and the bindings that they lead to.
pub fn Unifier.unify(edit self, left: Term, right: Term) fails NoUnifier<Term, Variable> {
  claim if fails { identical(self, Unifier { ..old self, held: @held }) }
  claim identical(@syntax(), (old self).syntax())
  claim every earlier in old @in_use { @in_use.has(earlier) }

  // The substitutions that solve it now are just those that solved it before and unify the terms.
  claim if succeeds and @syntax().is_lawful() {
    every values: Map<Variable, Term> {
      @is_solved_by(values)
        == ((old self).is_solved_by(values) and @syntax().unifies(values, left, right))
    }
  }

  // It only fails if there are none.
  claim if fails and @syntax().is_lawful() {
    every values: Map<Variable, Term> {
      not (@is_solved_by(values) and @syntax().unifies(values, left, right))
    }
  }

  claim if fails failure and @syntax().is_lawful() { failure.is_true_of(@syntax(), left, right) }

  graph = TermGraph.of(@syntax(), [left, right], @bindings)

  // The graph's bindings are among the Unifier's, so a conflict with them is one with it.
  prove every values: Map<Variable, Term> {
    if @is_solved_by(values) { @syntax().solves_nodes(values, graph, graph.bindings) }
  } by {
    @syntax().graph_has_solutions(graph, @bindings, values)
  }

  (solved, stopped) = @syntax().solve(graph)
  if take stopped is some(conflict) {
    proof if @syntax().is_lawful() { @syntax().safe_bindings_are_acyclic(graph, solved) }

    // The solver knows a variable by its first use, which may have another source position.
    left_part = graph.terms[graph.occurrence_at(0, conflict.path, conflict.left)]
    right_part = graph.terms[graph.occurrence_at(1, conflict.path, conflict.right)]
    prove every values: Map<Variable, Term> {
      if @syntax().is_lawful() and @syntax().solves(values, solved) {
        @syntax().has_at(values, left, conflict.path, left_part)
          and @syntax().has_at(values, right, conflict.path, right_part)
          and not @syntax().unifies(values, left_part, right_part)
      }
    } by {
      @syntax().occurrences_show_conflict(values, graph, conflict, left_part, right_part)
    }

    var in_use = Set<Variable>()
    @syntax().add_variables(edit in_use, solved)
    variable = @syntax().variable_of(left_part) else @syntax().variable_of(right_part)

    // The graph borrows from the Syntax, so it's finished with before that's moved.
    (left_copy, right_copy) = (copy left_part, copy right_part)
    @held = @held.freeze()
    fail NoUnifier<Term, Variable> {
      reason: if variable is some(name) { :occurs(name) } else { :clash },
      path: conflict.path,
      left: left_copy,
      right: right_copy,
      so_far: Unifier { held: @held, in_use, shortened_at: solved.size, bindings: solved },
    }
  }

  spec syntax = @syntax()
  spec (numbered, before, added, known) = (graph, @bindings, solved, @in_use)
  @held.syntax().add_variables(edit @in_use, solved)

  // This saves the old bindings that were reached too, which shortens their chains of variables.
  put_all(edit @bindings, solved)

  // Without this step, the claim about `in_use` takes a long search.
  proof syntax.saving_keeps_record(before, known, added, @bindings, @in_use)
  proof if syntax.is_lawful() {
    syntax.saving_adds_no_cycle(numbered, before, added, @bindings)
  }

  prove every values: Map<Variable, Term> {
    if syntax.is_lawful() {
      syntax.solves(values, @bindings)
        == (syntax.solves(values, before) and syntax.unifies(values, left, right))
    }
  } by {
    syntax.saving_keeps_solutions(numbered, before, added, @bindings, values)
  }

  // This counts the bindings that `instantiate` has added too, or their turns would be missed.
  @held.syntax().shorten_chains(edit @bindings, @shortened_at)
  @shortened_at = @bindings.size
}

fn Syntax.add_variables(self, edit in_use: Set<Variable>, bindings: Map<Variable, Term>) {
  claim @values_are_over(bindings, in_use)
  claim every earlier in old in_use { in_use.has(earlier) }

  for _, value in bindings { in_use.extend(@variables_in(value)) }
}

fn put_all<Term: Owned + Copy, Variable: Key + Owned + Copy>(
  edit bindings: Map<Variable, Term>,
  take added: Map<Variable, Term>,
) {
  claim every variable: Variable {
    identical(bindings.get(variable), added.get(variable) else (old bindings).get(variable))
  }

  for (variable, value) in take added.into_list() { bindings[variable] = value }
}

// Returns the graph's bindings, with those that it takes to make its two roots equal, or with those
// that came before the conflict.
fn Syntax.solve(self, graph: TermGraph<Term, Variable>) -> (Map<Variable, Term>, solver.Conflict?) {
  spec is_valid = @is_lawful() and graph.is_read_by(self)

  require graph.nodes.size >= 2
  claim terminates
  claim if result.1 is some(conflict) {
    conflict.left < graph.nodes.size and conflict.right < graph.nodes.size
  }

  claim if is_valid {
    @is_safe_to_save(graph, result.0)
      and (every variable, _ in result.0 { graph.first_uses.has(variable) })
      and every binding in graph.bindings {
        @value_in(result.0, graph.terms[binding.variable]) is not none
      }
  }

  claim if is_valid and result.1 is none {
    every values: Map<Variable, Term> { @solves(values, result.0) == @solves_graph(values, graph) }
  }

  claim if is_valid and result.1 is some(conflict) {
    every values: Map<Variable, Term> {
      not @solves_graph(values, graph)
        and if @solves(values, result.0) { @shows_conflict(values, graph, conflict) }
    }
  }

  solution = solver.solve(graph.nodes, graph.bindings, (a, b) => graph.same_root(self, a, b))
  bindings = @compact_bindings(graph, solution.bindings)
  conflict = solution.conflict else {
    prove every values: Map<Variable, Term> {
      if is_valid { @solves(values, bindings) == @solves_graph(values, graph) }
    } by {
      ids = @numbering(graph, values)
      @numbering_is_structural(graph, values, ids)
      prove satisfies(ids, solution.bindings) == is_unifier(ids, graph.bindings)
    }

    return (bindings, none)
  }

  spec (left, right) = (graph.terms[conflict.left], graph.terms[conflict.right])
  prove every values: Map<Variable, Term> {
    if is_valid and @solves(values, bindings) { @shows_conflict(values, graph, conflict) }
  } by {
    ids = @numbering(graph, values)
    @numbering_is_structural(graph, values, ids)
    prove equal_by_parts(ids, graph.nodes, (a, b) => graph.same_root(self, a, b))
    @route_is_a_path(
      graph, values, ids, conflict.route, conflict.path, conflict.left, conflict.right,
    )
    @occurrence_is_unequal(graph, values, solution.bindings, conflict.left, conflict.right)
    @occurrence_is_unequal(graph, values, solution.bindings, conflict.right, conflict.left)
    @equality_is_mutual(under(values, left), under(values, right))
    @equality_by_parts(under(values, left), under(values, right))
  }

  prove every values: Map<Variable, Term> {
    if is_valid and @solves_graph(values, graph) {
      @solves(values, bindings) and @unifies(values, left, right)
    }
  } by {
    ids = @numbering(graph, values)
    @numbering_is_structural(graph, values, ids)
    prove is_unifier(ids, graph.bindings)
    prove @solves_nodes(values, graph, solution.bindings)
  }

  (bindings, solution.conflict)
}

// Turns bindings of nodes into bindings of terms, without copying any node twice. The first
// variable that's bound straight to a constructor owns it, and everything else names that variable.
// So it's the owner in later calls too, and the variables that name it never form a chain.
fn Syntax.compact_bindings(
  self,
  graph: TermGraph<Term, Variable>,
  bindings: [Binding],
) -> Map<Variable, Term> {
  spec is_valid = @is_lawful() and graph.is_read_by(self) and binds_variables(graph.nodes, bindings)

  require are_within(bindings, graph.nodes.size)
  claim terminates
  claim if is_valid {
    every variable, _ in result { graph.first_uses.has(variable) }
  }

  claim every values: Map<Variable, Term> {
    if is_valid {
      @solves(values, result) == @solves_nodes(values, graph, bindings)
    }
  }

  claim if is_valid {
    every binding in bindings { @value_in(result, graph.terms[binding.variable]) is not none }
  }

  claim if is_valid and has_no_cycle(graph.nodes, bindings) { @is_safe_to_save(graph, result) }

  ends = ends_of(graph.nodes, bindings)
  var owners = List<Size?>.filled(graph.nodes.size, none)
  var names = List<read Term?>.filled(graph.nodes.size, none)
  for binding in bindings {
    end = ends[binding.variable]
    if binding.value == end and owners[end] is none and not graph.nodes[end].is_variable() {
      owners[end] = binding.variable
      names[end] = graph.terms[binding.variable]
    }
  }

  var compact = Map<Variable, Term>()
  for done, binding in bindings {
    invariant every earlier in bindings[..done] {
      @value_in(compact, graph.terms[earlier.variable]) is not none
    }

    // Each value is its variable's end, apart from the nodes that are named.
    invariant if is_valid {
      every variable, value in compact {
        @is_compact_value(graph, bindings, ends, owners, names, variable, value)
      }
    }

    variable = @variable_of(graph.terms[binding.variable]) else panic("only variables are bound")
    end = ends[binding.variable]
    value = if owners[end] == binding.variable {
      graph.build_below(self, end, names)
    } else {
      graph.build(self, end, names)
    }

    compact[variable] = value
  }

  prove every values: Map<Variable, Term> {
    if is_valid {
      @solves(values, compact) == @solves_nodes(values, graph, bindings)
    }
  } by {
    @compacting_keeps_solutions(graph, bindings, ends, owners, names, compact, values)
  }

  proof if is_valid and has_no_cycle(graph.nodes, bindings) {
    @compacting_adds_no_cycle(Compaction { graph, bindings, ends, owners, names, compact })
  }

  compact
}

// Replaces bound variables until none is left. The result can be exponentially larger than the
// terms that were unified. But each variable's value is built once and then copied, so a type that
// keeps its children in a Frozen stays small.
pub fn Unifier.apply(self, term: Term) -> Term {
  claim if @syntax().is_lawful() { @syntax().expands(@bindings, term, result) }

  graph = TermGraph.of(@syntax(), [term], @bindings)
  links = links_of(graph.nodes, graph.bindings)
  order = parents_first(graph.nodes, links) else panic("a unifier has no cycle")
  var uses_left = count_parents(graph.nodes, links)
  var values = List<Term?>.filled(graph.nodes.size, none)
  for position, at in reverse order {
    invariant values.size == graph.nodes.size and uses_left.size == graph.nodes.size
    invariant if @syntax().is_lawful() { @are_expansions(graph, values, order.size - position) }

    spec (before, levels) = (values, order.size - position)
    node = graph.nodes[at]

    // A free variable is linked to its first use too, but that may have another source position.
    value = if node.first_use is some(first) and links[first] != first {
      use_value(edit values, edit uses_left, links[at])
    } else if node.child_count == 0 {
      copy graph.terms[at]
    } else {
      children = use_values(edit values, edit uses_left, node.first_child, node.child_count)
      proof @syntax().rebuild_keeps_parts(graph.terms[at], children)
      @syntax().rebuild(graph.terms[at], children)
    }

    proof if @syntax().is_lawful() { @node_expands(graph, links, before, at, value, levels) }
    values[at] = value
  }

  spec depth = Depth { levels: order.size }
  prove if @syntax().is_lawful() and values[0] is some(expanded) {
    @syntax().expands_within(@bindings, term, expanded, depth.levels)
  }

  values[0].take() else panic("nothing is above the root")
}

fn use_values<Term: Owned + Copy>(
  edit values: List<Term?>,
  edit uses_left: List<Int>,
  first: Size,
  count: Size,
) -> List<Term> {
  require first + count <= values.size, uses_left.size == values.size
  claim values.size == old values.size and uses_left.size == values.size
  claim are_left_of(values, old values) and result.size == count
  claim every index, term in result {
    (old values)[first + index] is some(value) and identical(term, value)
  }

  var used = List<Term>()
  used.reserve(count)
  for done in 0..count {
    used.push(use_value(edit values, edit uses_left, first + done))
  }

  used
}

// The last use takes the value, since copying it every time would make a deep term quadratic.
fn use_value<Term: Owned + Copy>(
  edit values: List<Term?>,
  edit uses_left: List<Int>,
  at: Size,
) -> Term {
  require at < values.size, at < uses_left.size
  claim values.size == old values.size and uses_left.size == old uses_left.size
  claim are_left_of(values, old values)
    and (old values)[at] is some(value)
    and identical(result, value)

  uses_left[at] -= 1
  value = if uses_left[at] == 0 { values[at].take() } else { copy values[at] }
  value else panic("a value is built before it's used")
}

// Returns the variable's fully substituted value, or none if it's free.
pub fn Unifier.get(self, variable: Variable) -> Term? {
  claim (result is not none) == @bindings.has(variable)
  claim if @syntax().is_lawful() and result is some(expanded) {
    @syntax().expands(@bindings, @bindings[variable], expanded)
  }

  @apply(try @bindings.get(variable))
}

// Follows a bound variable to a constructor or a free variable, and substitutes nothing below that.
// It lets you look into a term that would be too large to `apply`.
pub fn Unifier.resolve(self, term: Term) -> read Term {
  claim terminates
  claim @syntax().value_in(@bindings, result) is none
  claim if @syntax().value_in(@bindings, term) is none { identical(result, term) }
  claim every values: Map<Variable, Term> {
    if @syntax().is_lawful() and @is_solved_by(values) { @syntax().unifies(values, term, result) }
  }

  prove every values: Map<Variable, Term> {
    if @syntax().is_lawful() { @syntax().unifies(values, term, term) }
  } by {
    @syntax().equals_itself(under(values, term))
  }

  var current: read Term = term

  // A chain has no variable twice, so it's no longer than the bindings.
  for _ in 0..=@bindings.size {
    variable = @syntax().variable_of(current) else return current
    value = @bindings.get(variable) else return current
    proof @value_stands_in(term, current, value)
    current = value
  }

  panic("a unifier has no cycle")
}

pub fn Unifier.bound_variables(self) -> List<Variable> { @bindings.keys() }

// The claims above use these definitions, and those in meaning.stet.

// The substitution is a special case of this unifier.
pub spec fn Unifier.is_solved_by(self, values: Map<Variable, Term>) -> Bool {
  @syntax().solves(values, @bindings)
}

// Under any special case of `so_far`, the path leads to the failure's two terms, and they're
// unequal. The reason fits them too.
pub spec fn NoUnifier.is_true_of(
  self,
  syntax: Syntax<Term, Variable>,
  left: Term,
  right: Term,
) -> Bool {
  variable = syntax.variable_of(@left) else syntax.variable_of(@right)
  has_right_reason = if @reason is :occurs(name) {
    variable == name
  } else {
    variable is none and not syntax.same_root(@left, @right)
  }

  has_right_reason and identical(@so_far.syntax(), syntax) and every values: Map<Variable, Term> {
    if @so_far.is_solved_by(values) {
      syntax.has_at(values, left, @path, @left)
        and syntax.has_at(values, right, @path, @right)
        and not syntax.unifies(values, @left, @right)
    }
  }
}
