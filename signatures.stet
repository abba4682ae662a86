// Checks a scheme against a signature, without building either body or renaming any variable.

part of unify

// `path` leads to the first place in the signature's body, from left to right, that doesn't fit.
pub data NotCovered { path: TermPath }

NotCovered is Shown {
  fn text(self) -> Text { "the scheme doesn't cover the signature at path {@path}" }
}

// Fails unless some terms, in place of the scheme's quantified variables, turn its body into the
// signature's. Every other variable counts as a constant. Each body is read with this Unifier
// applied to the variables that it shares.
pub fn Unifier.check_signature(
  self,
  scheme: Scheme<Term, Variable>,
  signature: Scheme<Term, Variable>,
) fails NotCovered {
  // If it succeeds, the scheme can become whatever the signature can.
  claim if succeeds and @syntax().is_lawful() {
    every target: Term {
      if @can_become(signature, target) { @can_become(scheme, target) }
    }
  }

  // It only fails if nothing would turn the scheme into the signature, whose quantified variables
  // are given new names so that each equals only itself.
  claim if fails
      and @syntax().is_lawful()
      and scheme.is_read_by(@syntax())
      and signature.is_read_by(@syntax()) {
    every given: Map<Variable, Term>, chosen: Map<Variable, Term>, target: Term {
      if @names_constants(scheme, signature, given) and @becomes(signature, given, target) {
        not @becomes(scheme, chosen, target)
      }
    }
  }

  claim if fails failure and @syntax().is_lawful() {
    every target: Term {
      if @can_become(signature, target) { @syntax().subterm(target, failure.path) is not none }
    }
  }

  scopes = Scopes { unifier: self, scheme, signature }
  graph = scopes.graph()

  // Nothing in the signature can be bound, so unifying is matching. Unlike `match_pattern`, the
  // solver doesn't compare a part again each time that a body uses it.
  solution =
    solver.solve(graph.nodes, graph.bindings, (a, b) => scopes.same_root(graph.parts, a, b))
  prove every given: Map<Variable, Term>, target: Term {
    if @syntax().is_lawful() and @becomes(signature, given, target) {
      if solution.conflict is some(stop) {
        @syntax().subterm(target, stop.path) is not none
      } else {
        @can_become(scheme, target)
      }
    }
  } by {
    scopes.solution_is_real(graph, solution, given, target)
  }

  conflict = solution.conflict else return
  prove every given: Map<Variable, Term>, chosen: Map<Variable, Term>, target: Term {
    if @syntax().is_lawful()
        and scopes.has_read_schemes()
        and @names_constants(scheme, signature, given)
        and @becomes(signature, given, target) {
      not @becomes(scheme, chosen, target)
    }
  } by {
    trial = Trial { scopes, graph, chosen, given }
    if @becomes(scheme, chosen, target) {
      trial.signature_is_ground(target)
      trial.numbering_unifies(trial.numbering(), target)
      trial.joined_roots_are_same(conflict.left, conflict.right)
    }
  }

  fail NotCovered { path: conflict.path }
}

// One name can be three variables: one that's private to each scheme, and the Unifier's.
type Scope = scheme | signature | unifier

type Scopes<Term: Owned + Copy, Variable: Key + Owned + Copy> {
  scheme: read Scheme<Term, Variable>,
  signature: read Scheme<Term, Variable>,
  unifier: read Unifier<Term, Variable>,
}

type ScopedName<Variable: Key + Owned + Copy> { scope: Scope, variable: Variable }

// A subterm, and where it's written.
type ScopedTerm<Term> { scope: Scope, term: read Term }

// Like a TermGraph of the two bodies, but a variable that counts as a constant is a node with no
// children, and not a variable.
type ScopedGraph<Term> { parts: List<ScopedTerm<Term>>, nodes: Nodes, bindings: List<Binding> }
  where parts.size == nodes.size and nodes.size >= 2 and are_within(bindings, nodes.size)

fn Scheme.is_private(self, variable: Variable) -> Bool {
  @bindings.has(variable) or @quantified.has(variable)
}

fn Scopes.name_of(self, part: ScopedTerm<Term>) -> ScopedName<Variable>? {
  variable = try @unifier.syntax().variable_of(part.term)
  is_private = match part.scope {
    :scheme => @scheme.is_private(variable)
    :signature => @signature.is_private(variable)
    :unifier => false
  }

  ScopedName { scope: if is_private { part.scope } else { :unifier }, variable }
}

fn Scopes.value_of(self, name: ScopedName<Variable>) -> ScopedTerm<Term>? {
  from self

  bindings = match name.scope {
    :scheme => @scheme.bindings
    :signature => @signature.bindings
    :unifier => @unifier.bindings
  }

  ScopedTerm { scope: name.scope, term: try bindings.get(name.variable) }
}

fn Scopes.is_constant(self, name: ScopedName<Variable>) -> Bool {
  name.scope != :scheme and @value_of(name) is none
}

// Whether both are parts, with the same variable or the same constructor.
fn Scopes.same_root(self, parts: [ScopedTerm<Term>], a: Size, b: Size) -> Bool {
  a < parts.size
    and b < parts.size
    and @name_of(parts[a]) == @name_of(parts[b])
    and (@name_of(parts[a]) is not none
      or @unifier.syntax().same_constructor(parts[a].term, parts[b].term))
}

// The bodies become nodes 0 and 1. The graph takes in just the bindings that they lead to.
fn Scopes.graph(self) -> ScopedGraph<Term> {
  claim @has_graph(result)

  var parts: List<ScopedTerm<Term>> = [
    ScopedTerm { scope: :scheme, term: @scheme.term },
    ScopedTerm { scope: :signature, term: @signature.term },
  ]

  var nodes = List<Node>(), bindings = List<Binding>()
  var first_uses = Map<ScopedName<Variable>, Size>()
  while nodes.size < parts.size {
    invariant 2 <= parts.size and nodes.size <= parts.size and are_within(bindings, parts.size)
    invariant every at in 0..nodes.size { nodes[at].fits(at, parts.size) }
    invariant has_first_uses(nodes) and binds_variables(nodes, bindings)
    invariant @has_roots(parts)
    invariant every at in 2..parts.size { has_parent(nodes, bindings, at) }
    invariant @has_shapes(parts, nodes)
    invariant @lists_first_uses(parts, nodes, first_uses)
    invariant @has_bindings(parts, nodes, bindings)
    invariant if @has_read_schemes() {
      every met in parts { @accounts_for(met) }
    }

    at = nodes.size
    part = parts[at]
    proof if @has_read_schemes() { @accounts_for_all_below(part) }
    name = @name_of(part) else {
      children = @unifier.syntax().children_of(part.term)
      nodes.push(Node { first_child: parts.size, child_count: children.size })
      spec before = parts
      for done, term in children {
        invariant parts.size == before.size + done
          and every kept in 0..before.size { identical(parts[kept], before[kept]) }
        invariant every added in before.size..parts.size {
          parts[added].scope == part.scope
            and identical(
              parts[added].term,
              @unifier.syntax().child(part.term, added - before.size),
            )
        }

        parts.push(ScopedTerm { scope: part.scope, term })
      }

      continue
    }

    if @is_constant(name) {
      nodes.push(Node {})
      continue
    }

    first_use: Size = first_uses.get_or_insert(name, at)
    if first_use < at {
      nodes.push(Node { first_use })
      continue
    }

    nodes.push(Node { first_use: at })
    if @value_of(name) is some(value) {
      bindings.push(Binding { variable: at, value: parts.size })
      parts.push(value)
    }
  }

  ScopedGraph { parts, nodes, bindings }
}

// The claims above use these definitions, and those in meaning.stet, schemes.stet and
// instances.stet.

// Put `chosen` in place of the scheme's quantified variables, and apply this Unifier to those that
// it shares. Its body is then equal to `target`.
pub spec fn Unifier.becomes(
  self,
  scheme: Scheme<Term, Variable>,
  chosen: Map<Variable, Term>,
  target: Term,
) -> Bool {
  @reads_as(Reading { term: scheme.term, inside: Filling { scheme, chosen } }, target)
}

pub spec fn Unifier.can_become(self, scheme: Scheme<Term, Variable>, target: Term) -> Bool {
  any chosen: Map<Variable, Term> { @becomes(scheme, chosen, target) }
}

// Each of the signature's quantified variables is given a different one that's new to both schemes.
pub spec fn Unifier.names_constants(
  self,
  scheme: Scheme<Term, Variable>,
  signature: Scheme<Term, Variable>,
  given: Map<Variable, Term>,
) -> Bool {
  @renames_apart(scheme, given)
    and @renames_apart(signature, given)
    and every variable in signature.quantified { given.has(variable) }
}

pub spec data Filling<Term: Owned + Copy, Variable: Key + Owned + Copy> {
  scheme: Scheme<Term, Variable>,
  chosen: Map<Variable, Term>,
}

// A term that's inside a scheme, or else in one of the Unifier's values.
pub spec data Reading<Term: Owned + Copy, Variable: Key + Owned + Copy> {
  term: Term,
  inside: Filling<Term, Variable>?,
}

pub spec fn Unifier.reads_as(self, x: Reading<Term, Variable>, target: Term) -> Bool {
  opaque

  any depth: Depth { @reads_within(x, target, depth.levels) }
}

pub spec fn Unifier.reads_within(
  self,
  x: Reading<Term, Variable>,
  target: Term,
  levels: Int,
) -> Bool {
  decreases levels

  if levels <= 0 { return false }
  if @value_behind(x) is some(value) { return @reads_within(value, target, levels - 1) }
  if @choice_for(x) is some(choice) { return @syntax().are_equal(as_is(choice), as_is(target)) }
  @syntax().same_root(x.term, target) and every index in 0..@syntax().arity(x.term) {
    @reads_within(@below(x, index), @syntax().child(target, index), levels - 1)
  }
}

spec fn Unifier.value_behind(self, x: Reading<Term, Variable>) -> Reading<Term, Variable>? {
  variable = try @syntax().variable_of(x.term)
  if x.inside is some(filling) {
    if filling.scheme.bindings.get(variable) is some(term) {
      return Reading { term, inside: x.inside }
    }

    if filling.scheme.quantified.has(variable) { return none }
  }

  Reading { term: try @bindings.get(variable), inside: none }
}

spec fn Unifier.choice_for(self, x: Reading<Term, Variable>) -> Term? {
  variable = try @syntax().variable_of(x.term)
  filling = try x.inside
  if filling.scheme.quantified.has(variable) { filling.chosen.get(variable) } else { none }
}

spec fn Unifier.below(self, x: Reading<Term, Variable>, index: Int) -> Reading<Term, Variable> {
  Reading { term: @syntax().child(x.term, index), inside: x.inside }
}
