// What a ScopedGraph's nodes say of its parts.

part of unify

spec fn Scopes.has_graph(self, graph: ScopedGraph<Term>) -> Bool {
  has_first_uses(graph.nodes)
    and binds_variables(graph.nodes, graph.bindings)
    and @has_roots(graph.parts)
    and (every at in 2..graph.parts.size { has_parent(graph.nodes, graph.bindings, at) })
    and @has_shapes(graph.parts, graph.nodes)
    and @has_bindings(graph.parts, graph.nodes, graph.bindings)
    and @has_names(graph.parts, graph.nodes)
    and if @has_read_schemes() {
      every part in graph.parts { @accounts_for(part) }
    }
}

spec fn Scopes.has_roots(self, parts: [ScopedTerm<Term>]) -> Bool {
  parts.size >= 2
    and parts[0].scope == :scheme
    and identical(parts[0].term, @scheme.term)
    and parts[1].scope == :signature
    and identical(parts[1].term, @signature.term)
}

spec fn has_parent(nodes: [Node], bindings: [Binding], at: Int) -> Bool {
  any above in 0..at { leads_down(nodes, bindings, above, at) }
}

spec fn Scopes.has_shapes(self, parts: [ScopedTerm<Term>], nodes: [Node]) -> Bool {
  nodes.size <= parts.size and every at, node in nodes {
    (node.first_use is not none) == (@name_of(parts[at]) is some(name) and not @is_constant(name))
      and node.child_count == @unifier.syntax().arity(parts[at].term)
      and node.first_child + node.child_count <= parts.size
      and every index in 0..node.child_count {
        parts[node.first_child + index].scope == parts[at].scope
          and identical(
            parts[node.first_child + index].term,
            @unifier.syntax().child(parts[at].term, index),
          )
      }
  }
}

// A variable has the same first use as the others of its name, which has that name too.
spec fn Scopes.has_names(self, parts: [ScopedTerm<Term>], nodes: [Node]) -> Bool {
  nodes.size <= parts.size and every at, node in nodes {
    if node.first_use is some(first) {
      first < nodes.size
        and @name_of(parts[first]) == @name_of(parts[at])
        and every other in 0..nodes.size {
          if @name_of(parts[other]) == @name_of(parts[at]) { nodes[other].first_use == first }
        }
    }
  }
}

spec fn Scopes.lists_first_uses(
  self,
  parts: [ScopedTerm<Term>],
  nodes: [Node],
  first_uses: Map<ScopedName<Variable>, Size>,
) -> Bool {
  nodes.size <= parts.size
    and (every name, first in first_uses {
      first < nodes.size and nodes[first].first_use == first and @name_of(parts[first]) == name
    })
    and every at, node in nodes {
      if node.first_use is some(first) {
        @name_of(parts[at]) is some(name) and first_uses.get(name) == first
      }
    }
}

// There's a binding for each variable that has a value, and for no others.
spec fn Scopes.has_bindings(
  self,
  parts: [ScopedTerm<Term>],
  nodes: [Node],
  bindings: [Binding],
) -> Bool {
  nodes.size <= parts.size
    and (every binding in bindings {
      binding.variable < parts.size
        and binding.value < parts.size
        and @name_of(parts[binding.variable]) is some(name)
        and @value_of(name) is some(value)
        and identical(value, parts[binding.value])
    })
    and every at, node in nodes {
      if node.first_use == at
          and @name_of(parts[at]) is some(name)
          and @value_of(name) is not none {
        any binding in bindings { binding.variable == at }
      }
    }
}

spec fn Scopes.has_read_schemes(self) -> Bool {
  @scheme.is_read_by(@unifier.syntax()) and @signature.is_read_by(@unifier.syntax())
}

// The part's scope knows each of its variables.
spec fn Scopes.accounts_for(self, part: ScopedTerm<Term>) -> Bool {
  opaque

  every variable: Variable {
    if @unifier.syntax().mentions(part.term, variable) { @knows(part.scope, variable) }
  }
}

spec fn Scopes.knows(self, scope: Scope, variable: Variable) -> Bool {
  match scope {
    :scheme => @scheme.has_in_body(variable) or @scheme.bindings.has(variable)
    :signature => @signature.has_in_body(variable) or @signature.bindings.has(variable)
    :unifier => not @unifier.is_new(@scheme, variable)
  }
}

proof fn Scopes.accounts_for_all_below(self, part: ScopedTerm<Term>) {
  require @has_read_schemes(), @accounts_for(part)
  claim every index in 0..@unifier.syntax().arity(part.term) {
    @accounts_for(ScopedTerm { scope: part.scope, term: @unifier.syntax().child(part.term, index) })
  }

  claim if @name_of(part) is some(name) and @value_of(name) is some(value) { @accounts_for(value) }

  @unifier.syntax().variables_by_parts(part.term)
}
