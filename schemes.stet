// Schemes, which let one term be used at many types.

part of unify

// A term in which some variables are quantified, and the rest are shared with the caller. It works
// with any Unifier for the same kind of term.
pub type Scheme<Term: Owned + Copy, Variable: Key + Owned + Copy> {
  // The body is this term with these bindings applied, which could be exponentially large. Each
  // binding comes after those that its value leads to.
  term: Term,
  bindings: Map<Variable, Term>,
  quantified: Set<Variable>,
  shared: Set<Variable>,
  // Those of the bindings that an instance had made keep their marks.
  marks: Map<Variable, Mark<Variable>>,
}

// Returns a scheme whose body is the term with this Unifier applied. It quantifies the free
// variables, except those that are free in the environment, which is `terms` and `schemes`.
pub fn Unifier.scheme_of(
  self,
  term: Term,
  terms: [Term] = [],
  schemes: [Scheme<Term, Variable>] = [],
) -> Scheme<Term, Variable> {
  claim every variable: Variable {
    is_free = @syntax().is_free_in(@bindings, term, variable)
    is_held = @is_free_in_environment(terms, schemes, variable)
    result.quantified.has(variable) == (is_free and not is_held)
      and result.shared.has(variable) == (is_free and is_held)
  }

  claim every body: Term {
    result.has_body(@syntax(), body) == @syntax().expands(@bindings, term, body)
  }

  claim result.is_read_by(@syntax())

  in_environment = @free_in_environment(terms, schemes)
  reached = @syntax().reach(@bindings, @syntax().variables_in(term))
  bindings = @bindings_of(reached.bound)
  proof reached.bindings_suffice(@syntax(), @bindings, bindings, term)
  Scheme {
    term,
    bindings,
    quantified: reached.free.filter(variable => not in_environment.has(variable)),
    shared: reached.free.filter(variable => in_environment.has(variable)),
    marks: @copies.marks_of(reached.bound),
  }
}

// Copies the bindings of some bound variables, in their order.
fn Unifier.bindings_of(self, variables: Set<Variable>) -> Map<Variable, Term> {
  claim every variable: Variable { result.position(variable) == variables.position(variable) }
  claim every variable in variables { identical(result.get(variable), @bindings.get(variable)) }

  var bindings = Map<Variable, Term>()
  for at in 0..variables.size {
    invariant bindings.size == at
      and every done in 0..at { bindings.key_at(done) == variables.key_at(done) }
    invariant every name: Variable {
      if bindings.has(name) { identical(bindings.get(name), @bindings.get(name)) }
    }

    variable = variables.key_at(at)
    bindings[variable] = @bindings.get(variable) else panic("it was found to be bound")
  }

  bindings
}

// This is one search, so that a binding is read once however many terms and schemes lead to it.
fn Unifier.free_in_environment(
  self,
  terms: [Term],
  schemes: [Scheme<Term, Variable>],
) -> Set<Variable> {
  claim every variable: Variable {
    result.has(variable) == @is_free_in_environment(terms, schemes, variable)
  }

  var roots = List<Variable>()
  for done, term in terms {
    invariant every root: Variable {
      roots.has(root) == any earlier in terms[..done] { @syntax().mentions(earlier, root) }
    }

    roots.append(@syntax().variables_in(term))
  }

  spec in_terms = roots
  for done, scheme in schemes {
    invariant every root: Variable {
      roots.has(root)
        == (in_terms.has(root) or any earlier in schemes[..done] { earlier.shared.has(root) })
    }

    roots.append(scheme.shared.keys())
  }

  @syntax().reach(@bindings, roots).free
}

// Lists the quantified variables, in the order that they first appear in the body.
pub fn Scheme.quantified_variables(self) -> List<Variable> {
  claim every variable: Variable { result.has(variable) == @quantified.has(variable) }

  @quantified.keys()
}

// Lists the free variables of those that the scheme shares, each once, in the order that they first
// appear. One may have the name of a quantified variable, and is still another variable.
pub fn Scheme.free_variables(self, unifier: Unifier<Term, Variable>) -> List<Variable> {
  claim every variable: Variable { result.has(variable) == @has_free(unifier, variable) }
  claim result.all_distinct(variable => variable)

  unifier.syntax().reach(unifier.bindings, @shared.keys()).free.into_list()
}

// The claims above use these definitions, and those in meaning.stet.

pub spec fn Scheme.has_body(self, syntax: Syntax<Term, Variable>, body: Term) -> Bool {
  syntax.expands(@bindings, @term, body)
}

pub spec fn Scheme.has_free(self, unifier: Unifier<Term, Variable>, variable: Variable) -> Bool {
  any root in @shared {
    unifier.syntax().is_free_under(unifier.bindings, root, variable)
  }
}

pub spec fn Unifier.is_free_in_environment(
  self,
  terms: [Term],
  schemes: [Scheme<Term, Variable>],
  variable: Variable,
) -> Bool {
  (any term in terms { @syntax().is_free_in(@bindings, term, variable) })
    or any scheme in schemes { scheme.has_free(self, variable) }
}

// Each variable that this Syntax finds in the scheme is quantified, shared or bound earlier.
pub spec fn Scheme.is_read_by(self, syntax: Syntax<Term, Variable>) -> Bool {
  opaque

  @accounts_for(syntax, @term, @bindings.size) and every variable: Variable {
    if @bindings.position(variable) is some(at) {
      not @has_in_body(variable) and @accounts_for(syntax, @bindings[variable], at)
    }
  }
}

pub spec fn Scheme.has_in_body(self, variable: Variable) -> Bool {
  @quantified.has(variable) or @shared.has(variable)
}

spec fn Scheme.accounts_for(
  self,
  syntax: Syntax<Term, Variable>,
  term: Term,
  binding_count: Int,
) -> Bool {
  every variable: Variable {
    if syntax.mentions(term, variable) {
      @has_in_body(variable) or (@bindings.position(variable) is some(at) and at < binding_count)
    }
  }
}
