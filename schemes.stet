// Schemes, which let one term be used at many types.

part of unify

// A term in which some variables are quantified, and the rest are shared with the caller. It works
// with any Unifier for the same kind of term.
pub type Scheme<Term: Owned + Copy, Variable: Key + Owned + Copy> {
  // The body is this term with these bindings applied, which could be exponentially large. Each
  // binding comes after those that its value leads to.
  term: Term,
  bindings: Map<Variable, Term>,
  quantified: Set<Variable>,
  shared: Set<Variable>,
}

// Returns a scheme whose body is the term with this Unifier applied. It quantifies the free
// variables, except those that are free in the environment, which is `terms` and `schemes`.
pub fn Unifier.scheme_of(
  self,
  term: Term,
  terms: [Term] = [],
  schemes: [Scheme<Term, Variable>] = [],
) -> Scheme<Term, Variable> {
  in_environment = @free_in_environment(terms, schemes)
  reached = @syntax.reach(@bindings, @syntax.variables_in(term))
  var bindings = Map<Variable, Term>()
  for variable in reached.bound {
    bindings[variable] = @bindings.get(variable) else panic("it was found to be bound")
  }

  Scheme {
    term,
    bindings,
    quantified: reached.free.filter(variable => not in_environment.has(variable)),
    shared: reached.free.filter(variable => in_environment.has(variable)),
  }
}

// This is one search, so that a binding is read once however many terms and schemes lead to it.
fn Unifier.free_in_environment(
  self,
  terms: [Term],
  schemes: [Scheme<Term, Variable>],
) -> Set<Variable> {
  var roots = List<Variable>()
  for term in terms { roots.append(@syntax.variables_in(term)) }
  for scheme in schemes { roots.append(scheme.shared.keys()) }
  @syntax.reach(@bindings, roots).free
}

// Lists the quantified variables, in the order that they first appear in the body.
pub fn Scheme.quantified_variables(self) -> List<Variable> { @quantified.keys() }

// Lists the free variables of those that the scheme shares, each once, in the order that they first
// appear. One may have the name of a quantified variable, and is still another variable.
pub fn Scheme.free_variables(self, unifier: Unifier<Term, Variable>) -> List<Variable> {
  unifier.syntax.reach(unifier.bindings, @shared.keys()).free.into_list()
}
