// What the claims mean by a subterm, a substitution and equal terms. None of this runs.
//
// A helper states what it needs as a condition of its claims, and never as a `proved require`.
// Importers would have to prove one of those for their own Syntax, which they couldn't if its
// functions may panic. test/importing.sh checks that they're left nothing to prove.

part of unify

// What the claims ask of a Syntax: `same_constructor` is an equivalence, `rebuild` changes just the
// children, and no term goes on forever.
pub spec fn Syntax.is_lawful(self) -> Bool {
  @compares_lawfully() and @rebuilds_lawfully() and @has_finite_terms()
}

pub spec fn Syntax.compares_lawfully(self) -> Bool {
  opaque

  (every a: Term { @same_root(a, a) }) and every a: Term, b: Term, c: Term {
    if @same_root(a, b) and @same_root(a, c) { @same_root(b, c) }
  }
}

pub spec fn Syntax.rebuilds_lawfully(self) -> Bool {
  opaque

  every term: Term, children: List<Term> {
    if children.size == @arity(term) > 0 { @has_parts(@rebuild(term, children), term, children) }
  }
}

pub spec fn Syntax.has_finite_terms(self) -> Bool {
  opaque

  every term: Term {
    any depth: Depth { @is_within(as_is(term), depth.levels) }
  }
}

// Terms with the same constructor have the same label. That's so of any Syntax with no `label_of`.
pub spec fn Syntax.labels_lawfully(self) -> Bool {
  opaque

  every a: Term, b: Term {
    if @variable_of(a) is none and @same_root(a, b) { @label(a) == @label(b) }
  }
}

// There's a `label_of`, and different constructors have different labels.
pub spec fn Syntax.has_own_labels(self) -> Bool {
  opaque

  @label_of is not none and every a: Term, b: Term {
    if @variable_of(a) is none and @variable_of(b) is none and @label(a) == @label(b) {
      @arity(a) != @arity(b) or @same_root(a, b)
    }
  }
}

pub spec fn Syntax.label(self, term: Term) -> [u8] {
  opaque

  if @label_of is some(label_of) { label_of(term).bytes } else { [] }
}

// A number of levels, with no limit.
pub spec data Depth { levels: Int }

pub spec fn Syntax.arity(self, term: Term) -> Int {
  if @variable_of(term) is none { @children_of(term).size } else { 0 }
}

pub spec fn Syntax.child(self, term: Term, index: Int) -> Term {
  opaque

  if 0 <= index < @arity(term) { @children_of(term)[index] } else { term }
}

// Both are the same variable, or the same constructor with as many children.
pub spec fn Syntax.same_root(self, a: Term, b: Term) -> Bool {
  @variable_of(a) == @variable_of(b)
    and @arity(a) == @arity(b)
    and (@variable_of(a) is not none or @same_constructor(a, b))
}

pub spec fn Syntax.has_parts(self, term: Term, root: Term, children: [Term]) -> Bool {
  @same_root(root, term)
    and every index, child in children { identical(@child(term, index), child) }
}

// A term as it would read if its variables were replaced by `values`, all at once.
pub spec data Substituted<Term: Owned + Copy, Variable: Key + Owned + Copy> {
  term: Term,
  values: Map<Variable, Term>?,
}

// Its earlier name, which is only here so that users' claims still compile. An instance now always
// means what `instantiate` makes of a scheme.
pub type Instance<Term: Owned + Copy, Variable: Key + Owned + Copy> = Substituted<Term, Variable>

pub spec fn as_is<Term: Owned + Copy, Variable: Key + Owned + Copy>(
  term: Term,
) -> Substituted<Term, Variable> {
  Substituted { term, values: none }
}

pub spec fn under<Term: Owned + Copy, Variable: Key + Owned + Copy>(
  values: Map<Variable, Term>,
  term: Term,
) -> Substituted<Term, Variable> {
  Substituted { term, values }
}

// Returns none unless the term is a variable that has a value.
pub spec fn Syntax.value_in(self, values: Map<Variable, Term>, term: Term) -> Term? {
  values.get(try @variable_of(term))
}

// Replaces a variable at the root. Nothing inside its value is replaced.
pub spec fn Syntax.head(self, x: Substituted<Term, Variable>) -> Substituted<Term, Variable> {
  if x.values is some(values) and @value_in(values, x.term) is some(value) {
    as_is(value)
  } else {
    x
  }
}

pub spec fn Syntax.width(self, x: Substituted<Term, Variable>) -> Int { @arity(@head(x).term) }

pub spec fn Syntax.branch(
  self,
  x: Substituted<Term, Variable>,
  index: Int,
) -> Substituted<Term, Variable> {
  Substituted { term: @child(@head(x).term, index), values: @head(x).values }
}

// Structural equality. It's defined a depth at a time, since nothing is known of the user's type.
pub spec fn Syntax.are_equal(
  self,
  x: Substituted<Term, Variable>,
  y: Substituted<Term, Variable>,
) -> Bool {
  opaque

  every depth: Depth { @agree(x, y, depth.levels) }
}

pub spec fn Syntax.agree(
  self,
  x: Substituted<Term, Variable>,
  y: Substituted<Term, Variable>,
  levels: Int,
) -> Bool {
  decreases levels

  levels <= 0
    or (@same_root(@head(x).term, @head(y).term)
      and every index in 0..@width(x) { @agree(@branch(x, index), @branch(y, index), levels - 1) })
}

pub spec fn Syntax.is_within(self, x: Substituted<Term, Variable>, levels: Int) -> Bool {
  decreases levels

  levels > 0 and every index in 0..@width(x) { @is_within(@branch(x, index), levels - 1) }
}

// Substituting `values` into the pattern gives the subject.
pub spec fn Syntax.turns_into(
  self,
  values: Map<Variable, Term>,
  pattern: Term,
  subject: Term,
) -> Bool {
  @are_equal(under(values, pattern), as_is(subject))
}

// Substituting `values` makes the two terms equal.
pub spec fn Syntax.unifies(self, values: Map<Variable, Term>, a: Term, b: Term) -> Bool {
  @are_equal(under(values, a), under(values, b))
}

// Substituting `values` makes each bound variable equal to what it's bound to.
pub spec fn Syntax.solves(
  self,
  values: Map<Variable, Term>,
  bindings: Map<Variable, Term>,
) -> Bool {
  opaque

  every variable: Term {
    if @value_in(bindings, variable) is some(value) { @unifies(values, variable, value) }
  }
}

// Replacing the term's bound variables, until none is left, gives `expanded`. A constant or a free
// variable stays just as it is, with whatever the Syntax ignores.
pub spec fn Syntax.expands(
  self,
  bindings: Map<Variable, Term>,
  term: Term,
  expanded: Term,
) -> Bool {
  any depth: Depth { @expands_within(bindings, term, expanded, depth.levels) }
}

pub spec fn Syntax.expands_within(
  self,
  bindings: Map<Variable, Term>,
  term: Term,
  expanded: Term,
  levels: Int,
) -> Bool {
  decreases levels

  if levels <= 0 { return false }
  if @value_in(bindings, term) is some(value) {
    return @expands_within(bindings, value, expanded, levels - 1)
  }

  if @arity(term) == 0 { return identical(term, expanded) }
  @same_root(term, expanded) and every index in 0..@arity(term) {
    @expands_within(bindings, @child(term, index), @child(expanded, index), levels - 1)
  }
}

// No variable contains itself, so replacing bound variables always comes to an end.
pub spec fn Syntax.is_acyclic(self, bindings: Map<Variable, Term>) -> Bool {
  opaque

  every term: Term { @ends(bindings, term) }
}

pub spec fn Syntax.ends(self, bindings: Map<Variable, Term>, term: Term) -> Bool {
  opaque

  any depth: Depth { @ends_within(bindings, term, depth.levels) }
}

pub spec fn Syntax.ends_within(
  self,
  bindings: Map<Variable, Term>,
  term: Term,
  levels: Int,
) -> Bool {
  decreases levels

  if levels <= 0 { return false }
  if @value_in(bindings, term) is some(value) { return @ends_within(bindings, value, levels - 1) }
  every index in 0..@arity(term) { @ends_within(bindings, @child(term, index), levels - 1) }
}

// Returns none if the term has no such path.
pub spec fn Syntax.at_path(
  self,
  x: Substituted<Term, Variable>,
  path: [Size],
) -> Substituted<Term, Variable>? {
  index = path.last() else return x
  parent = try @at_path(x, path[..path.size - 1])
  if index < @width(parent) { @branch(parent, index) } else { none }
}

// Once `values` are substituted into both, `part` is what's at this path in `whole`.
pub spec fn Syntax.has_at(
  self,
  values: Map<Variable, Term>,
  whole: Term,
  path: [Size],
  part: Term,
) -> Bool {
  @at_path(under(values, whole), path) is some(found) and @are_equal(found, under(values, part))
}

// `part` is what's at this path in `whole`, as that's written.
pub spec fn Syntax.is_at(self, whole: Term, path: [Size], part: Term) -> Bool {
  @subterm(whole, path) is some(found) and identical(found, part)
}

pub spec fn Syntax.subterm(self, term: Term, path: [Size]) -> Term? {
  index = path.last() else return term
  parent = try @subterm(term, path[..path.size - 1])
  if index < @arity(parent) { @child(parent, index) } else { none }
}

pub spec fn Syntax.has_variable(self, term: Term, variable: Variable) -> Bool {
  any path: TermPath {
    @subterm(term, path) is some(found) and @variable_of(found) == variable
  }
}

// Like `has_variable`, but at any depth. A TermPath's size has a limit, which stops an induction.
pub spec fn Syntax.mentions(self, term: Term, variable: Variable) -> Bool {
  opaque

  any depth: Depth { @mentions_within(term, variable, depth.levels) }
}

pub spec fn Syntax.mentions_within(self, term: Term, variable: Variable, levels: Int) -> Bool {
  decreases levels

  levels > 0
    and (@variable_of(term) == variable or any index in 0..@arity(term) {
      @mentions_within(@child(term, index), variable, levels - 1)
    })
}

// The variable is left in the term once the bindings are applied.
pub spec fn Syntax.is_free_in(
  self,
  bindings: Map<Variable, Term>,
  term: Term,
  variable: Variable,
) -> Bool {
  any root: Variable {
    @mentions(term, root) and @is_free_under(bindings, root, variable)
  }
}

// The same, for a term that's just the variable `root`.
pub spec fn Syntax.is_free_under(
  self,
  bindings: Map<Variable, Term>,
  root: Variable,
  variable: Variable,
) -> Bool {
  opaque

  any depth: Depth { @is_free_within(bindings, root, variable, depth.levels) }
}

pub spec fn Syntax.is_free_within(
  self,
  bindings: Map<Variable, Term>,
  root: Variable,
  variable: Variable,
  levels: Int,
) -> Bool {
  decreases levels

  if levels <= 0 { return false }
  value = bindings.get(root) else return root == variable
  any next: Variable {
    @mentions(value, next) and @is_free_within(bindings, next, variable, levels - 1)
  }
}

// The term has no variables but these.
pub spec fn Syntax.is_over(self, term: Term, variables: Set<Variable>) -> Bool {
  every variable: Variable {
    if @mentions(term, variable) { variables.has(variable) }
  }
}

pub spec fn Syntax.values_are_over(
  self,
  bindings: Map<Variable, Term>,
  variables: Set<Variable>,
) -> Bool {
  opaque

  every variable: Variable {
    if bindings.get(variable) is some(value) { @is_over(value, variables) }
  }
}
