// What a Unifier holds. unifying.stet adds equations to it, and applying.stet reads it.

part of unify

// A most general unifier. A variable's value may hold other bound variables, though never in a
// cycle, which keeps this small even when the fully substituted terms are exponentially large.
pub type Unifier<Term: Owned + Copy, Variable: Key + Owned + Copy> {
  held: HeldSyntax<Term, Variable>,
  bindings: Map<Variable, Term>,
  // Every variable that has been in a value or an instance. `instantiate` looks here to skip them,
  // instead of searching the values. Nothing is ever removed: a variable can only drop out of the
  // values by being bound, and bound variables have to be skipped too.
  in_use: Set<Variable>,
  // How many bindings there were when chains were last shortened.
  shortened_at: Size,
  // The fixed parts that `instantiate` has copied in, so that later instances can reuse them.
  copies: CopyIndex<Term, Variable> = CopyIndex {},
}
  claim if @syntax().is_lawful() { @syntax().is_acyclic(@bindings) }
  claim @syntax().values_are_over(@bindings, @in_use)

// This borrows the whole Unifier, so a call that edits another field has to use `@held.syntax()`.
fn Unifier.syntax(self) -> read Syntax<Term, Variable> { @held.syntax() }

// Returns a unifier that binds nothing. If you go on using the Syntax, this copies all that its
// functions hold, so keep a large table in a Frozen.
pub fn Unifier.new(take syntax: Syntax<Term, Variable>) -> Unifier<Term, Variable> {
  claim identical(result.syntax(), syntax)
    and every values: Map<Variable, Term> { result.is_solved_by(values) }

  bindings = Map<Variable, Term>()
  proof if syntax.is_lawful() { syntax.no_bindings_are_acyclic(bindings) }
  Unifier { held: :owned(syntax), bindings, in_use: Set(), shortened_at: 0 }
}

// The claims use this definition, and those in meaning.stet.

// The substitution is a special case of this unifier.
pub spec fn Unifier.is_solved_by(self, values: Map<Variable, Term>) -> Bool {
  @syntax().solves(values, @bindings)
}
