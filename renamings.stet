// Records what one instance has in place of its scheme's quantified and bound variables.

part of unify

// A stand-in is the term that takes a variable's place. It's always just another variable.
type Renaming<Term: Owned + Copy, Variable: Key + Owned + Copy> {
  // The stand-ins of the quantified variables.
  quantified: Map<Variable, Term>,
  // Those again, and the stand-ins of the bound variables that have been copied so far.
  stand_ins: Map<Variable, Term>,
  // The new variables that stand in for a quantified one, or for a part that has one.
  varying: Set<Variable>,
}

fn Renaming.new(
  syntax: Syntax<Term, Variable>,
  take quantified: Map<Variable, Term>,
) -> Renaming<Term, Variable> {
  varying = Set.of(quantified.filter_map((_, stand_in) => syntax.variable_of(stand_in)))
  Renaming { stand_ins: copy quantified, quantified, varying }
}

// This is for a stand-in whose part is fixed, or that the Renaming has already.
fn Renaming.add(edit self, variable: Variable, take stand_in: Term) {
  @stand_ins[variable] = stand_in
}

fn Renaming.add_varying(edit self, variable: Variable, take stand_in: NewVariable<Term, Variable>) {
  @varying.add(take stand_in.variable)
  @add(variable, take stand_in.term)
}

// Whether a part, with its stand-ins put in, leads to no quantified variable.
fn Renaming.is_fixed(self, syntax: Syntax<Term, Variable>, part: Term) -> Bool {
  not syntax.variables_in(part).any(variable => @varying.has(variable))
}
