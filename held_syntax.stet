// How a Unifier holds its Syntax.

part of unify

// A Syntax's functions may hold large tables, so a failure's `so_far` has to share it. It's only
// frozen for that at the first failure, since a `const` Unifier can't hold a Frozen.
type HeldSyntax<Term: Owned + Copy, Variable: Key + Owned + Copy> =
  | owned(Syntax<Term, Variable>)
  | frozen(Frozen<Syntax<Term, Variable>>)

fn HeldSyntax.freeze(take self) -> HeldSyntax<Term, Variable> {
  match take self {
    :owned(syntax) => :frozen(Frozen.of(syntax))
    :frozen(syntax) => :frozen(syntax)
  }
}

fn HeldSyntax.syntax(self) -> read Syntax<Term, Variable> {
  match self {
    :owned(syntax) => syntax
    :frozen(syntax) => syntax.value
  }
}
