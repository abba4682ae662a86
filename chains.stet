// Keeps chains of variables short. Calls that bind X to Y, Y to Z and so on never lead back to X,
// and `resolve` and `apply` can't save a shortcut, since they only read.

part of unify

// Call this after adding bindings to the first `earlier`. A chain leads from older bindings to
// newer ones, so this shortens the last 2 at every 2nd binding, the last 4 at every 4th, and so on.
// Among n bindings, each is then visited about log n times, and no chain has many more links than
// that.
fn Syntax.shorten_chains(self, edit bindings: Map<Variable, Term>, earlier: Size) {
  claim terminates
  claim if @is_lawful() and @is_acyclic(old bindings) { @is_acyclic(bindings) }
  claim every variables: Set<Variable> {
    if @values_are_over(old bindings, variables) { @values_are_over(bindings, variables) }
  }

  claim every values: Map<Variable, Term> {
    if @is_lawful() { @solves(values, bindings) == @solves(values, old bindings) }
  }

  size = bindings.size
  period = 1 << (earlier ^ size).bit_width()

  // The newer ones go first, so that skipping one link gets to the end of a chain.
  for at in reverse size - size % period..size {
    next = @variable_of(bindings.value_at(at)) else continue
    further = bindings.get(next) else continue
    if @variable_of(further) is none { continue }

    spec before = bindings
    bindings.value_at(at) = further
    proof if @is_lawful() { @skipping_is_safe(before, bindings, before.key_at(at)) }
  }
}
