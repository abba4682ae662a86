// Adds an equation to a Unifier, or says why it can't be solved.

part of unify

// Either two constructors differ, or this variable would have to contain itself.
pub type Reason<Variable> = clash | occurs(Variable)

// The first place, from left to right, where two terms can't be made equal. `so_far` has the
// bindings that were in force there, apart from older ones that neither term leads to. With those
// applied, `left` and `right` are what's at `path` in the two terms.
pub data NoUnifier<Term: Owned + Copy, Variable: Key + Owned + Copy> {
  reason: Reason<Variable>,
  path: TermPath,
  left: Term,
  right: Term,
  so_far: Unifier<Term, Variable>,
}

NoUnifier<Term: Owned + Copy, Variable: Key + Owned + Copy> is Shown {
  fn text(self) -> Text {
    match @reason {
      :clash => "the terms clash at path {@path}"
      :occurs(_) => "the variable at path {@path} would have to contain itself"
    }
  }
}

// Returns the most general unifier of two terms. Where two free variables meet, it binds the left.
// Like `Unifier.new`, it copies the Syntax.
pub fn Syntax.unify(self, left: Term, right: Term) -> Unifier<Term, Variable>
    fails NoUnifier<Term, Variable> {
  claim if succeeds { identical(result.syntax(), self) }
  claim if succeeds and @is_lawful() {
    every values: Map<Variable, Term> {
      result.is_solved_by(values) == @unifies(values, left, right)
    }
  }

  claim if fails and @is_lawful() {
    every values: Map<Variable, Term> { not @unifies(values, left, right) }
  }

  claim if fails failure and @is_lawful() { failure.is_true_of(self, left, right) }

  var unifier = Unifier.new(self)
  unifier.unify(left, right)
  unifier
}

// Makes these two terms equal as well as all that were unified before. A failure changes nothing.
// On average, the time that it takes depends on the terms and the bindings that they lead to.
pub fn Unifier.unify(edit self, left: Term, right: Term) fails NoUnifier<Term, Variable> {
  claim if fails { identical(self, Unifier { ..old self, held: @held }) }
  claim identical(@syntax(), (old self).syntax())
  claim every earlier in old @in_use { @in_use.has(earlier) }

  // The substitutions that solve it now are just those that solved it before and unify the terms.
  claim if succeeds and @syntax().is_lawful() {
    every values: Map<Variable, Term> {
      @is_solved_by(values)
        == ((old self).is_solved_by(values) and @syntax().unifies(values, left, right))
    }
  }

  // It only fails if there are none.
  claim if fails and @syntax().is_lawful() {
    every values: Map<Variable, Term> {
      not (@is_solved_by(values) and @syntax().unifies(values, left, right))
    }
  }

  claim if fails failure and @syntax().is_lawful() { failure.is_true_of(@syntax(), left, right) }

  (solved, stopped) = @syntax().solve_equation(@bindings, left, right)
  if take stopped is some(obstacle) {
    @held = @held.freeze()
    var in_use = Set<Variable>()
    @syntax().add_variables(edit in_use, solved)
    so_far = Unifier { held: @held, in_use, shortened_at: solved.size, bindings: solved }
    fail NoUnifier.at(obstacle, so_far)
  }

  @held.syntax().save(edit @bindings, edit @in_use, solved)

  // This counts the bindings that `instantiate` has added too, or their turns would be missed.
  @held.syntax().shorten_chains(edit @bindings, @shortened_at)
  @shortened_at = @bindings.size
}

fn NoUnifier.at(
  take obstacle: Obstacle<Term>,
  take so_far: Unifier<Term, Variable>,
) -> NoUnifier<Term, Variable> {
  Obstacle { path, left, right } = take obstacle
  variable = so_far.syntax().variable_of(left) else so_far.syntax().variable_of(right)
  reason: Reason<Variable> = if variable is some(inner) { :occurs(inner) } else { :clash }
  NoUnifier { reason, path, left, right, so_far }
}

// `solved` has new values for the old bindings that were reached too, which shortens their chains
// of variables.
fn Syntax.save(
  self,
  edit bindings: Map<Variable, Term>,
  edit in_use: Set<Variable>,
  take solved: Map<Variable, Term>,
) {
  claim is_saved_over(bindings, old bindings, solved)
  claim if @values_are_over(old bindings, old in_use) { @values_are_over(bindings, in_use) }
  claim every earlier in old in_use { in_use.has(earlier) }

  @add_variables(edit in_use, solved)
  put_all(edit bindings, solved)
}

fn Syntax.add_variables(self, edit in_use: Set<Variable>, bindings: Map<Variable, Term>) {
  claim @values_are_over(bindings, in_use)
  claim every earlier in old in_use { in_use.has(earlier) }

  for _, value in bindings { in_use.extend(@variables_in(value)) }
}

fn put_all<Term: Owned + Copy, Variable: Key + Owned + Copy>(
  edit bindings: Map<Variable, Term>,
  take added: Map<Variable, Term>,
) {
  claim every variable: Variable {
    identical(bindings.get(variable), added.get(variable) else (old bindings).get(variable))
  }

  for (variable, value) in take added.into_list() { bindings[variable] = value }
}

// The claims above use these definitions, and those in meaning.stet and unifier.stet.

// Under any special case of `so_far`, the path leads to the failure's two terms, and they're
// unequal. The reason fits them too.
pub spec fn NoUnifier.is_true_of(
  self,
  syntax: Syntax<Term, Variable>,
  left: Term,
  right: Term,
) -> Bool {
  variable = syntax.variable_of(@left) else syntax.variable_of(@right)
  has_right_reason = if @reason is :occurs(name) {
    variable == name
  } else {
    variable is none and not syntax.same_root(@left, @right)
  }

  has_right_reason and identical(@so_far.syntax(), syntax) and every values: Map<Variable, Term> {
    if @so_far.is_solved_by(values) {
      syntax.has_at(values, left, @path, @left)
        and syntax.has_at(values, right, @path, @right)
        and not syntax.unifies(values, @left, @right)
    }
  }
}
