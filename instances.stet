part of unify

// Applying the Unifier to `term` gives the scheme's body. `fresh` has the variable that took the
// place of each quantified one, in their order.
pub data Instantiation<Term: Owned, Variable: Key + Owned> {
  term: Term,
  fresh: Map<Variable, Term>,
}

// Returns an instance of the scheme. Its quantified variables take the first usable variables from
// `fresh`, and those are left unbound. To keep the term small, this may take more and bind them.
//
// `fresh` has to return another variable each time, or this panics. One is skipped if the scheme
// quantifies or shares it, or if this Unifier binds it or has it in a value or an earlier instance.
// It's up to `fresh` to keep clear of any others that you use.
pub fn Unifier.instantiate(
  edit self,
  scheme: Scheme<Term, Variable>,
  fresh: fn() -> Term,
) -> Instantiation<Term, Variable> {
  spec was = old self

  // Each quantified variable gets a new variable of its own, which is left unbound.
  claim was.renames_apart(scheme, result.fresh)
  claim every variable: Variable {
    result.fresh.has(variable) == scheme.quantified.has(variable)
  }

  claim every _, term in result.fresh { @syntax().value_in(@bindings, term) is none }

  // The term stands for the body with just those variables renamed.
  claim if @syntax().is_lawful() and scheme.is_read_by(@syntax()) {
    @is_copy(scheme.bindings, result.fresh, scheme.term, result.term)
  }

  // Only new variables are bound, so every value stays as it was.
  claim identical(@syntax(), was.syntax()) and @binds_only_new(was, scheme)
  claim every variable: Variable, expanded: Term {
    if was.bindings.get(variable) is some(value) {
      @syntax().expands(@bindings, value, expanded)
        == @syntax().expands(was.bindings, value, expanded)
    }
  }

  // An instance's variables stay in use, and a later one neither changes nor takes any of those.
  claim @syntax().is_over(result.term, @in_use) and every used in was.in_use { @in_use.has(used) }
  claim was.avoids_used(result.fresh)
  claim every earlier: Term, expanded: Term {
    if @syntax().is_over(earlier, was.in_use) {
      @syntax().expands(@bindings, earlier, expanded)
        == @syntax().expands(was.bindings, earlier, expanded)
    }
  }

  var search = VariableSearch { scheme }
  var renaming = Renaming.new(@syntax(), @rename_quantified(edit search, fresh))
  spec renamed = renaming.quantified

  // The scheme's bound variables get stand-ins too, since this Unifier may have other uses for
  // them.
  for done in 0..scheme.bindings.size {
    invariant identical(@syntax(), was.syntax()) and @binds_only_new(was, scheme)
    invariant every used in was.in_use {
      @in_use.has(used) and identical(@bindings.get(used), was.bindings.get(used))
    }

    invariant @are_supplied_and_free(renamed, search.supplied)

    // Each binding that's done has a stand-in that's a copy of its value.
    invariant if @syntax().is_lawful() and scheme.is_read_by(@syntax()) {
      @has_copied(scheme.bindings, renamed, renaming.stand_ins, done)
    }

    spec before = self
    (variable, value) = (scheme.bindings.key_at(done), scheme.bindings.value_at(done))
    copied = @syntax().substitute(value, renaming.stand_ins)
    proof if @syntax().is_lawful() and scheme.is_read_by(@syntax()) {
      @substituting_copies(scheme, renamed, renaming.stand_ins, done, value, copied)
    }

    spec part = copied
    @add_stand_in(variable, copied, edit renaming, edit search, fresh)
    proof if @syntax().is_lawful() {
      @keeps_copies(before, scheme.bindings, renamed, part, renaming.stand_ins[variable])
    }
  }

  whole = @syntax().substitute(scheme.term, renaming.stand_ins)
  proof if @syntax().is_lawful() and scheme.is_read_by(@syntax()) {
    @substituting_copies(
      scheme, renamed, renaming.stand_ins, scheme.bindings.size, scheme.term, whole,
    )
  }

  spec (uncut, body) = (self, whole)
  term = @bind_large_parts(whole, renaming.varying, edit search, fresh)

  // The instance's other variables are in the values that these lead to.
  @in_use.extend(@syntax().variables_in(term))
  proof if @syntax().is_lawful() { @keeps_copies(uncut, scheme.bindings, renamed, body, term) }
  proof @keeps_values(was)
  Instantiation { term, fresh: take renaming.quantified }
}

// Gives one of the scheme's bound variables a stand-in that's equal to `copied`, which is its value
// with the earlier stand-ins put in.
fn Unifier.add_stand_in(
  edit self,
  variable: Variable,
  take copied: Term,
  edit renaming: Renaming<Term, Variable>,
  edit search: VariableSearch<Term, Variable>,
  fresh: fn() -> Term,
) {
  claim @extends(old self, old search) and search.continues(old search)
  claim renaming.adds_just(old renaming, variable)
  claim if @syntax().is_lawful() { @equates(copied, renaming.stand_ins[variable]) }

  if @syntax().variable_of(copied) is not none {
    // A variable is small already, and binding another to it would make a chain.
    renaming.add(variable, copied)
  } else if renaming.is_fixed(@syntax(), copied) {
    mark = search.scheme.mark_for(@syntax(), variable, copied, renaming.stand_ins)
    renaming.add(variable, @reuse_or_bind(copied, mark, edit search, fresh))
  } else {
    spec whole = copied
    shrunk = @bind_large_parts(copied, renaming.varying, edit search, fresh)
    spec (before, value) = (self, shrunk)
    new = @bind_new(shrunk, edit search, fresh)
    proof if @syntax().is_lawful() { @equations_chain(before, whole, value, new.term) }
    renaming.add_varying(variable, new)
  }
}

fn Unifier.rename_quantified(
  self,
  edit search: VariableSearch<Term, Variable>,
  fresh: fn() -> Term,
) -> Map<Variable, Term> {
  claim search.continues(old search) and @are_supplied_and_free(result, search.supplied)
  claim @renames_apart(search.scheme, result) and @avoids_used(result)
  claim every variable: Variable {
    result.has(variable) == search.scheme.quantified.has(variable)
  }

  scheme = search.scheme
  var renamed = Map<Variable, Term>()
  for variable in scheme.quantified {
    invariant search.continues(old search) and @are_supplied_and_free(renamed, search.supplied)
    invariant @renames_apart(scheme, renamed) and @avoids_used(renamed)
    invariant every other: Variable {
      renamed.has(other) == (scheme.quantified.has(other) and not _rest.has(other))
    }

    renamed[variable] = search.next(self, fresh).term
  }

  renamed
}

// The claims above use these definitions, and those in meaning.stet and schemes.stet.

// The scheme doesn't quantify or share it, and this Unifier doesn't bind it or have it in a value.
pub spec fn Unifier.is_new(self, scheme: Scheme<Term, Variable>, variable: Variable) -> Bool {
  not scheme.has_in_body(variable) and not @bindings.has(variable) and every other: Variable {
    if @bindings.get(other) is some(value) { not @syntax().mentions(value, variable) }
  }
}

// Each value is a new variable, and no two are the same.
pub spec fn Unifier.renames_apart(
  self,
  scheme: Scheme<Term, Variable>,
  renamed: Map<Variable, Term>,
) -> Bool {
  every variable: Variable {
    if renamed.get(variable) is some(term) {
      @syntax().variable_of(term) is some(new) and @is_new(scheme, new) and every other: Variable {
        if renamed.get(other) is some(second) and @syntax().variable_of(second) == new {
          other == variable
        }
      }
    }
  }
}

// Each value is a variable that's in none of this Unifier's values or instances.
pub spec fn Unifier.avoids_used(self, renamed: Map<Variable, Term>) -> Bool {
  every variable: Variable {
    if renamed.get(variable) is some(term) {
      @syntax().variable_of(term) is some(new) and not @in_use.has(new)
    }
  }
}

pub spec fn Unifier.binds_only_new(
  self,
  before: Unifier<Term, Variable>,
  scheme: Scheme<Term, Variable>,
) -> Bool {
  every variable: Variable {
    identical(@bindings.get(variable), before.bindings.get(variable))
      or before.is_new(scheme, variable)
  }
}

// Apply `parts` to the original, and then substitute `renamed`. Every special case of this Unifier
// makes that equal to `copied`.
pub spec fn Unifier.is_copy(
  self,
  parts: Map<Variable, Term>,
  renamed: Map<Variable, Term>,
  original: Term,
  copied: Term,
) -> Bool {
  opaque

  every values: Map<Variable, Term>, body: Term, target: Term {
    if @is_solved_by(values)
        and @syntax().expands(parts, original, body)
        and @syntax().turns_into(renamed, body, target) {
      @syntax().unifies(values, copied, target)
    }
  }
}
