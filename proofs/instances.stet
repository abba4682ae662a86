// An instance stands for its scheme's body, since each binding's stand-in is equal to its value.

part of unify

// The variable now has a stand-in, and no other's has changed.
spec fn Renaming.adds_just(self, before: Renaming<Term, Variable>, variable: Variable) -> Bool {
  identical(@quantified, before.quantified) and @stand_ins.has(variable) and every other: Variable {
    other == variable or identical(@stand_ins.get(other), before.stand_ins.get(other))
  }
}

// `stand_ins` is `renamed`, with a copy of each of the first `count` parts.
spec fn Unifier.has_copied(
  self,
  parts: Map<Variable, Term>,
  renamed: Map<Variable, Term>,
  stand_ins: Map<Variable, Term>,
  count: Int,
) -> Bool {
  every variable: Variable {
    if parts.position(variable) is some(at) {
      at >= count
        or (stand_ins.get(variable) is some(stand_in)
          and @is_copy(parts, renamed, parts[variable], stand_in))
    } else {
      identical(stand_ins.get(variable), renamed.get(variable))
    }
  }
}

proof fn Unifier.substituting_copies(
  self,
  scheme: Scheme<Term, Variable>,
  renamed: Map<Variable, Term>,
  stand_ins: Map<Variable, Term>,
  count: Int,
  original: Term,
  copied: Term,
) {
  require @syntax().is_lawful(),
    scheme.is_read_by(@syntax()),
    scheme.accounts_for(@syntax(), original, count)
  require @has_copied(scheme.bindings, renamed, stand_ins, count),
    @syntax().turns_into(stand_ins, original, copied)
  claim @is_copy(scheme.bindings, renamed, original, copied)

  prove every values: Map<Variable, Term>, body: Term, target: Term, depth: Depth {
    if @is_solved_by(values)
        and @syntax().expands_within(scheme.bindings, original, body, depth.levels)
        and @syntax().turns_into(renamed, body, target) {
      @syntax().unifies(values, copied, target)
    }
  } by {
    @copy_meets_target(
      scheme, renamed, stand_ins, count, values, original, copied, body, target, depth.levels,
    )
  }
}

proof fn Unifier.copy_meets_target(
  self,
  scheme: Scheme<Term, Variable>,
  renamed: Map<Variable, Term>,
  stand_ins: Map<Variable, Term>,
  count: Int,
  values: Map<Variable, Term>,
  original: Term,
  copied: Term,
  body: Term,
  target: Term,
  levels: Int,
) {
  require @syntax().is_lawful(),
    scheme.is_read_by(@syntax()),
    scheme.accounts_for(@syntax(), original, count)
  require @has_copied(scheme.bindings, renamed, stand_ins, count),
    @syntax().turns_into(stand_ins, original, copied)
  require @is_solved_by(values), @syntax().turns_into(renamed, body, target)
  require @syntax().expands_within(scheme.bindings, original, body, levels)
  decreases levels
  claim @syntax().unifies(values, copied, target)

  @syntax().variables_by_parts(original)
  @syntax().equality_by_parts(under(stand_ins, original), as_is(copied))
  @syntax().equality_by_parts(under(renamed, body), as_is(target))
  if @syntax().value_in(stand_ins, original) is some(stand_in) {
    @syntax().equal_terms_unify(values, stand_in, copied)
    if @syntax().value_in(scheme.bindings, original) is some(value) {
      @syntax().expands_at(scheme.bindings, value, body, Depth { levels: levels - 1 })
      prove @is_copy(scheme.bindings, renamed, value, stand_in)
    } else {
      @syntax().equal_terms_unify(values, stand_in, target)
    }

    @syntax().equality_chains(under(values, stand_in), under(values, copied), under(values, target))
    return
  }

  prove @syntax().value_in(scheme.bindings, original) is none
  prove @syntax().same_root(copied, target)
  if @syntax().variable_of(original) is not none { return }

  prove every index in 0..@syntax().arity(original) {
    @syntax().unifies(values, @syntax().child(copied, index), @syntax().child(target, index))
  } by {
    @copy_meets_target(
      scheme,
      renamed,
      stand_ins,
      count,
      values,
      @syntax().child(original, index),
      @syntax().child(copied, index),
      @syntax().child(body, index),
      @syntax().child(target, index),
      levels - 1,
    )
  }

  @syntax().equality_by_parts(under(values, copied), under(values, target))
}

// More bindings leave fewer special cases, and a term that's equal to a copy is one too.
proof fn Unifier.keeps_copies(
  self,
  before: Unifier<Term, Variable>,
  parts: Map<Variable, Term>,
  renamed: Map<Variable, Term>,
  value: Term,
  stand_in: Term,
) {
  require @syntax().is_lawful(), identical(@syntax(), before.syntax()), @equates(value, stand_in)
  require every variable: Variable {
    if before.bindings.has(variable) {
      identical(@bindings.get(variable), before.bindings.get(variable))
    }
  }

  claim every original: Term, copied: Term {
    if before.is_copy(parts, renamed, original, copied) {
      @is_copy(parts, renamed, original, copied)
    }
  }

  claim every original: Term {
    if before.is_copy(parts, renamed, original, value) {
      @is_copy(parts, renamed, original, stand_in)
    }
  }

  prove every values: Map<Variable, Term> {
    if @is_solved_by(values) { before.is_solved_by(values) }
  }

  prove every values: Map<Variable, Term>, target: Term {
    if @is_solved_by(values) and @syntax().unifies(values, value, target) {
      @syntax().unifies(values, stand_in, target)
    }
  } by {
    @syntax().equality_chains(under(values, value), under(values, stand_in), under(values, target))
  }
}

proof fn Unifier.keeps_values(self, before: Unifier<Term, Variable>) {
  require identical(@syntax(), before.syntax())
  require every used in before.in_use { identical(@bindings.get(used), before.bindings.get(used)) }

  claim every term: Term, expanded: Term, depth: Depth {
    if @syntax().is_over(term, before.in_use) {
      @syntax().expands_within(@bindings, term, expanded, depth.levels)
        == @syntax().expands_within(before.bindings, term, expanded, depth.levels)
    }
  } by {
    @syntax().reached_bindings_suffice(
      before.in_use.keys(),
      before.bindings,
      @bindings,
      term,
      expanded,
      depth.levels,
    )
  }
}
