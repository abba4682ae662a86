// The package's rules for one ordinary term type. They show that a Syntax can be lawful, and that
// the claims on each call add up to the rules. None of this runs.
//
// It's a part, and not a proved.stet, so that every program has a real type to prove the calls for.
// Stet would otherwise try Int, for which there's no Syntax.

part of unify

type Tree = variable(Int) | node(Int, List<Tree>)

fn variable_of(tree: Tree) -> Int? {
  if tree is :variable(name) { name } else { none }
}

fn same_constructor(a: Tree, b: Tree) -> Bool { a is :node(f, _) and b is :node(g, _) and f == g }

fn children_of(tree: Tree) -> List<read Tree> {
  if tree is :node(_, children) { children.map(child => child) } else { [] }
}

fn rebuild(tree: Tree, take children: List<Tree>) -> Tree {
  if tree is :node(name, _) { :node(name, children) } else { tree }
}

const trees: Syntax<Tree, Int> = Syntax { variable_of, same_constructor, children_of, rebuild }

proof fn trees_are_lawful() {
  claim trees.is_lawful() and trees.labels_lawfully()

  prove every tree: Tree {
    any depth: Depth { trees.is_within(as_is(tree), depth.levels) }
  } by {
    enough = Depth { levels: node_count(tree) }
    is_no_deeper_than_its_size(tree, enough.levels)
  }
}

spec fn node_count(tree: Tree) -> Int {
  claim result > 0

  if tree is :node(_, children) { 1 + children.sum(child => node_count(child)) } else { 1 }
}

proof fn is_no_deeper_than_its_size(tree: Tree, levels: Int) {
  require node_count(tree) <= levels
  claim trees.is_within(as_is(tree), levels)

  if tree is :node(_, children) {
    prove every child in children { trees.is_within(as_is(child), levels - 1) } by {
      is_no_deeper_than_its_size(child, levels - 1)
    }
  }
}

// Applying a unifier makes both trees equal.
fn unifier_makes_equal(edit unifier: Unifier<Tree, Int>, left: Tree, right: Tree) -> (Tree, Tree)? {
  proved require unifier.syntax().is_lawful()
  claim if result is some((a, b)) { unifier.syntax().are_equal(as_is(a), as_is(b)) }

  unifier.unify(left, right) catch _ { return none }
  _values = solved_form(unifier)
  (a, b) = (unifier.apply(left), unifier.apply(right))
  proof {
    unifier.syntax().solved_form_solves(_values, unifier.bindings)
    unifier.syntax().solved_form_gives(_values, unifier.bindings, left, a)
    unifier.syntax().solved_form_gives(_values, unifier.bindings, right, b)
    unifier.syntax().equality_chains(under(_values, left), under(_values, right), as_is(b))
  }

  (a, b)
}

fn solved_form(unifier: Unifier<Tree, Int>) -> Map<Int, Tree> {
  proved require unifier.syntax().is_lawful()
  claim unifier.syntax().is_solved_form(result, unifier.bindings)

  var values = Map<Int, Tree>()
  variables = unifier.bound_variables()
  for done, variable in variables {
    invariant every earlier in variables[..done] { values.has(earlier) }
    invariant every name, value in values {
      unifier.bindings.get(name) is some(bound)
        and unifier.syntax().expands(unifier.bindings, bound, value)
    }

    if unifier.get(variable) is some(value) { values[variable] = value }
  }

  values
}

// Every other unifier is a special case: it does the same to a tree after this one as it does
// alone.
fn unifier_is_most_general(
  edit unifier: Unifier<Tree, Int>,
  left: Tree,
  right: Tree,
  tree: Tree,
) -> (Tree, Tree)? {
  proved require unifier.syntax().is_lawful()
  claim every values: Map<Int, Tree> {
    if (old unifier).is_solved_by(values)
        and unifier.syntax().unifies(values, left, right)
        and result is some((applied, resolved)) {
      unifier.syntax().unifies(values, tree, applied)
        and unifier.syntax().unifies(values, tree, resolved)
    }
  }

  unifier.unify(left, right) catch _ { return none }
  applied = unifier.apply(tree)
  prove every values: Map<Int, Tree>, depth: Depth {
    if unifier.is_solved_by(values)
        and unifier.syntax().expands_within(unifier.bindings, tree, applied, depth.levels) {
      unifier.syntax().unifies(values, tree, applied)
    }
  } by {
    unifier.syntax()
      .solution_absorbs_expansion(values, unifier.bindings, tree, applied, depth.levels)
  }

  (applied, copy unifier.resolve(tree))
}

// A refusal means that nothing unifies the two trees.
fn refusal_is_real(left: Tree, right: Tree) -> Bool {
  claim every values: Map<Int, Tree> {
    if trees.unifies(values, left, right) { result }
  }

  proof trees_are_lawful()
  _ = trees.unify(left, right) catch _ { return false }
  true
}

// Matching turns the pattern into the subject whenever that can be done.
fn match_gives_subject(pattern: Tree, subject: Tree) -> Tree? {
  claim if result is some(filled) { trees.are_equal(as_is(filled), as_is(subject)) }
  claim every values: Map<Int, Tree> {
    if trees.turns_into(values, pattern, subject) { result is not none }
  }

  proof trees_are_lawful()
  bindings = trees.match_pattern(pattern, subject) catch _ { return none }
  filled = trees.substitute(pattern, bindings)
  proof trees.equality_chains(under(bindings, pattern), as_is(filled), as_is(subject))
  filled
}

// A generalisation's two substitutions give the trees back.
fn generalisation_gives_back(left: Tree, right: Tree) -> (Tree, Tree) {
  claim trees.are_equal(as_is(result.0), as_is(left))
    and trees.are_equal(as_is(result.1), as_is(right))

  proof trees_are_lawful()
  var name = 0
  found = trees.generalise(left, right, () => {
    name +%= 1
    :variable(name)
  })

  (a, b) =
    (trees.substitute(found.template, found.left), trees.substitute(found.template, found.right))
  proof trees.equality_chains(under(found.left, found.template), as_is(a), as_is(left))
  (a, b)
}

// The free variables are those that `apply` leaves.
fn free_variables_are_left(unifier: Unifier<Tree, Int>, tree: Tree) -> (List<Int>, Tree) {
  proved require unifier.syntax().is_lawful()
  claim every name: Int {
    result.0.has(name) == unifier.syntax().mentions(result.1, name)
  }

  applied = unifier.apply(tree)
  prove every name: Int, depth: Depth {
    if unifier.syntax().expands_within(unifier.bindings, tree, applied, depth.levels) {
      unifier.syntax().mentions(applied, name)
        == unifier.syntax().is_free_in(unifier.bindings, tree, name)
    }
  } by {
    unifier.syntax().expansion_has_the_free(unifier.bindings, tree, applied, name, depth.levels)
  }

  (unifier.free_variables(tree), applied)
}

// In any Unifier, an instance applies to the same tree as its scheme's body does once that's
// renamed.
fn instance_is_renamed_body(
  maker: Unifier<Tree, Int>,
  edit user: Unifier<Tree, Int>,
  tree: Tree,
  terms: [Tree],
  schemes: [Scheme<Tree, Int>],
) -> (Tree, Tree) {
  proved require user.syntax().is_lawful() and identical(maker.syntax(), user.syntax())
  claim user.syntax().are_equal(as_is(result.0), as_is(result.1))

  var name = 0
  instance = user.instantiate(maker.scheme_of(tree, terms, schemes), () => {
    name +%= 1
    :variable(name)
  })

  renamed = user.syntax().substitute(maker.apply(tree), instance.fresh)
  _values = solved_form(user)
  (a, b) = (user.apply(instance.term), user.apply(renamed))
  proof {
    user.syntax().solved_form_solves(_values, user.bindings)
    user.syntax().solved_form_gives(_values, user.bindings, instance.term, a)
    user.syntax().solved_form_gives(_values, user.bindings, renamed, b)
    user.syntax().equality_chains(under(_values, instance.term), under(_values, renamed), as_is(b))
    user.syntax().equality_chains(under(_values, instance.term), as_is(a), as_is(b))
  }

  (a, b)
}

// Whatever the supply gives, a later instance leaves an earlier one as it was, and gets none of its
// variables. The calls between the two can be of either kind that changes a Unifier.
fn earlier_instance_is_kept(
  edit unifier: Unifier<Tree, Int>,
  schemes: [Scheme<Tree, Int>; 3],
  equation: (Tree, Tree),
  take supply: List<Tree>,
) -> (Tree, Tree, Map<Int, Tree>) {
  proved require unifier.syntax().is_lawful()
  claim unifier.syntax().are_equal(as_is(result.0), as_is(result.1))
  claim every _, term in result.2 {
    unifier.syntax().variable_of(term) is some(name)
      and not unifier.syntax().mentions(result.0, name)
  }

  earlier = unifier.instantiate(schemes[0], () => next_of(edit supply)).term
  unifier.unify(equation.0, equation.1) catch _ {}
  _ = unifier.instantiate(schemes[1], () => next_of(edit supply))
  before = unifier.apply(earlier)
  spec was = unifier
  later = unifier.instantiate(schemes[2], () => next_of(edit supply))
  after = unifier.apply(earlier)
  prove every first: Depth, second: Depth {
    if was.syntax().expands_within(was.bindings, earlier, before, first.levels)
        and was.syntax().expands_within(was.bindings, earlier, after, second.levels) {
      was.syntax().are_equal(as_is(before), as_is(after))
    }
  } by {
    was.syntax()
      .expansions_are_equal(was.bindings, earlier, before, after, first.levels, second.levels)
  }

  prove every depth: Depth {
    if was.syntax().expands_within(was.bindings, earlier, before, depth.levels) {
      was.syntax().is_over(before, was.in_use)
    }
  } by {
    was.expansion_is_in_use(earlier, before, depth.levels)
  }

  (before, after, later.fresh)
}

fn next_of(edit supply: List<Tree>) -> Tree { supply.pop() else panic("the supply is long enough") }

// A scheme quantifies its tree's free variables, apart from those of its environment.
fn is_quantified(
  unifier: Unifier<Tree, Int>,
  tree: Tree,
  held: Tree,
  scheme: Scheme<Tree, Int>,
  name: Int,
) -> (Bool, Bool) {
  claim result.0 == result.1

  is_held = unifier.free_variables(held).has(name) or scheme.free_variables(unifier).has(name)
  (
    unifier.scheme_of(tree, [held], [scheme]).quantified_variables().has(name),
    unifier.free_variables(tree).has(name) and not is_held,
  )
}

// What a scheme `becomes` is its body, with the chosen trees in place of its quantified variables
// and the Unifier applied to the others.
fn filled_body(
  maker: Unifier<Tree, Int>,
  user: Unifier<Tree, Int>,
  tree: Tree,
  terms: [Tree],
  schemes: [Scheme<Tree, Int>],
  chosen: Map<Int, Tree>,
) -> (Scheme<Tree, Int>, Tree) {
  proved require user.syntax().is_lawful() and identical(maker.syntax(), user.syntax())
  claim every target: Tree {
    user.becomes(result.0, chosen, target)
      == user.syntax().are_equal(as_is(result.1), as_is(target))
  }

  (scheme, body) = (maker.scheme_of(tree, terms, schemes), maker.apply(tree))
  var values = solved_form(user).filter((name, _) => not scheme.quantified.has(name))
  put_all(edit values, chosen.filter((name, _) => scheme.quantified.has(name)))
  filled = user.syntax().substitute(body, values)
  spec filling = Filling { scheme, chosen }
  prove user.spells_out(filling, values)
  prove every depth: Depth {
    if user.syntax().expands_within(scheme.bindings, scheme.term, body, depth.levels) {
      user.becomes(scheme, chosen, filled)
    }
  } by {
    user.reads_as_filled_body(filling, values, scheme.term, body, filled, depth.levels)
  }

  prove every target: Tree {
    user.becomes(scheme, chosen, target) == user.syntax().are_equal(as_is(filled), as_is(target))
  } by {
    user.reading_is_unique(Reading { term: scheme.term, inside: filling }, filled, target)
  }

  (scheme, filled)
}

// A scheme covers itself. So the conditions of a refusal's claim can be met.
fn scheme_covers_itself(
  maker: Unifier<Tree, Int>,
  user: Unifier<Tree, Int>,
  tree: Tree,
  terms: [Tree],
  schemes: [Scheme<Tree, Int>],
) -> Bool {
  proved require user.syntax().is_lawful() and identical(maker.syntax(), user.syntax())
  claim result

  var other = copy user, name = 0
  instance = other.instantiate(maker.scheme_of(tree, terms, schemes), () => {
    name +%= 1
    :variable(name)
  })

  (scheme, _target) = filled_body(maker, user, tree, terms, schemes, instance.fresh)
  proof user.syntax().equals_itself(as_is(_target))
  prove user.becomes(scheme, instance.fresh, _target)
  prove user.names_constants(scheme, scheme, instance.fresh)
  user.check_signature(scheme, scheme) catch _ { return false }
  true
}
