// Runs each call on terms that are very deep, very wide or exponential once they're substituted.
// A recursion would overflow the stack here, and a quadratic step would miss the time limit.

import unify { Generalisation, Scheme, Syntax, Unifier }

const size = 200_000
const many = 100_000
const time_limit = 60s

// `node` owns its children, and `pair` shares them.
type Term = variable(Int) | node(Int, List<Term>) | pair(Frozen<Term>, Frozen<Term>)

const terms: Syntax<Term, Int> = Syntax {
  variable_of,
  same_constructor,
  children_of,
  rebuild,
  label_of,
}

fn variable_of(term: Term) -> Int? {
  if term is :variable(number) { number } else { none }
}

fn symbol_of(term: Term) -> Int? {
  if term is :node(symbol, _) { symbol } else { none }
}

fn same_constructor(a: Term, b: Term) -> Bool { symbol_of(a) == symbol_of(b) }

fn label_of(term: Term) -> Text {
  if term is :node(symbol, _) { "{symbol}" } else { "pair" }
}

fn children_of(term: Term) -> List<read Term> {
  match term {
    :variable(_) => []
    :node(_, children) => children.map(child => child)
    :pair(first, second) => [first, second]
  }
}

fn rebuild(term: Term, take children: List<Term>) -> Term {
  if term is :node(symbol, _) { :node(symbol, children) } else { pair(children[0], children[1]) }
}

fn pair(take first: Term, take second: Term) -> Term { :pair(Frozen.of(first), Frozen.of(second)) }

fn leaf(symbol: Int) -> Term { :node(symbol, []) }

fn row(count: Size, child_at: fn(Int) -> Term) -> Term {
  :node(0, List.filled_by(count, at => child_at(at)))
}

fn wide(child_at: fn(Int) -> Term) -> Term { row(size, child_at) }

fn nested(depth: Int, take bottom: Term) -> Term {
  var term = bottom
  for _ in 0..depth { term = :node(0, [term]) }
  term
}

// Counts the levels down through each first child.
fn depth_of(term: Term) -> Int {
  var depth = 0, current: read Term = term
  while children_of(current).first() is some(child) {
    current = child
    depth += 1
  }

  depth
}

// `==` on a Term recurses, and would overflow the stack.
fn is_same(left: Term, right: Term) -> Bool {
  var pending: List<(read Term, read Term)> = [(left, right)]
  while pending.pop() is some((a, b)) {
    (xs, ys) = (children_of(a), children_of(b))
    if variable_of(a) != variable_of(b) or not same_constructor(a, b) or xs.size != ys.size {
      return false
    }

    for index, x in xs { pending.push((x, ys[index])) }
  }

  true
}

fn failure_path(left: Term, right: Term) -> List<Size>? {
  _ = terms.unify(left, right) catch e { return e.path }
  none
}

fn deep_terms() -> Bool {
  (pattern, one, two) = (nested(size, :variable(0)), nested(size, leaf(1)), nested(size, leaf(2)))
  found = terms.generalise(one, two, () => :variable(0))
  is_same(terms.unify(pattern, one).apply(pattern), one)
    and is_same(terms.substitute(pattern, terms.match_pattern(pattern, one)), one)
    and is_same(found.template, pattern)
    and failure_path(one, two)?.size == size
    and failure_path(:variable(0), pattern)?.size == 0
}

fn wide_terms() -> Bool {
  (pattern, one) = (wide(at => :variable(at)), wide(at => leaf(at)))
  found = generalise(terms, one, wide(at => leaf(at + 1)))
  terms.unify(pattern, one).apply(pattern) == one
    and terms.match_pattern(pattern, one) == found.left
    and found.template == pattern
}

// The supply gives the variables 0, 1 and so on.
fn generalise(syntax: Syntax<Term, Int>, left: Term, right: Term) -> Generalisation<Term, Int> {
  var count = 0
  syntax.generalise(left, right, () => {
    count += 1
    :variable(count - 1)
  })
}

// Without labels this is quadratic, so it's smaller than the others. Each difference comes twice.
fn repeated_differences() -> Bool {
  count = 3000
  found = generalise(
    Syntax { ..terms, label_of: none },
    row(2 * count, at => leaf(at % count)),
    row(2 * count, _ => leaf(-1)),
  )

  found.template == row(2 * count, at => :variable(at % count))
}

// The supply starts with every variable that the terms have, as when a template is used again.
fn supply_already_used() -> Bool {
  variables = wide(at => :variable(at))
  found = generalise(terms, :node(0, [variables, leaf(1)]), :node(0, [variables, leaf(2)]))
  found.template == :node(0, [variables, :variable(size)])
}

// With labels, `many` unequal differences have to take well under 10 s, on either side.
fn are_told_apart_quickly(difference_at: fn(Int) -> Term) -> Bool {
  (varied, constants) = (row(many, difference_at), row(many, _ => leaf(-1)))
  start = Clock.monotonic()
  (one_way, other_way) =
    (generalise(terms, varied, constants), generalise(terms, constants, varied))
  if Clock.monotonic() - start > 10s { panic("too slow") }
  template = row(many, at => :variable(at))
  one_way.template == template and other_way.template == template
}

fn differences_far_down() -> Bool { are_told_apart_quickly(at => nested(3, leaf(at + 1))) }

fn differences_in_variables() -> Bool {
  are_told_apart_quickly(at => nested(1, :variable(many + at)))
}

// X1 = pair(X0, X0), X2 = pair(X1, X1) and so on, where X0 is the variable `first`.
fn doubling(first: Int) -> (Term, Term) {
  (
    wide(at => :variable(first + at + 1)),
    wide(at => pair(:variable(first + at), :variable(first + at))),
  )
}

fn exponential_terms() -> Bool {
  (xs, x_values) = doubling(0)
  (ys, y_values) = doubling(size + 1)
  (last_x, last_y) = (Term.variable(size), Term.variable(2 * size + 1))
  unifier = terms.unify(:node(0, [xs, ys, last_x]), :node(0, [x_values, y_values, last_y]))
  unifier.resolve(:variable(0)) == :variable(size + 1)
    and depth_of(unifier.apply(last_x)) == size
    and failure_path(:node(0, [xs, :variable(0)]), :node(0, [x_values, last_x])) is some([1])
}

// Later calls can name an exponential value by its variable, and what they save stays small.
fn exponential_values_reused() -> Bool {
  (xs, values) = doubling(0)
  (last, first_new) = (Term.variable(size), size + 1)
  var unifier = terms.unify(xs, values)
  unifier.unify(:variable(first_new), last)
  unifier.unify(pair(:variable(first_new + 1), :variable(first_new + 2)), :variable(first_new))
  depth_of(unifier.apply(:variable(first_new + 2))) == size - 1
}

// X0 is a deep term, and X0 = s(X1), X1 = s(X2) and so on bind a variable to each of its subterms.
fn nested_values() -> Bool {
  deep = nested(size, leaf(1))
  unifier = terms.unify(
    :node(0, [:variable(0), wide(at => :variable(at))]),
    :node(0, [deep, wide(at => nested(1, :variable(at + 1)))]),
  )

  is_same(unifier.apply(:variable(0)), deep) and unifier.get(size) == leaf(1)
}

// Each call puts another variable at the end of the chain that starts at X0.
fn many_calls() -> Bool {
  var unifier = Unifier.new(terms)
  for at in 1..=size { unifier.unify(:variable(0), :variable(at)) }
  unifier.unify(:variable(size / 2), leaf(1))
  unifier.get(0) == leaf(1) and all_stand_for(unifier, leaf(1))
}

// No call here leads to an earlier binding.
fn long_chain() -> Bool {
  var unifier = Unifier.new(terms)
  for at in 0..size { unifier.unify(:variable(at), :variable(at + 1)) }
  unifier.get(0) == :variable(size) and all_stand_for(unifier, :variable(size))
}

// Every variable is an alias of X0, and is then used once.
fn many_aliases() -> Bool {
  var unifier = terms.unify(:variable(0), leaf(1))
  for at in 1..=size { unifier.unify(:variable(at), :variable(0)) }
  for at in 1..=size { unifier.unify(:variable(at), leaf(1)) }
  all_stand_for(unifier, leaf(1))
}

// Reads each variable by a call of its own, as a type checker does when it has finished.
fn all_stand_for(unifier: Unifier<Term, Int>, value: Term) -> Bool {
  for at in 0..=size {
    variable = Term.variable(at)
    if unifier.resolve(variable) != value or unifier.apply(variable) != value { return false }
  }

  true
}

// The supply carries on from the variable `next`.
fn instance_of(
  edit unifier: Unifier<Term, Int>,
  scheme: Scheme<Term, Int>,
  edit next: Int,
) -> Term {
  unifier.instantiate(scheme, () => {
    next += 1
    :variable(next - 1)
  }).term
}

fn exponential_scheme() -> Bool {
  (xs, values) = doubling(0)
  var unifier = terms.unify(xs, values), next = size + 1
  scheme = unifier.scheme_of(:variable(size))
  (v, one) = (Term.variable(next), instance_of(edit unifier, scheme, edit next))
  (w, other) = (Term.variable(next), instance_of(edit unifier, scheme, edit next))
  were_apart = unifier.apply(v) != unifier.apply(w)
  unifier.unify(one, other)
  unifier.free_variables(:variable(size)) == [0]
    and scheme.quantified_variables() == [0]
    and were_apart
    and unifier.apply(v) == unifier.apply(w)
    and unifier.get(0) is none
    and depth_of(unifier.apply(one)) == size
}

// None of these calls leads to the Unifier's many other bindings.
fn many_instances() -> Bool {
  (xs, values) = doubling(0)
  var unifier = terms.unify(xs, values), next = size + many + 1
  prelude = [unifier.scheme_of(pair(:variable(-1), :variable(-1)))]
  for at in 1..=many {
    instance = instance_of(edit unifier, prelude[0], edit next)
    if unifier.scheme_of(instance, schemes: prelude).quantified_variables() != [next - 1] {
      return false
    }

    unifier.unify(instance, pair(leaf(1), :variable(size + at)))
  }

  unifier.apply(row(many, at => :variable(size + at + 1))) == row(many, _ => leaf(1))
}

fn variables_from(first: Int) -> Term { wide(at => :variable(first + at)) }

// The large term is both in the scheme's own term and in a binding.
fn deep_and_wide_scheme() -> Bool {
  (large, renamed) = (nested(size, variables_from(0)), nested(size, variables_from(size)))
  var unifier = terms.unify(:variable(-1), large), next = size
  scheme = unifier.scheme_of(pair(large, :variable(-1)))
  instance = instance_of(edit unifier, scheme, edit next)
  is_same(unifier.apply(instance), pair(renamed, renamed))
}

// Every term and scheme in the environment leads to the same bindings.
fn large_environment() -> Bool {
  (xs, values) = doubling(0)
  last = Term.variable(size)
  schemes = List.filled(size, Unifier.new(terms).scheme_of(last, [last]))
  unifier = terms.unify(xs, values)
  scheme = unifier.scheme_of(pair(:variable(0), :variable(-1)), List.filled(size, last), schemes)
  scheme.quantified_variables() == [-1] and schemes[0].free_variables(unifier) == [0]
}

// The supply starts with the variables that are bound, in a value, quantified and shared.
fn instance_skips_many() -> Bool {
  var unifier = terms.unify(variables_from(0), variables_from(size)), next = 0
  shared = variables_from(3 * size)
  scheme = unifier.scheme_of(pair(variables_from(2 * size), shared), [shared])
  instance = instance_of(edit unifier, scheme, edit next)
  unifier.apply(instance) == pair(variables_from(4 * size), shared)
}

fn uncovered_at(
  unifier: Unifier<Term, Int>,
  scheme: Scheme<Term, Int>,
  signature: Scheme<Term, Int>,
) -> List<Size>? {
  unifier.check_signature(scheme, signature) catch e { return e.path }
  none
}

// One scheme doubles by its own bindings, and the other by the Unifier's.
fn exponential_signatures() -> Bool {
  (xs, values) = doubling(0)
  (unifier, last) = (terms.unify(xs, values), Term.variable(size))
  (general, sharing) = (unifier.scheme_of(last), Unifier.new(terms).scheme_of(last, [last]))
  twice = unifier.scheme_of(pair(:variable(-1), :variable(-1)))
  uneven = unifier.scheme_of(pair(last, :variable(size - 1)))
  uncovered_at(unifier, general, general) is none
    and uncovered_at(unifier, general, sharing) is none
    and uncovered_at(unifier, sharing, general)?.size == size
    and uncovered_at(unifier, twice, uneven)?.size == size
}

// Each variable is a pair of two in the next layer, so every stride gives the same body.
fn layered_scheme(stride: Int) -> Scheme<Term, Int> {
  width = size / 40
  below = row(size - width, at => {
    next_layer = (at / width + 1) * width
    pair(
      :variable(next_layer + at * stride % width),
      :variable(next_layer + (at * stride + 1) % width),
    )
  })

  var unifier = terms.unify(row(size - width, at => :variable(at)), below)
  unifier.unify(row(width, at => :variable(size - width + at)), row(width, _ => leaf(1)))
  unifier.scheme_of(:variable(0))
}

// Each part meets thousands of others, so it isn't enough to remember the pairs that were compared.
fn differently_shared_signature() -> Bool {
  uncovered_at(Unifier.new(terms), layered_scheme(3), layered_scheme(7)) is none
}

fn deep_and_wide_signature() -> Bool {
  unifier = Unifier.new(terms)
  general = unifier.scheme_of(nested(size, variables_from(0)))
  special = unifier.scheme_of(nested(size, wide(at => :variable(at % (size - 1)))))
  path = uncovered_at(unifier, special, general) else return false
  uncovered_at(unifier, general, special) is none
    and path.size == size + 1
    and path.last() == size - 1
}

// None of these checks leads to the Unifier's many other bindings.
fn many_signatures() -> Bool {
  (xs, values) = doubling(0)
  unifier = terms.unify(xs, values)
  scheme = Unifier.new(terms).scheme_of(pair(:variable(-1), :variable(1)), [:variable(1)])
  for at in 0..many {
    signature = unifier.scheme_of(pair(leaf(at), :variable(1)), [:variable(1)])
    if uncovered_at(unifier, scheme, signature) is not none { return false }
  }

  true
}

const unlabelled: Syntax<Term, Int> = Syntax { ..terms, label_of: none }

// The second instance shares all of the first one's values, which differ only in their constants.
fn many_fixed_parts() -> Bool {
  values = wide(at => nested(1, leaf(at + 1)))
  scheme = unlabelled.unify(variables_from(0), values).scheme_of(variables_from(0))
  var unifier = Unifier.new(unlabelled), next = 0
  (one, other) =
    (instance_of(edit unifier, scheme, edit next), instance_of(edit unifier, scheme, edit next))
  unifier.apply(pair(one, other)) == pair(values, values) and next <= size + 2
}

// Every scheme has X0 = f(c), with another constant, and the Unifier binds X0 to something large.
fn many_schemes_with_one_name() -> Bool {
  var unifier = unlabelled.unify(:variable(0), wide(at => leaf(at))), next = 1
  is_always_quick(many, at => {
    value = nested(1, leaf(at))
    scheme = unlabelled.unify(:variable(0), value).scheme_of(:variable(0))
    instance = instance_of(edit unifier, scheme, edit next)
    unifier.apply(instance) == value
  })
}

// One scheme has all of those values, and only their labels tell them apart.
fn many_parts_with_one_name() -> Bool {
  var unifier = Unifier.new(terms), other = Unifier.new(terms), next = 1
  var gathered = List<Term>()
  for at in 0..many {
    scheme = terms.unify(:variable(0), nested(1, leaf(at))).scheme_of(:variable(0))
    gathered.push(instance_of(edit unifier, scheme, edit next))
  }

  instance = instance_of(edit other, unifier.scheme_of(:node(0, gathered)), edit next)
  other.apply(instance) == row(many, at => nested(1, leaf(at)))
}

fn doubled_constant(symbol: Int) -> Scheme<Term, Int> {
  (xs, values) = doubling(0)
  unlabelled.unify(pair(:variable(0), xs), pair(leaf(symbol), values)).scheme_of(:variable(size))
}

// The two schemes have the same names and shapes, and differ only at the bottom.
fn exponential_fixed_parts() -> Bool {
  var unifier = Unifier.new(unlabelled), next = 0
  schemes = [doubled_constant(1), doubled_constant(2)]
  instances = [0, 1, 0].map(at => instance_of(edit unifier, schemes[at], edit next))
  if instances[2] != instances[0] or next != 2 * (size + 1) { return false }
  unifier.unify(instances[0], instances[1]) catch e { return e.path.size == size }
  false
}

fn deep_and_wide_fixed_parts() -> Bool {
  fixed = nested(size, wide(at => leaf(at)))
  var unifier = terms.unify(:variable(-1), fixed), next = 1
  scheme = unifier.scheme_of(cons(cons(fixed, :variable(-1)), :variable(0)))
  _ = instance_of(edit unifier, scheme, edit next)
  expected = cons(cons(fixed, fixed), :variable(next))
  instance = instance_of(edit unifier, scheme, edit next)
  is_same(unifier.apply(instance), expected)
}

// Stops as soon as the time is up, since a slow call would otherwise take many minutes.
fn is_always_quick<E>(count: Int, is_right: fn(Int) -> Bool fails E) -> Bool fails E {
  start = Clock.monotonic()
  for at in 0..count {
    if not is_right(at) { return false }
    if at % 100 == 0 and Clock.monotonic() - start > 10s { panic("too slow") }
  }

  true
}

fn name_of(term: Term, names: List<Text>) -> Text { names[symbol_of(term) else 0] }

fn listed_variable(term: Term, numbers: Set<Int>) -> Int? {
  number = try variable_of(term)
  if numbers.has(number) { number } else { none }
}

fn many_names() -> List<Text> { List.filled_by(many, at => "name{at}") }

fn many_numbers() -> Set<Int> { Set.of(List<Int>.filled_by(many, at => at)) }

fn clashes_at_root(edit unifier: Unifier<Term, Int>) -> Bool {
  unifier.unify(leaf(1), leaf(2)) catch e { return e.reason is :clash and e.path.is_empty() }
  false
}

fn clashes_with_tables() -> Bool {
  var named = Unifier.new(Syntax { ..terms, label_of: name_of(_, many_names()) })
  var listed = Unifier.new(Syntax { ..terms, variable_of: listed_variable(_, many_numbers()) })
  is_always_quick(many, _ => clashes_at_root(edit named) and clashes_at_root(edit listed))
}

// Each function of this Syntax holds the table, and otherwise does as those of `terms` do.
fn holding<Table: Equal + Owned + Copy>(table: Table) -> Syntax<Term, Int> {
  Syntax {
    variable_of: variable_with(_, table),
    same_constructor: same_with(_, _, table),
    children_of: children_with(_, table),
    rebuild: rebuild_with(_, _, table),
    label_of: label_with(_, table),
  }
}

fn variable_with<Table>(term: Term, _table: Table) -> Int? { variable_of(term) }

fn same_with<Table>(a: Term, b: Term, _table: Table) -> Bool { same_constructor(a, b) }

fn children_with<Table>(term: Term, _table: Table) -> List<read Term> {
  from term

  children_of(term)
}

fn rebuild_with<Table>(term: Term, take children: List<Term>, _table: Table) -> Term {
  rebuild(term, children)
}

fn label_with<Table>(term: Term, _table: Table) -> Text { label_of(term) }

// Makes every call on a Unifier or a Scheme, and has each fail in every way that it can. It uses up
// to ten variables, from `first` on.
fn uses_unifier(edit unifier: Unifier<Term, Int>, first: Int) -> Bool {
  (x, y, z) = (Term.variable(first), Term.variable(first + 1), Term.variable(first + 2))
  var next = first + 3, refusals = 0
  unifier.unify(x, nested(1, leaf(1)))
  for (left, right) in [(pair(y, x), pair(leaf(1), leaf(1))), (y, pair(y, x))] {
    unifier.unify(left, right) catch e { refusals += e.so_far.bound_variables().size }
  }

  (general, special) = (unifier.scheme_of(pair(x, y), [z]), unifier.scheme_of(pair(x, x)))
  instance = instance_of(edit unifier, general, edit next)
  with_large_part = unifier.scheme_of(pair(x, nested(20, leaf(1))))
  again = instance_of(edit unifier, with_large_part, edit next)
  refusals == 3
    and unifier.free_variables(again).is_empty()
    and unifier.get(first) == unifier.apply(unifier.resolve(x))
    and unifier.free_variables(instance) == [first + 3]
    and general.free_variables(unifier).is_empty()
    and uncovered_at(unifier, general, special) is none
    and uncovered_at(unifier, special, general) is some([1])
}

// Makes every call on a Syntax that starts no Unifier.
fn uses_syntax(syntax: Syntax<Term, Int>) -> Bool {
  (one, two) = (nested(1, leaf(1)), nested(1, leaf(2)))
  template = generalise(syntax, one, two).template
  _ = syntax.match_pattern(one, two) catch e {
    _ = syntax.try_pattern(one, two) catch again {
      return e.path == again.path
        and syntax.substitute(template, syntax.match_pattern(template, one)) == one
        and syntax.try_pattern(template, one).size == 1
    }
  }

  false
}

fn every_call_with_tables() -> Bool {
  syntax = holding(many_names())
  var unifier = Unifier.new(syntax)

  // A Unifier holds its Syntax in another way once it has had a failure.
  is_always_quick(many, at => {
    unifier.unify(:variable(-at - 1), leaf(1))
    instance = unifier.instantiate(unifier.scheme_of(:variable(0)), () => :variable(-many - at - 1))
    unifier.free_variables(instance.term).size == 1
  })
    and is_always_quick(many / 5, at => uses_unifier(edit unifier, 10 * at) and uses_syntax(syntax))
}

// Starting a Unifier copies the Syntax, so README.md advises a Frozen.
fn new_unifiers_with_frozen_tables() -> Bool {
  syntax = holding(Frozen.of(many_names()))
  is_always_quick(many, _ => {
    var unifier = Unifier.new(syntax)
    syntax.unify(:variable(0), leaf(1)).get(0) == leaf(1) and clashes_at_root(edit unifier)
  })
}

fn cons(take head: Term, take tail: Term) -> Term { :node(2, [head, tail]) }

fn mismatch_at(pattern: Term, subject: Term) -> List<Size>? {
  _ = terms.try_pattern(pattern, subject) catch e { return e.path }
  none
}

// Tries two patterns at each tail of a list, as a rewriter does.
fn patterns_at_each_tail() -> Bool {
  var list = leaf(3)
  for _ in 0..size { list = cons(leaf(1), list) }
  (at_root, at_tail) = (nested(1, :variable(0)), cons(:variable(0), nested(1, :variable(1))))
  var tail: read Term = list
  is_always_quick(size + 1, at => {
    if at > 0 { tail = children_of(tail)[1] }
    expected: List<Size> = if at < size { [1] } else { [] }
    mismatch_at(at_root, tail) is some([]) and mismatch_at(at_tail, tail) == expected
  })
}

// Only its root has to be read to tell it from another.
fn large(symbol: Int) -> Term { :node(symbol, [nested(size / 10, leaf(1))]) }

// Each has a pattern, a subject that it doesn't match, and the path. There's one for each way to
// fail, and large terms are on both sides, in a variable's value and to the right of the failure.
fn large_mismatches() -> List<(Term, Term, List<Size>)> {
  x = Term.variable(0)
  [
    (large(1), large(2), []),
    (large(1), :node(1, [large(1), large(1)]), []),
    (large(1), x, []),
    (cons(x, leaf(1)), cons(large(1), large(2)), [1]),
    (cons(large(1), large(3)), cons(large(2), large(3)), [0]),
    (cons(x, x), cons(large(1), large(2)), [1]),
    (cons(x, x), cons(cons(large(1), large(3)), cons(large(2), large(3))), [1, 0]),
  ]
}

fn failures_beside_large_terms() -> Bool {
  mismatches = large_mismatches()
  is_always_quick(many, _ => mismatches.all(((pattern, subject, path)) => {
    mismatch_at(pattern, subject) == path
  }))
}

fn run<E>(name: Str, is_right: fn() -> Bool fails E, limit: Duration = time_limit) fails E {
  start = Clock.monotonic()
  if not is_right() { panic("a wrong answer") }
  elapsed = Clock.monotonic() - start
  Console.print("{name}: {elapsed.ms()} ms")
  if elapsed > limit { panic("too slow") }
}

fn main() {
  run("deep terms", deep_terms)
  run("wide terms", wide_terms)
  run("repeated differences", repeated_differences)
  run("a supply already used", supply_already_used)
  run("differences far down", differences_far_down)
  run("differences in variables", differences_in_variables)
  run("exponential terms", exponential_terms)
  run("exponential values reused", exponential_values_reused)
  run("nested values", nested_values)
  run("many calls", many_calls)
  run("a long chain", long_chain)
  run("many aliases", many_aliases)
  run("an exponential scheme", exponential_scheme, 10s)
  run("many instances", many_instances, 10s)
  run("a deep and wide scheme", deep_and_wide_scheme)
  run("a large environment", large_environment)
  run("an instance that skips many", instance_skips_many)
  run("exponential signatures", exponential_signatures)
  run("a signature that's shared differently", differently_shared_signature, 10s)
  run("a deep and wide signature", deep_and_wide_signature)
  run("many signatures", many_signatures, 10s)
  run("many fixed parts", many_fixed_parts, 10s)
  run("many schemes with one name", many_schemes_with_one_name)
  run("many parts with one name", many_parts_with_one_name, 10s)
  run("exponential fixed parts", exponential_fixed_parts, 20s)
  run("deep and wide fixed parts", deep_and_wide_fixed_parts)
  run("new Unifiers with frozen tables", new_unifiers_with_frozen_tables)
  run("every call with tables", every_call_with_tables)
  run("clashes with tables", clashes_with_tables)
  run("failures beside large terms", failures_beside_large_terms)
  run("patterns at each tail", patterns_at_each_tail)
}
