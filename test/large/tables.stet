// Syntaxes whose functions hold large tables, which the calls shouldn't copy.

part of large

fn run_tables() {
  run("clashes with tables", clashes_with_tables, 10s)
  run("every call with tables", every_call_with_tables, 10s)
  run("new Unifiers with frozen tables", new_unifiers_with_frozen_tables, 10s)
}

fn name_of(term: Term, names: List<Text>) -> Text { names[symbol_of(term) else 0] }

fn listed_variable(term: Term, numbers: Set<Int>) -> Int? {
  number = try variable_of(term)
  if numbers.has(number) { number } else { none }
}

fn many_names() -> List<Text> { List.filled_by(many, at => "name{at}") }

fn many_numbers() -> Set<Int> { Set.of(List<Int>.filled_by(many, at => at)) }

fn clashes_at_root(edit unifier: Unifier<Term, Int>) -> Bool {
  unifier.unify(leaf(1), leaf(2)) catch e { return e.reason is :clash and e.path.is_empty() }
  false
}

fn clashes_with_tables(check: Check) {
  var named = Unifier.new(Syntax { ..terms, label_of: name_of(_, many_names()) })
  var listed = Unifier.new(Syntax { ..terms, variable_of: listed_variable(_, many_numbers()) })
  for _ in 0..many {
    check.that("the leaves clash with a table of names", clashes_at_root(edit named))
    check.that("the leaves clash with a table of variables", clashes_at_root(edit listed))
  }
}

// Each function of this Syntax holds the table, and otherwise does as those of `terms` do.
fn holding<Table: Equal + Owned + Copy>(table: Table) -> Syntax<Term, Int> {
  Syntax {
    variable_of: variable_with(_, table),
    same_constructor: same_with(_, _, table),
    children_of: children_with(_, table),
    rebuild: rebuild_with(_, _, table),
    label_of: label_with(_, table),
  }
}

fn variable_with<Table>(term: Term, _table: Table) -> Int? { variable_of(term) }

fn same_with<Table>(a: Term, b: Term, _table: Table) -> Bool { same_constructor(a, b) }

fn children_with<Table>(term: Term, _table: Table) -> List<read Term> {
  from term

  children_of(term)
}

fn rebuild_with<Table>(term: Term, take children: List<Term>, _table: Table) -> Term {
  rebuild(term, children)
}

fn label_with<Table>(term: Term, _table: Table) -> Text { label_of(term) }

// Makes every call on a Unifier or a Scheme, and has each fail in every way that it can. It uses up
// to ten variables, from `first` on.
fn Check.use_unifier(self, edit unifier: Unifier<Term, Int>, first: Int) {
  (x, y, z) = (Term.variable(first), Term.variable(first + 1), Term.variable(first + 2))
  var next = first + 3, refusals = 0
  unifier.unify(x, nested(1, leaf(1)))
  for (left, right) in [(pair(y, x), pair(leaf(1), leaf(1))), (y, pair(y, x))] {
    unifier.unify(left, right) catch e { refusals += e.so_far.bound_variables().size }
  }

  (general, special) = (unifier.scheme_of(pair(x, y), [z]), unifier.scheme_of(pair(x, x)))
  instance = instance_of(edit unifier, general, edit next)
  with_large_part = unifier.scheme_of(pair(x, nested(20, leaf(1))))
  again = instance_of(edit unifier, with_large_part, edit next)
  @that("the two failures have three bindings", refusals == 3)
  @that("a fixed instance has no free variable", unifier.free_variables(again).is_empty())
  @that(
    "get agrees with apply and resolve",
    unifier.get(first) == unifier.apply(unifier.resolve(x)),
  )
  @that("the instance has its fresh variable", unifier.free_variables(instance) == [first + 3])
  @that("the scheme has no free variable", general.free_variables(unifier).is_empty())
  @that("the special scheme is covered", uncovered_at(unifier, general, special) is none)
  @that("the general one isn't", uncovered_at(unifier, special, general) is some([1]))
}

// Makes every call on a Syntax that starts no Unifier.
fn Check.use_syntax(self, syntax: Syntax<Term, Int>) {
  (one, two) = (nested(1, leaf(1)), nested(1, leaf(2)))
  template = generalise(syntax, one, two).template
  var paths = List<List<Size>>()
  _ = syntax.match_pattern(one, two) catch e { paths.push(e.path) }
  _ = syntax.try_pattern(one, two) catch e { paths.push(e.path) }
  @that("both matches fail at one path", paths is [a, b] and a == b)

  bindings = syntax.match_pattern(template, one)
  @that("matching gives the subject", syntax.substitute(template, bindings) == one)
  @that("the template has one variable", syntax.try_pattern(template, one).size == 1)
}

fn every_call_with_tables(check: Check) {
  syntax = holding(many_names())
  var unifier = Unifier.new(syntax)

  // This loop has no failure, since a Unifier holds its Syntax in another way after the first one.
  for at in 0..many {
    unifier.unify(:variable(-at - 1), leaf(1))
    instance = unifier.instantiate(unifier.scheme_of(:variable(0)), () => :variable(-many - at - 1))
    check.that("an instance has one variable", unifier.free_variables(instance.term).size == 1)
  }

  for at in 0..many / 5 {
    check.use_unifier(edit unifier, 10 * at)
    check.use_syntax(syntax)
  }
}

// Starting a Unifier copies the Syntax, so README.md advises a Frozen.
fn new_unifiers_with_frozen_tables(check: Check) {
  syntax = holding(Frozen.of(many_names()))
  for _ in 0..many {
    var unifier = Unifier.new(syntax)
    check.that("a one-off call binds X0", syntax.unify(:variable(0), leaf(1)).get(0) == leaf(1))
    check.that("the leaves clash in a new Unifier", clashes_at_root(edit unifier))
  }
}
