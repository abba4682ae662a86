// Syntaxes whose functions hold large tables, which the calls shouldn't copy.

part of large

fn run_tables() {
  run("clashes with tables", clashes_with_tables)
  run("every call with tables", every_call_with_tables)
  run("new Unifiers with frozen tables", new_unifiers_with_frozen_tables)
}

fn name_of(term: Term, names: List<Text>) -> Text { names[symbol_of(term) else 0] }

fn listed_variable(term: Term, numbers: Set<Int>) -> Int? {
  number = try variable_of(term)
  if numbers.has(number) { number } else { none }
}

fn many_names() -> List<Text> { List.filled_by(many, at => "name{at}") }

fn many_numbers() -> Set<Int> { Set.of(List<Int>.filled_by(many, at => at)) }

fn clashes_at_root(edit unifier: Unifier<Term, Int>) -> Bool {
  unifier.unify(leaf(1), leaf(2)) catch e { return e.reason is :clash and e.path.is_empty() }
  false
}

fn clashes_with_tables() -> Bool {
  var named = Unifier.new(Syntax { ..terms, label_of: name_of(_, many_names()) })
  var listed = Unifier.new(Syntax { ..terms, variable_of: listed_variable(_, many_numbers()) })
  is_always_quick(many, _ => clashes_at_root(edit named) and clashes_at_root(edit listed))
}

// Each function of this Syntax holds the table, and otherwise does as those of `terms` do.
fn holding<Table: Equal + Owned + Copy>(table: Table) -> Syntax<Term, Int> {
  Syntax {
    variable_of: variable_with(_, table),
    same_constructor: same_with(_, _, table),
    children_of: children_with(_, table),
    rebuild: rebuild_with(_, _, table),
    label_of: label_with(_, table),
  }
}

fn variable_with<Table>(term: Term, _table: Table) -> Int? { variable_of(term) }

fn same_with<Table>(a: Term, b: Term, _table: Table) -> Bool { same_constructor(a, b) }

fn children_with<Table>(term: Term, _table: Table) -> List<read Term> {
  from term

  children_of(term)
}

fn rebuild_with<Table>(term: Term, take children: List<Term>, _table: Table) -> Term {
  rebuild(term, children)
}

fn label_with<Table>(term: Term, _table: Table) -> Text { label_of(term) }

// Makes every call on a Unifier or a Scheme, and has each fail in every way that it can. It uses up
// to ten variables, from `first` on.
fn uses_unifier(edit unifier: Unifier<Term, Int>, first: Int) -> Bool {
  (x, y, z) = (Term.variable(first), Term.variable(first + 1), Term.variable(first + 2))
  var next = first + 3, refusals = 0
  unifier.unify(x, nested(1, leaf(1)))
  for (left, right) in [(pair(y, x), pair(leaf(1), leaf(1))), (y, pair(y, x))] {
    unifier.unify(left, right) catch e { refusals += e.so_far.bound_variables().size }
  }

  (general, special) = (unifier.scheme_of(pair(x, y), [z]), unifier.scheme_of(pair(x, x)))
  instance = instance_of(edit unifier, general, edit next)
  with_large_part = unifier.scheme_of(pair(x, nested(20, leaf(1))))
  again = instance_of(edit unifier, with_large_part, edit next)
  refusals == 3
    and unifier.free_variables(again).is_empty()
    and unifier.get(first) == unifier.apply(unifier.resolve(x))
    and unifier.free_variables(instance) == [first + 3]
    and general.free_variables(unifier).is_empty()
    and uncovered_at(unifier, general, special) is none
    and uncovered_at(unifier, special, general) is some([1])
}

// Makes every call on a Syntax that starts no Unifier.
fn uses_syntax(syntax: Syntax<Term, Int>) -> Bool {
  (one, two) = (nested(1, leaf(1)), nested(1, leaf(2)))
  template = generalise(syntax, one, two).template
  _ = syntax.match_pattern(one, two) catch e {
    _ = syntax.try_pattern(one, two) catch again {
      return e.path == again.path
        and syntax.substitute(template, syntax.match_pattern(template, one)) == one
        and syntax.try_pattern(template, one).size == 1
    }
  }

  false
}

fn every_call_with_tables() -> Bool {
  syntax = holding(many_names())
  var unifier = Unifier.new(syntax)

  // A Unifier holds its Syntax in another way once it has had a failure.
  is_always_quick(many, at => {
    unifier.unify(:variable(-at - 1), leaf(1))
    instance = unifier.instantiate(unifier.scheme_of(:variable(0)), () => :variable(-many - at - 1))
    unifier.free_variables(instance.term).size == 1
  })
    and is_always_quick(many / 5, at => uses_unifier(edit unifier, 10 * at) and uses_syntax(syntax))
}

// Starting a Unifier copies the Syntax, so README.md advises a Frozen.
fn new_unifiers_with_frozen_tables() -> Bool {
  syntax = holding(Frozen.of(many_names()))
  is_always_quick(many, _ => {
    var unifier = Unifier.new(syntax)
    syntax.unify(:variable(0), leaf(1)).get(0) == leaf(1) and clashes_at_root(edit unifier)
  })
}
