// Generalising terms that have many differences, or many variables to skip.

part of large

fn run_generalising() {
  run("repeated differences", repeated_differences)
  run("a supply already used", supply_already_used)
  run("differences far down", differences_far_down)
  run("differences in variables", differences_in_variables)
}

// The supply gives the variables 0, 1 and so on.
fn generalise(syntax: Syntax<Term, Int>, left: Term, right: Term) -> Generalisation<Term, Int> {
  var count = 0
  syntax.generalise(left, right, () => {
    count += 1
    :variable(count - 1)
  })
}

// Without labels this is quadratic, so it's smaller than the others. Each difference comes twice.
fn repeated_differences() -> Bool {
  count = 3000
  found =
    generalise(unlabelled, row(2 * count, at => leaf(at % count)), row(2 * count, _ => leaf(-1)))

  found.template == row(2 * count, at => :variable(at % count))
}

// The supply starts with every variable that the terms have, as when a template is used again.
fn supply_already_used() -> Bool {
  variables = wide(at => :variable(at))
  found = generalise(terms, :node(0, [variables, leaf(1)]), :node(0, [variables, leaf(2)]))
  found.template == :node(0, [variables, :variable(size)])
}

// With labels, `many` unequal differences have to take well under 10 s, on either side.
fn are_told_apart_quickly(difference_at: fn(Int) -> Term) -> Bool {
  (varied, constants) = (row(many, difference_at), row(many, _ => leaf(-1)))
  start = Clock.monotonic()
  (one_way, other_way) =
    (generalise(terms, varied, constants), generalise(terms, constants, varied))
  if Clock.monotonic() - start > 10s { panic("too slow") }
  template = row(many, at => :variable(at))
  one_way.template == template and other_way.template == template
}

fn differences_far_down() -> Bool { are_told_apart_quickly(at => nested(3, leaf(at + 1))) }

fn differences_in_variables() -> Bool {
  are_told_apart_quickly(at => nested(1, :variable(many + at)))
}
