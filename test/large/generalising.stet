// Generalising terms that have many differences, or many variables to skip.

part of large

fn run_generalising() {
  run("repeated differences", repeated_differences)
  run("a supply already used", supply_already_used)
  run("differences far down", differences_far_down, 10s)
  run("differences in variables", differences_in_variables, 10s)
}

// The supply gives the variables 0, 1 and so on.
fn generalise(syntax: Syntax<Term, Int>, left: Term, right: Term) -> Generalisation<Term, Int> {
  var count = 0
  syntax.generalise(left, right, () => {
    count += 1
    :variable(count - 1)
  })
}

// Without labels this is quadratic, so it's smaller than the others. Each difference comes twice.
fn repeated_differences(check: Check) {
  count = 3000
  found =
    generalise(unlabelled, row(2 * count, at => leaf(at % count)), row(2 * count, _ => leaf(-1)))

  expected = row(2 * count, at => :variable(at % count))
  check.that("equal differences have one variable", found.template == expected)
}

// The supply starts with every variable that the terms have, as when a template is used again.
fn supply_already_used(check: Check) {
  variables = wide(at => :variable(at))
  found = generalise(terms, :node(0, [variables, leaf(1)]), :node(0, [variables, leaf(2)]))
  expected = Term.node(0, [variables, :variable(size)])
  check.that("the difference has the first new variable", found.template == expected)
}

// With labels, `many` unequal differences have to be quick, on either side.
fn Check.are_told_apart(self, difference_at: fn(Int) -> Term) {
  (varied, constants) = (row(many, difference_at), row(many, _ => leaf(-1)))
  template = row(many, at => :variable(at))
  @that(
    "each on the left has a variable",
    generalise(terms, varied, constants).template == template,
  )
  @that("each on the right has one", generalise(terms, constants, varied).template == template)
}

fn differences_far_down(check: Check) { check.are_told_apart(at => nested(3, leaf(at + 1))) }

fn differences_in_variables(check: Check) {
  check.are_told_apart(at => nested(1, :variable(many + at)))
}
