// Terms whose nodes hold a source line, which makes `==` the wrong way to compare them.

import random
import unify { NoUnifier, Syntax, Unifier }
import ./samples { random_pair }
import ./supplies { Supply }
import ./terms { Term }

type Form = hole(Int, Int) | number(F64, Int) | sum(List<Form>, Int)

const forms: Syntax<Form, Int> = Syntax { variable_of, same_constructor, children_of, rebuild }

fn variable_of(form: Form) -> Int? {
  if form is :hole(id, _) { id } else { none }
}

fn same_constructor(a: Form, b: Form) -> Bool {
  if a is :number(x, _) and b is :number(y, _) {
    x == y
  } else {
    a is :sum(_, _) and b is :sum(_, _)
  }
}

fn children_of(form: Form) -> List<read Form> {
  if form is :sum(parts, _) { parts.map(part => part) } else { [] }
}

fn rebuild(form: Form, take children: List<Form>) -> Form {
  if form is :sum(_, line) { :sum(children, line) } else { form }
}

fn doubled(value: F64, line: Int) -> Form {
  :sum([:number(value, line), :number(value, line + 1)], line)
}

test "what same_constructor ignores makes no difference" {
  pattern = Form.sum([:hole(0, 1), :hole(0, 1)], 1)
  expect forms.unify(pattern, doubled(0.5, 10)).get(0) == :number(0.5, 10)
  expect forms.match_pattern(pattern, doubled(0.5, 10)).get(0) == :number(0.5, 10)
  expect forms.generalise(doubled(0.5, 1), doubled(2.5, 20), () => :hole(0, 1)).template == pattern
  expect forms.generalise(doubled(0.5, 1), doubled(0.5, 20), () => :hole(0, 1)).template
    == doubled(0.5, 1)
}

// The claims can't tell these nodes apart, since they go by `same_constructor`.
test "each node that's rebuilt keeps its own line" {
  (pattern, value) = (Form.sum([:sum([:hole(0, 1)], 2), :hole(1, 1)], 1), doubled(0.5, 10))
  expected = Form.sum([:sum([value], 2), :hole(1, 1)], 1)
  expect forms.unify(:hole(0, 1), value).apply(pattern) == expected
  expect forms.substitute(pattern, forms.match_pattern(:hole(0, 1), value)) == expected
}

test "each occurrence of a free variable keeps its own line" {
  form = Form.sum([:hole(0, 2), :hole(0, 3)], 1)
  expect Unifier.new(forms).apply(form) == form
  expect forms.unify(:hole(1, 9), form).get(1) == form
}

// Returns a form of the same shape, with each node on a line of its own.
fn numbered(term: Term, edit line: Int) -> Form {
  line += 1
  own_line = line
  match term {
    :variable(name) => :hole(name[0], own_line)
    :node(name, []) => :number(F64(name[0]), own_line)
    :node(_, children) => :sum(children.map(child => numbered(child, edit line)), own_line)
  }
}

fn random_forms(edit rng: random.Rng, edit line: Int) -> (Form, Form) {
  (left, right) = random_pair(edit rng)
  (numbered(left, edit line), numbered(right, edit line))
}

// Replaces the holes that have a value, and leaves every other node as it is.
fn filled(form: Form, values: Map<Int, Form>) -> Form {
  match form {
    :hole(id, _) => values.get(id) else form
    :number(_, _) => form
    :sum(parts, line) => :sum(parts.map(part => filled(part, values)), line)
  }
}

fn values_of(unifier: Unifier<Form, Int>) -> Map<Int, Form> {
  Map.of(unifier.bound_variables(), id => (id, unifier.get(id) else panic("it's bound")))
}

test "substituting changes nothing but the bound variables" (seed: Int) {
  var rng = random.new(seed), line = 0, unifier = Unifier.new(forms)
  for _ in 0..5 {
    (left, right) = random_forms(edit rng, edit line)
    unifier.unify(left, right) catch _ {}
    values = values_of(unifier)
    for form in [left, right] {
      expect unifier.apply(form) == filled(form, values)
      expect forms.substitute(form, values) == filled(form, values)
    }
  }
}

test "a variable that would contain itself is reported with the line at the path" {
  left = Form.sum([:hole(0, 2), :hole(0, 3)], 1)
  right = Form.sum([:hole(0, 5), :sum([:hole(0, 7)], 6)], 4)
  expect forms.unify(left, right) fails NoUnifier { path: [1], left: :hole(0, 3), .. }
}

// Returns none if the path goes through a variable.
fn written_at(form: Form, path: [Size]) -> Form? {
  [index, ..] = path else return form
  :sum(parts, _) = form else return none
  written_at(parts[index], path[1..])
}

test "a failure has the very nodes at its path, unless a bound variable is there" (seed: Int) {
  var rng = random.new(seed), line = 0, unifier = Unifier.new(forms)
  for _ in 0..20 {
    if rng.below(2) == 0 { unifier = Unifier.new(forms) }
    (left, right) = random_forms(edit rng, edit line)
    unifier.unify(left, right) catch e {
      for (whole, reported) in [(left, e.left), (right, e.right)] {
        if written_at(whole, e.path) is some(part) and e.so_far.resolve(part) == part {
          expect reported == part
        }
      }
    }
  }
}

// No form in these tests has a negative hole.
fn new_holes() -> Supply<Form> { Supply { variable_for: negative_hole } }

fn negative_hole(number: Int) -> Form { :hole(-number, 0) }

test "an instance has the lines of its body, whatever has been unified since" (seed: Int) {
  var rng = random.new(seed), line = 0, unifier = Unifier.new(forms), supply = new_holes()
  for _ in 0..5 {
    (left, right) = random_forms(edit rng, edit line)
    (scheme, body) = (unifier.scheme_of(left), unifier.apply(left))
    unifier.unify(left, right) catch _ {}
    instance = unifier.instantiate(scheme, () => supply.next())

    expect unifier.apply(instance.term) == filled(body, instance.fresh)

    unifier.unify(right, instance.term) catch _ {}
    expect unifier.apply(instance.term) == unifier.apply(filled(body, instance.fresh))
  }
}

test "a part that wasn't a variable's value keeps its lines, though the Unifier has an equal one" {
  count = each(2, 50)
  var unifier = Unifier.new(forms), supply = new_holes()
  for line in [100, 200] {
    fixed = Form.sum(List.filled_by(count, at => :number(0.5, line + at)), line)

    // It's the whole term, a part of it, or a part of a value that has a quantified variable.
    unifier.unify(:hole(line, 1), :sum([fixed, :hole(0, 2)], 3))
    for form in [fixed, :sum([:hole(0, 4), fixed], 5), :hole(line, 6)] {
      instance = unifier.instantiate(unifier.scheme_of(form), () => supply.next())

      expect unifier.apply(instance.term) == filled(unifier.apply(form), instance.fresh)
    }
  }
}
