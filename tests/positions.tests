// Terms whose nodes hold a source line, which makes `==` the wrong way to compare them.

import unify { Syntax, Unifier }

type Form = hole(Int, Int) | number(F64, Int) | sum(List<Form>, Int)

const forms: Syntax<Form, Int> = Syntax { variable_of, same_constructor, children_of, rebuild }

fn variable_of(form: Form) -> Int? {
  if form is :hole(id, _) { id } else { none }
}

fn same_constructor(a: Form, b: Form) -> Bool {
  if a is :number(x, _) and b is :number(y, _) {
    x == y
  } else {
    a is :sum(_, _) and b is :sum(_, _)
  }
}

fn children_of(form: Form) -> List<read Form> {
  if form is :sum(parts, _) { parts.map(part => part) } else { [] }
}

fn rebuild(form: Form, take children: List<Form>) -> Form {
  if form is :sum(_, line) { :sum(children, line) } else { form }
}

fn doubled(value: F64, line: Int) -> Form {
  :sum([:number(value, line), :number(value, line + 1)], line)
}

test "what same_constructor ignores makes no difference" {
  pattern = Form.sum([:hole(0, 1), :hole(0, 1)], 1)
  expect forms.unify(pattern, doubled(0.5, 10)).get(0) == :number(0.5, 10)
  expect forms.match_pattern(pattern, doubled(0.5, 10)).get(0) == :number(0.5, 10)
  expect forms.generalise(doubled(0.5, 1), doubled(2.5, 20), () => :hole(0, 1)).template == pattern
  expect forms.generalise(doubled(0.5, 1), doubled(0.5, 20), () => :hole(0, 1)).template
    == doubled(0.5, 1)
}

// The claims can't tell these nodes apart, since they go by `same_constructor`.
test "each node that's rebuilt keeps its own line" {
  (pattern, value) = (Form.sum([:sum([:hole(0, 1)], 2), :hole(1, 1)], 1), doubled(0.5, 10))
  expected = Form.sum([:sum([value], 2), :hole(1, 1)], 1)
  expect forms.unify(:hole(0, 1), value).apply(pattern) == expected
  expect forms.substitute(pattern, forms.match_pattern(:hole(0, 1), value)) == expected
}

test "each occurrence of a free variable keeps its own line" {
  form = Form.sum([:hole(0, 2), :hole(0, 3)], 1)
  expect Unifier.new(forms).apply(form) == form
  expect forms.unify(:hole(1, 9), form).get(1) == form
}
