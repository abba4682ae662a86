#!/bin/sh
# Runs the examples in README.md, as the tests of a new project that adds the package. One more
# test tries the page's named fields in every order.
set -eu

package=$(pwd)
project=$(mktemp -d)
trap 'rm -rf "$project"' EXIT
cd "$project"
stet new app tool empty
cd app
stet add "$package" scope/unify
awk '/^```/ { inside = ($0 == "```stet"); print ""; next } inside' "$package/README.md" \
  > src/examples.tests
cat >> src/examples.tests <<'END'
type Field = user | status | code | host

// Each field gets a value of its own, so a swap can't go unseen.
fn written(order: [Field], value_of: fn(Field) -> Message) -> Message {
  record((order + Field.all).map(field => (field.name, value_of(field))))
}

test "no call swaps the named fields, in any two orders" (one: List<Field>, other: List<Field>) {
  pattern = written(one, field => :blank(field.name))
  subject = written(other, field => :number(Int(field)))
  (bindings, unifier) = (messages.match_pattern(pattern, subject), messages.unify(subject, pattern))
  for field in Field.all {
    expect bindings[field.name] == :number(Int(field))
    expect unifier.get(field.name) == :number(Int(field))
  }

  expect messages.substitute(pattern, bindings) == subject and unifier.apply(pattern) == subject

  reordered = written(one, field => :number(Int(field)))
  expect messages.generalise(reordered, subject, () => :blank("V")).template == subject
}
END
stet test src/examples.tests
