#!/bin/sh
# Does as README.md says: runs its commands and its first program, compares what that prints, and
# runs its other examples as tests. One more test tries the page's named fields in every order.
set -eu

package=$(pwd)
project=$(mktemp -d)
trap 'rm -rf "$project"' EXIT
cd "$project"
ln -s "$package" unify

# Prints the page's blocks in the language $1, from number $2 to number $3.
blocks() {
  awk -v fence="\`\`\`$1" -v first="$2" -v last="$3" '
    /^```/ {
      inside = $0 == fence && ++count >= first && count <= last
      if (inside && count > first) print ""
      next
    }
    inside
  ' "$package/README.md"
}

eval "$(blocks sh 1 1)"
blocks stet 1 1 > src/main.stet
eval "$(blocks sh 2 2)" > ../printed
blocks text 1 1 | diff - ../printed

blocks stet 2 99 > src/main.tests
cat >> src/main.tests <<'END'

type Field = user | status | code | host

// Each field gets a value of its own, so a swap can't go unseen.
fn written(order: [Field], value_of: fn(Field) -> Message) -> Message {
  record((order + Field.all).map(field => (field.name, value_of(field))))
}

test "no call swaps the named fields, in any two orders" (one: List<Field>, other: List<Field>) {
  pattern = written(one, field => :blank(field.name))
  subject = written(other, field => :number(Int(field)))
  (bindings, unifier) = (messages.match_pattern(pattern, subject), messages.unify(subject, pattern))
  for field in Field.all {
    expect bindings[field.name] == :number(Int(field))
    expect unifier.get(field.name) == :number(Int(field))
  }

  expect messages.substitute(pattern, bindings) == subject and unifier.apply(pattern) == subject

  reordered = written(one, field => :number(Int(field)))
  expect messages.generalise(reordered, subject, () => :blank("V")).template == subject
}
END
stet test
