#!/bin/sh
# Runs the examples in README.md, as the tests of a new project that adds the package.
set -eu

package=$(pwd)
project=$(mktemp -d)
trap 'rm -rf "$project"' EXIT
cd "$project"
stet new app tool empty
cd app
stet add "$package" scope/unify
awk '/^```/ { inside = ($0 == "```stet"); print ""; next } inside' "$package/README.md" \
  > src/examples.tests
stet test src/examples.tests
