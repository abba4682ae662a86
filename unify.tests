// What a caller can only see by timing it. The other tests are in tests/.

// Returns the most bindings that `resolve` and `apply` have to follow for any one variable.
fn longest_chain(unifier: Unifier<Tree, Int>) -> Int {
  var longest = 0
  for start in unifier.bound_variables() {
    var length = 0, current: read Tree = Tree.variable(start)
    while current is :variable(name) and unifier.bindings.get(name) is some(value) {
      length += 1
      current = value
    }

    longest = max(longest, length)
  }

  longest
}

test "a list's items can all be given one type without making a long chain" {
  var unifier = Unifier.new(trees)
  for item in 1..1000 { unifier.unify(:variable(0), :variable(item)) }
  expect longest_chain(unifier) <= 12
}

test "using each of a type's aliases doesn't make a chain of them" {
  int = Tree.node(0, [])
  var unifier = trees.unify(:variable(0), int)
  for alias in 1..1000 { unifier.unify(:variable(alias), :variable(0)) }
  for alias in 1..1000 { unifier.unify(:variable(alias), int) }
  expect longest_chain(unifier) <= 2
}
