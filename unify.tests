// What a caller can only see by timing it. The other tests are in tests/.

// Returns the most bindings that `resolve` and `apply` have to follow for any one variable.
fn longest_chain(unifier: Unifier<Tree, Int>) -> Int {
  var longest = 0
  for start in unifier.bound_variables() {
    var length = 0, current: read Tree = Tree.variable(start)
    while current is :variable(name) and unifier.bindings.get(name) is some(value) {
      length += 1
      current = value
    }

    longest = max(longest, length)
  }

  longest
}

test "a list's items can all be given one type without making a long chain" {
  var unifier = Unifier.new(trees)
  for item in 1..1000 { unifier.unify(:variable(0), :variable(item)) }
  expect longest_chain(unifier) <= 12
}

test "using each of a type's aliases doesn't make a chain of them" {
  int = Tree.node(0, [])
  var unifier = trees.unify(:variable(0), int)
  for alias in 1..1000 { unifier.unify(:variable(alias), :variable(0)) }
  for alias in 1..1000 { unifier.unify(:variable(alias), int) }
  expect longest_chain(unifier) <= 2
}

// One side of each equation in a run of them.
type Side = first | this | next | mirrored | scattered | constant | list | pair

const run_size = 100

fn Side.tree(self, at: Int) -> Tree {
  match self {
    :first => :variable(0)
    :this => :variable(at)
    :next => :variable(at + 1)
    :mirrored => :variable(run_size - at)
    :scattered => :variable(at * 37 % run_size)
    :constant => :node(0, [])
    :list => :node(1, [:variable(run_size + at)])
    :pair => :node(2, [:variable(run_size + at), :variable(run_size + at + 1)])
  }
}

test "no runs of equations make a chain that's more than logarithmic" (runs: [(Side, Side); 4]) {
  var unifier = Unifier.new(trees)
  for (left, right) in runs {
    for at in 0..run_size {
      unifier.unify(left.tree(at), right.tree(at)) catch _ {}
    }

    expect longest_chain(unifier) <= unifier.bindings.size.bit_width() + 2
  }
}

// A call that binds several variables can jump over a count at which chains are shortened.
test "calls that each add several links don't make a long chain either" {
  links = each(2, 3, 7, 16)
  var unifier = trees.unify(:variable(-1), :variable(0))
  for call in 0..200 {
    first = call * links
    unifier.unify(
      :node(0, List.filled_by(links, at => :variable(first + at))),
      :node(0, List.filled_by(links, at => :variable(first + at + 1))),
    )
  }

  expect longest_chain(unifier) <= unifier.bindings.size.bit_width() + 2
}

// Here every count at which chains are shortened is reached by an instance's binding.
test "instances between the links don't make a long chain" {
  var unifier = trees.unify(:variable(-1), :node(0, [:variable(-2)])), supplied = -2
  scheme = unifier.scheme_of(:variable(-1))
  for at in 0..1000 {
    _ = unifier.instantiate(scheme, () => {
      supplied -= 1
      :variable(supplied)
    })

    unifier.unify(:variable(at), :variable(at + 1))
  }

  expect longest_chain(unifier) <= unifier.bindings.size.bit_width() + 2
}

test "an instance doesn't copy the chains that its scheme was made from" {
  var first = Unifier.new(trees), second = Unifier.new(trees)
  for at in 0..254 { first.unify(:variable(at), :variable(at + 1)) }
  first.unify(:variable(254), :node(0, []))
  _ = second.instantiate(first.scheme_of(:variable(0)), () => :variable(0))
  expect longest_chain(second) == 1
}
