// The shape of some terms, with nothing of the user's types in it. A node is known by its position
// in a list.

// A constructor's children are next to each other, after it. A variable has none, and `first_use`
// is the one node that stands for all of its occurrences.
pub data Node { first_child: Size = 0, child_count: Size = 0, first_use: Size? = none }

pub fn Node.is_variable(self) -> Bool { @first_use is not none }

// Whether this can be node `at` of a list of this size.
pub fn Node.fits(self, at: Size, size: Size) -> Bool {
  @first_child + @child_count <= size
    and (@child_count == 0 or (at < @first_child and @first_use is none))
    and (@first_use is not some(first) or first <= at)
}

pub type Nodes = List<Node> where every at in 0..it.size { it[at].fits(at, it.size) }

// A link from each node to one that it stands for, or else to itself.
pub type Links = List<Size> where it.all(link => link < it.size)

// A variable's first use, and the node that it stands for, which may hold other bound variables.
pub data Binding { variable: Size, value: Size }

pub fn are_within(bindings: [Binding], size: Size) -> Bool {
  bindings.all(binding => binding.variable < size and binding.value < size)
}

pub fn links_of(nodes: Nodes, bindings: [Binding]) -> Links {
  require are_within(bindings, nodes.size)
  claim result.size == nodes.size
  claim every ids: List<Int> {
    if names_variables(ids, nodes) and satisfies(ids, bindings) { respects(ids, result) }
  }

  var links: Links = List<Size>.filled_by(nodes.size, at => nodes[at].first_use else at)
  for binding in bindings { links[binding.variable] = binding.value }
  links
}

// Returns the node where the links from `start` end, and halves the way there for the next call.
pub fn follow(edit links: Links, start: Size) -> Size {
  require start < links.size
  claim links.size == old links.size and result < links.size
  claim every ids: List<Int> {
    if respects(ids, old links) { respects(ids, links) and equal(ids, start, result) }
  }

  var at = start
  while links[at] != at {
    links[at] = links[links[at]]
    at = links[at]
  }

  at
}

// Orders the nodes so that each comes before its children and what it stands for. Returns none if
// there's no such order, which is when the bindings make a variable contain itself.
pub fn parents_first(nodes: Nodes, bindings: [Binding]) -> List<Size>? {
  require are_within(bindings, nodes.size)
  claim if result is some(order) { order.all(at => at < nodes.size) }

  links = links_of(nodes, bindings)
  var parent_counts = List.filled(nodes.size, 0)
  for at in 0..nodes.size {
    for_each_below(nodes, links, at, below => parent_counts[below] += 1)
  }

  var order = List<Size>(), done = 0
  for at, count in parent_counts {
    if count == 0 { order.push(at) }
  }

  while done < order.size {
    invariant order.all(at => at < nodes.size)

    for_each_below(nodes, links, order[done], below => {
      parent_counts[below] -= 1
      if parent_counts[below] == 0 { order.push(below) }
    })

    done += 1
  }

  if order.size == nodes.size { order } else { none }
}

inline fn for_each_below(nodes: Nodes, links: Links, at: Size, visit: fn(Size)) {
  if links[at] != at { visit(links[at]) }
  for index in 0..nodes[at].child_count { visit(nodes[at].first_child + index) }
}

// The claims describe a substitution by `ids`, which numbers the nodes. Two nodes have the same
// number just when the substitution turns them into equal terms.

pub spec fn equal(ids: [Int], a: Int, b: Int) -> Bool { ids.get(a) == ids.get(b) }

// All the occurrences of a variable are equal.
pub spec fn names_variables(ids: [Int], nodes: [Node]) -> Bool {
  every at, node in nodes {
    if node.first_use is some(first) { equal(ids, at, first) }
  }
}

pub spec fn satisfies(ids: [Int], bindings: [Binding]) -> Bool {
  every binding in bindings { equal(ids, binding.variable, binding.value) }
}

pub spec fn respects(ids: [Int], links: [Size]) -> Bool {
  every at, link in links { equal(ids, at, link) }
}
