// The shape of some terms, with nothing of the user's types in it. A node is known by its position
// in a list.

// A constructor's children are next to each other, after it. A variable has none, and `first_use`
// is the one node that stands for all of its occurrences.
pub data Node { first_child: Size = 0, child_count: Size = 0, first_use: Size? = none }

pub fn Node.is_variable(self) -> Bool { @first_use is not none }

// Whether this can be node `at` of a list of this size.
pub fn Node.fits(self, at: Size, size: Size) -> Bool {
  @first_child + @child_count <= size
    and (@child_count == 0 or (at < @first_child and @first_use is none))
    and (@first_use is not some(first) or first <= at)
}

pub type Nodes = List<Node> where every at in 0..it.size { it[at].fits(at, it.size) }

// A link from each node to one that it stands for, or else to itself.
pub type Links = List<Size> where it.all(link => link < it.size)

// A variable's first use, and the node that it stands for, which may hold other bound variables.
pub data Binding { variable: Size, value: Size }

pub fn are_within(bindings: [Binding], size: Size) -> Bool {
  bindings.all(binding => binding.variable < size and binding.value < size)
}

pub fn links_of(nodes: Nodes, bindings: [Binding]) -> Links {
  require are_within(bindings, nodes.size)
  claim result.size == nodes.size
  claim if binds_variables(nodes, bindings) { are_links_of(result, nodes, bindings) }
  claim every ids: List<Int> {
    if names_variables(ids, nodes) and satisfies(ids, bindings) { respects(ids, result) }
  }

  var links: Links = List<Size>.filled_by(nodes.size, at => nodes[at].first_use else at)
  for binding in bindings { links[binding.variable] = binding.value }

  links
}

// Returns the node where the links from `start` end, and links each node on the way straight to it.
pub fn follow(edit links: Links, start: Size) -> Size {
  require start < links.size
  claim terminates
  claim links.size == old links.size and result < links.size
  claim links[start] == result and links[result] == result
  claim every at in 0..links.size {
    (links[at] == at) == ((old links)[at] == at)
      and (links[at] == (old links)[at] or links[at] == result)
  }

  claim every ids: List<Int> { respects(ids, links) == respects(ids, old links) }
  claim every members: List<Bool> {
    if stay_among(members, old links) { stay_among(members, links) }
  }

  var end = start, length: Size = 0
  spec var way: List<Size> = [start]
  while links[end] != end {
    invariant length < links.size
      and way.size == length + 1
      and way[0] == start
      and way[length] == end
    invariant every step in 0..length {
      links.get(way[step]) == way[step + 1] and way[step] != way[step + 1]
    }

    decreases links.size - length

    if length + 1 == links.size { panic("links have no cycle") }
    end = links[end]
    length += 1
    spec way = way + [end]
  }

  var at = start
  for step in 0..length {
    invariant links.size == (old links).size
      and links[end] == end
      and (at == end or at == way[step])
    invariant (step == 0 and at == start) or links[start] == end
    invariant every other in 0..links.size {
      links[other] == (old links)[other] or (links[other] == end and (old links)[other] != other)
    }

    prove every members: List<Bool> {
      if stay_among(members, old links) and members[way[step]] { members[end] }
    } by {
      way_stays_among(members, old links, way, step)
    }

    spec before = links
    spec here = at
    next = links[at]
    links[at] = end
    at = next
    prove every ids: List<Int> {
      if respects(ids, before) { respects(ids, links) }
    } by {
      way_is_equal(ids, before, way, step)
    }

    prove every ids: List<Int> {
      if respects(ids, links) { respects(ids, before) }
    } by {
      way_is_equal(ids, links, way, step + 1)
      prove equal(ids, here, next)
    }
  }

  end
}

// Links each node straight to the constructor or the free variable that it stands for.
pub fn ends_of(nodes: Nodes, bindings: [Binding]) -> Links {
  spec is_valid = has_first_uses(nodes) and binds_variables(nodes, bindings)

  require are_within(bindings, nodes.size)
  claim result.size == nodes.size
  claim if is_valid { are_ends_of(result, nodes, bindings) }
  claim every ids: List<Int> {
    if is_valid and names_variables(ids, nodes) {
      satisfies(ids, bindings)
        == every binding in bindings { equal(ids, binding.variable, result[binding.variable]) }
    }
  }

  var links: Links = links_of(nodes, bindings)
  spec direct = links
  for at in 0..nodes.size {
    invariant every other in 0..nodes.size { (links[other] == other) == (direct[other] == other) }
    invariant every done in 0..at { links[links[done]] == links[done] }
    invariant every ids: List<Int> { respects(ids, links) == respects(ids, direct) }

    _ = follow(edit links, at)
  }

  // The ends are themselves a numbering that respects the links.
  spec ends = links.map(end => Int(end))
  prove respects(ends, links)
  prove respects(ends, direct)
  prove every at in 0..nodes.size { links[at] == links[direct[at]] }
  prove every ids: List<Int> {
    if is_valid
        and names_variables(ids, nodes)
        and every binding in bindings { equal(ids, binding.variable, links[binding.variable]) } {
      satisfies(ids, bindings)
    }
  } by {
    prove respects(ids, links)
  }

  links
}

proof fn way_is_equal(ids: [Int], links: [Size], way: [Size], from: Int) {
  require 0 <= from < way.size, respects(ids, links)
  require every step in 0..way.size - 1 {
    links.get(way[step]) == way[step + 1] or links.get(way[step]) == way[way.size - 1]
  }

  decreases way.size - from
  claim equal(ids, way[from], way[way.size - 1])

  if from + 1 < way.size { way_is_equal(ids, links, way, from + 1) }
}

proof fn way_stays_among(members: [Bool], links: [Size], way: [Size], from: Int) {
  require 0 <= from < way.size, stay_among(members, links), members.get(way[from]) == true
  require every step in 0..way.size - 1 { links.get(way[step]) == way[step + 1] }
  decreases way.size - from
  claim members.get(way[way.size - 1]) == true

  if from + 1 < way.size { way_stays_among(members, links, way, from + 1) }
}

// No link leads out of this set of nodes.
pub spec fn stay_among(members: [Bool], links: [Size]) -> Bool {
  members.size == links.size and every at, link in links {
    if members[at] { members.get(link) == true }
  }
}

// No two nodes have a child in common.
pub spec fn is_forest(nodes: [Node]) -> Bool {
  every at, node in nodes {
    node.child_count == 0 or every earlier in 0..at {
      nodes[earlier].first_child + nodes[earlier].child_count <= node.first_child
    }
  }
}

// A variable's first use is its own first use.
pub spec fn has_first_uses(nodes: [Node]) -> Bool {
  every node in nodes {
    if node.first_use is some(first) { first < nodes.size and nodes[first].first_use == first }
  }
}

// Each binding is of another variable, and none is to itself.
pub spec fn binds_variables(nodes: [Node], bindings: [Binding]) -> Bool {
  every index, binding in bindings {
    nodes.get(binding.variable) is some(node)
      and node.first_use == binding.variable
      and binding.value != binding.variable
      and every earlier in 0..index { bindings[earlier].variable != binding.variable }
  }
}

// A bound variable leads to its value, and any other occurrence of a variable to its first use.
pub spec fn are_links_of(links: [Size], nodes: [Node], bindings: [Binding]) -> Bool {
  links.size == nodes.size
    and (every binding in bindings { links.get(binding.variable) == binding.value })
    and every at in 0..nodes.size {
      links[at] == (nodes[at].first_use else at)
        or any binding in bindings { binding.variable == at }
    }
}

// A node has the same end as what it stands for, and is its own end just if it stands for nothing.
pub spec fn are_ends_of(ends: [Size], nodes: [Node], bindings: [Binding]) -> Bool {
  ends.size == nodes.size
    and (every binding in bindings {
      ends.get(binding.variable) == ends.get(binding.value)
        and ends.get(binding.variable) != binding.variable
    })
    and every at, node in nodes {
      first = node.first_use else at
      ends.get(ends[at]) == ends[at]
        and ends.get(first) == ends[at]
        and if first != at {
          ends[at] != at
        } else {
          ends[at] == at or any binding in bindings { binding.variable == at }
        }
    }
}

// The claims describe a substitution by `ids`, which numbers the nodes. Two nodes have the same
// number just when the substitution turns them into equal terms.

pub spec fn equal(ids: [Int], a: Int, b: Int) -> Bool { ids.get(a) == ids.get(b) }

// All the occurrences of a variable are equal.
pub spec fn names_variables(ids: [Int], nodes: [Node]) -> Bool {
  every at, node in nodes {
    if node.first_use is some(first) { equal(ids, at, first) }
  }
}

pub spec fn satisfies(ids: [Int], bindings: [Binding]) -> Bool {
  every binding in bindings { equal(ids, binding.variable, binding.value) }
}

pub spec fn respects(ids: [Int], links: [Size]) -> Bool {
  every at, link in links { equal(ids, at, link) }
}
