// The occurs check, which finds out whether some bindings make a variable contain itself.

part proofs/cycles

import ./nodes {
  Binding, Links, Node, Nodes, are_within, binds_variables, has_first_uses, links_of,
}

// Returns how many bindings come before the one that first closes a cycle, or all if none does.
pub fn count_acyclic(nodes: Nodes, bindings: [Binding]) -> Size {
  spec is_valid = has_first_uses(nodes) and binds_variables(nodes, bindings)

  require are_within(bindings, nodes.size)
  claim terminates
  claim result <= bindings.size
  claim if is_valid { has_no_cycle(nodes, bindings[..result]) }
  claim if is_valid and bindings.get(result) is some(closing) {
    reaches(nodes, bindings[..result], closing.value, closing.variable)
  }

  if is_acyclic(nodes, bindings) { return bindings.size }

  proof if is_valid { terms_have_no_cycle(nodes, bindings[..0]) }
  var acyclic: Size = 0, cyclic = bindings.size
  while cyclic - acyclic > 1 {
    // The binding that closes the first cycle is between the two.
    invariant if is_valid {
      has_no_cycle(nodes, bindings[..acyclic]) and has_cycle(nodes, bindings[..cyclic])
    }

    middle = (acyclic + cyclic) / 2
    if is_acyclic(nodes, bindings[..middle]) { acyclic = middle } else { cyclic = middle }
  }

  proof if is_valid {
    no_cycle_is_found(nodes, bindings[..acyclic])
    closes_cycle(nodes, bindings[..acyclic], bindings[..cyclic], bindings[acyclic])
  }

  acyclic
}

fn is_acyclic(nodes: Nodes, bindings: [Binding]) -> Bool {
  require are_within(bindings, nodes.size)
  claim if binds_variables(nodes, bindings) {
    if result { has_no_cycle(nodes, bindings) } else { has_cycle(nodes, bindings) }
  }

  links = links_of(nodes, bindings)

  parents_first(nodes, links) is not none
}

// Orders the nodes so that each comes before those below it. Returns none if there's no such order.
pub fn parents_first(nodes: Nodes, links: Links) -> List<Size>? {
  require links.size == nodes.size
  claim terminates
  claim if result is some(order) { order.all(at => at < nodes.size) }
  claim if result is not none {
    any ranks: List<Int> { is_ranked(ranks, nodes, links) }
  }

  claim if result is none {
    any members: List<Bool> { is_knot(members, nodes, links) }
  }

  var parent_counts = count_parents(nodes, links)
  spec var is_waiting: List<Bool> = all_nodes(nodes)
  spec var ranks: List<Int> = nodes.map(_ => 0)

  var order = List<Size>()
  for at in 0..nodes.size {
    invariant order.all(listed => listed < at)
    invariant ranks.size == nodes.size and every rank in ranks { 0 <= rank <= order.size }
    invariant every rank, listed in order { ranks[listed] == rank and parent_counts[listed] == 0 }
    invariant every seen in 0..at {
      if parent_counts[seen] == 0 { order.get(ranks[seen]) == seen }
    }

    if parent_counts[at] == 0 {
      spec ranks[at] = order.size
      order.push(at)
    }
  }

  for done in 0..nodes.size {
    invariant done <= order.size and lists_the_ready(order, ranks, parent_counts)
    invariant is_waiting.size == nodes.size
      and is_waiting.count(waits => waits) == nodes.size - done
    invariant every at in 0..nodes.size {
      is_waiting[at] == (parent_counts[at] != 0 or ranks[at] >= done)
    }

    // A node's count is of the parents that are still to be taken from the order.
    invariant every at in 0..nodes.size {
      parent_counts[at] == parents_among(is_waiting, nodes, links, at, nodes.size)
    }

    invariant every above in 0..nodes.size, below in 0..nodes.size {
      if is_below(nodes, links, below, above) and not is_waiting[below] {
        not is_waiting[above] and ranks[above] < ranks[below]
      }
    }

    if done >= order.size {
      // Each node that's still waiting has a parent that is too.
      prove is_knot(is_waiting, nodes, links)
      return none
    }

    at = order[done]
    spec was_waiting = is_waiting
    (from, to) = range_below(nodes, links, at)
    for below in from..to {
      invariant done < order.size and lists_the_ready(order, ranks, parent_counts)

      parent_counts[below] -= 1
      if parent_counts[below] == 0 {
        spec ranks[below] = order.size
        order.push(below)
      }
    }

    spec is_waiting[at] = false
    prove every other in 0..nodes.size {
      parent_counts[other] == parents_among(is_waiting, nodes, links, other, nodes.size)
    } by {
      one_parent_fewer(was_waiting, nodes, links, other, nodes.size, at)
    }
  }

  // Every node was taken, and after all its parents.
  prove is_ranked(ranks, nodes, links)
  order
}

// Returns how many nodes each one is below.
pub fn count_parents(nodes: Nodes, links: Links) -> List<Int> {
  require links.size == nodes.size
  claim result.size == nodes.size
  claim every at in 0..nodes.size {
    result[at] == parents_among(all_nodes(nodes), nodes, links, at, nodes.size)
  }

  var counts = List.filled(nodes.size, 0)
  for above in 0..nodes.size {
    (from, to) = range_below(nodes, links, above)
    for below in from..to { counts[below] += 1 }
  }

  counts
}

fn range_below(nodes: Nodes, links: Links, at: Size) -> (Size, Size) {
  require at < nodes.size, links.size == nodes.size
  claim result.0 <= result.1 <= nodes.size

  if links[at] != at { return (links[at], links[at] + 1) }
  (nodes[at].first_child, nodes[at].first_child + nodes[at].child_count)
}

// One step from a constructor to a child, from a variable to its first use, or from there to its
// value.
pub spec fn leads_down(nodes: [Node], bindings: [Binding], above: Int, below: Int) -> Bool {
  node = nodes.get(above) else return false
  node.first_child <= below < node.first_child + node.child_count
    or (node.first_use is some(first) and first == below and below != above)
    or any binding in bindings { binding.variable == above and binding.value == below }
}

// The nodes can be ranked so that each step down leads to a later one.
pub spec fn has_no_cycle(nodes: [Node], bindings: [Binding]) -> Bool {
  any ranks: List<Int> { steps_rise(ranks, nodes, bindings) }
}

pub spec fn steps_rise(ranks: [Int], nodes: [Node], bindings: [Binding]) -> Bool {
  ranks.size == nodes.size and every above in 0..nodes.size, below in 0..nodes.size {
    if leads_down(nodes, bindings, above, below) { ranks[above] < ranks[below] }
  }
}

spec fn has_cycle(nodes: [Node], bindings: [Binding]) -> Bool {
  any members: List<Bool> {
    go_round(members, nodes, bindings) and any at in 0..nodes.size { members[at] }
  }
}

// Each of the members is a step down from one of them.
spec fn go_round(members: [Bool], nodes: [Node], bindings: [Binding]) -> Bool {
  members.size == nodes.size and every below in 0..nodes.size {
    if members[below] {
      any above in 0..nodes.size { members[above] and leads_down(nodes, bindings, above, below) }
    }
  }
}

// The variable is free, and the constructor contains it once the bindings are applied.
pub spec fn occurs_in(
  nodes: [Node],
  bindings: [Binding],
  variable: Size,
  constructor: Size,
) -> Bool {
  is_free(nodes, bindings, variable)
    and reaches(nodes, bindings, constructor, variable)
    and nodes[constructor].first_use is none
}

pub spec fn is_free(nodes: [Node], bindings: [Binding], variable: Size) -> Bool {
  variable < nodes.size
    and nodes[variable].first_use == variable
    and every binding in bindings { binding.variable != variable }
}

// Some steps down lead from one node to the other. That is, every set of nodes that has the first,
// and that no step leaves, has the second too.
pub spec fn reaches(nodes: [Node], bindings: [Binding], from: Size, to: Size) -> Bool {
  from < nodes.size and to < nodes.size and every members: List<Bool> {
    if is_closed(members, nodes, bindings) and members[from] { members[to] }
  }
}

pub spec fn is_closed(members: [Bool], nodes: [Node], bindings: [Binding]) -> Bool {
  members.size == nodes.size and every above in 0..nodes.size, below in 0..nodes.size {
    if members[above] and leads_down(nodes, bindings, above, below) { members[below] }
  }
}
