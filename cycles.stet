// The occurs check, which finds out whether some bindings make a variable contain itself.

import ./nodes { Binding, Links, Node, Nodes }

// A node's children, or else the one node that it stands for, are below it.
pub spec fn is_below(nodes: [Node], links: [Size], below: Int, above: Int) -> Bool {
  0 <= above < nodes.size
    and above < links.size
    and if links[above] != above {
      below == links[above]
    } else {
      nodes[above].first_child <= below < nodes[above].first_child + nodes[above].child_count
    }
}

// Each node has a later rank than those above it, which a cycle would make impossible.
pub spec fn is_ranked(ranks: [Int], nodes: [Node], links: [Size]) -> Bool {
  ranks.size == nodes.size and every above in 0..nodes.size, below in 0..nodes.size {
    if is_below(nodes, links, below, above) { ranks[above] < ranks[below] }
  }
}

// Some nodes, each of which is below one of them. So going up through them never ends.
pub spec fn is_knot(members: [Bool], nodes: [Node], links: [Size]) -> Bool {
  members.size == nodes.size
    and (any at in 0..nodes.size { members[at] })
    and every below in 0..nodes.size {
      if members[below] {
        any above in 0..nodes.size { members[above] and is_below(nodes, links, below, above) }
      }
    }
}

pub spec fn is_acyclic(nodes: [Node], links: [Size]) -> Bool {
  any ranks: List<Int> { is_ranked(ranks, nodes, links) }
}

pub spec fn has_cycle(nodes: [Node], links: [Size]) -> Bool {
  any members: List<Bool> { is_knot(members, nodes, links) }
}

// Orders the nodes so that each comes before those below it. Returns none if there's no such order.
pub fn parents_first(nodes: Nodes, links: Links) -> List<Size>? {
  require links.size == nodes.size
  claim terminates
  claim if result is some(order) { order.all(at => at < nodes.size) }
  claim if result is not none { is_acyclic(nodes, links) }
  claim if result is none { has_cycle(nodes, links) }

  var parent_counts = count_parents(nodes, links)
  spec var is_waiting: List<Bool> = all_nodes(nodes)
  spec var ranks: List<Int> = nodes.map(_ => 0)

  var order = List<Size>()
  for at in 0..nodes.size {
    invariant order.all(listed => listed < at)
    invariant ranks.size == nodes.size and every rank in ranks { 0 <= rank <= order.size }
    invariant every rank, listed in order { ranks[listed] == rank and parent_counts[listed] == 0 }
    invariant every seen in 0..at {
      if parent_counts[seen] == 0 { order.get(ranks[seen]) == seen }
    }

    if parent_counts[at] == 0 {
      spec ranks[at] = order.size
      order.push(at)
    }
  }

  for done in 0..nodes.size {
    invariant parent_counts.size == nodes.size and order.all(listed => listed < nodes.size)
    invariant done <= order.size and lists_the_ready(order, ranks, parent_counts)
    invariant is_waiting.size == nodes.size
      and is_waiting.count(waits => waits) == nodes.size - done
    invariant every at in 0..nodes.size {
      is_waiting[at] == (parent_counts[at] != 0 or ranks[at] >= done)
    }

    // A node's count is of the parents that are still to be taken from the order.
    invariant every at in 0..nodes.size {
      parent_counts[at] == parents_among(is_waiting, nodes, links, at, nodes.size)
    }

    invariant every above in 0..nodes.size, below in 0..nodes.size {
      if is_below(nodes, links, below, above) and not is_waiting[below] {
        not is_waiting[above] and ranks[above] < ranks[below]
      }
    }

    if done >= order.size {
      prove is_knot(is_waiting, nodes, links)
      return none
    }

    at = order[done]
    spec was_waiting = is_waiting
    spec (old_counts, old_ranks) = (parent_counts, ranks)
    (from, to) = range_below(nodes, links, at)
    for below in from..to {
      invariant parent_counts.size == nodes.size and order.all(listed => listed < nodes.size)
      invariant done < order.size and lists_the_ready(order, ranks, parent_counts)
      invariant every other in 0..nodes.size {
        parent_counts[other] == old_counts[other] - Int(from <= other < below)
      }

      invariant every other in 0..nodes.size {
        if old_counts[other] == 0 {
          parent_counts[other] == 0 and ranks[other] == old_ranks[other]
        } else {
          parent_counts[other] != 0 or ranks[other] > done
        }
      }

      prove is_waiting[at] and is_below(nodes, links, below, at)
      prove old_counts[below] > 0
      parent_counts[below] -= 1
      if parent_counts[below] == 0 {
        spec ranks[below] = order.size
        order.push(below)
      }
    }

    spec is_waiting[at] = false
    prove every other in 0..nodes.size {
      parent_counts[other] == parents_among(is_waiting, nodes, links, other, nodes.size)
    } by {
      one_parent_fewer(was_waiting, nodes, links, other, nodes.size, at)
    }
  }

  prove every at in 0..nodes.size { not is_waiting[at] }
  prove is_ranked(ranks, nodes, links)
  order
}

// Returns how many nodes each one is below.
pub fn count_parents(nodes: Nodes, links: Links) -> List<Int> {
  require links.size == nodes.size
  claim result.size == nodes.size
  claim every at in 0..nodes.size {
    result[at] == parents_among(all_nodes(nodes), nodes, links, at, nodes.size)
  }

  var counts = List.filled(nodes.size, 0)
  for above in 0..nodes.size {
    invariant counts.size == nodes.size
    invariant every at in 0..nodes.size {
      counts[at] == parents_among(all_nodes(nodes), nodes, links, at, above)
    }

    (from, to) = range_below(nodes, links, above)
    for below in from..to {
      invariant counts.size == nodes.size
      invariant every at in 0..nodes.size {
        counts[at]
          == parents_among(all_nodes(nodes), nodes, links, at, above) + Int(from <= at < below)
      }

      counts[below] += 1
    }
  }

  counts
}

fn range_below(nodes: Nodes, links: Links, at: Size) -> (Size, Size) {
  require at < nodes.size, links.size == nodes.size
  claim result.0 <= result.1 <= nodes.size

  if links[at] != at { return (links[at], links[at] + 1) }
  (nodes[at].first_child, nodes[at].first_child + nodes[at].child_count)
}

spec fn all_nodes(nodes: [Node]) -> [Bool] { nodes.map(_ => true) }

// How many of the members before `limit` are above this node.
spec fn parents_among(
  members: [Bool],
  nodes: [Node],
  links: [Size],
  below: Int,
  limit: Int,
) -> Int {
  claim result >= 0
  claim (result > 0) == any above in 0..limit {
    members.get(above) == true and is_below(nodes, links, below, above)
  }

  if limit <= 0 { return 0 }
  parents_among(members, nodes, links, below, limit - 1)
    + Int(members.get(limit - 1) == true and is_below(nodes, links, below, limit - 1))
}

proof fn one_parent_fewer(
  members: [Bool],
  nodes: [Node],
  links: [Size],
  below: Int,
  limit: Int,
  gone: Int,
) {
  require 0 <= gone < members.size, members[gone]
  claim parents_among(members.with_item_at(gone, false), nodes, links, below, limit)
    == parents_among(members, nodes, links, below, limit)
      - Int(gone < limit and is_below(nodes, links, below, gone))

  if limit > 0 {
    one_parent_fewer(members, nodes, links, below, limit - 1, gone)
  }
}

// The order has just the nodes with no parents left, and each one's rank is its position there.
spec fn lists_the_ready(order: [Size], ranks: [Int], parent_counts: [Int]) -> Bool {
  ranks.size == parent_counts.size
    and (every rank in ranks { 0 <= rank <= order.size })
    and (every rank, at in order {
      at < ranks.size and ranks[at] == rank and parent_counts[at] == 0
    })
    and every at in 0..ranks.size {
      if parent_counts[at] == 0 { order.get(ranks[at]) == at }
    }
}
