part of cycles

// A node's children, or else the one node that it stands for, are below it.
spec fn is_below(nodes: [Node], links: [Size], below: Int, above: Int) -> Bool {
  0 <= above < nodes.size
    and above < links.size
    and if links[above] != above {
      below == links[above]
    } else {
      nodes[above].first_child <= below < nodes[above].first_child + nodes[above].child_count
    }
}

// Each node has a later rank than those above it, which a cycle would make impossible.
spec fn is_ranked(ranks: [Int], nodes: [Node], links: [Size]) -> Bool {
  ranks.size == nodes.size and every above in 0..nodes.size, below in 0..nodes.size {
    if is_below(nodes, links, below, above) { ranks[above] < ranks[below] }
  }
}

// Some nodes, each of which is below one of them. So going up through them never ends.
spec fn is_knot(members: [Bool], nodes: [Node], links: [Size]) -> Bool {
  members.size == nodes.size
    and (any at in 0..nodes.size { members[at] })
    and every below in 0..nodes.size {
      if members[below] {
        any above in 0..nodes.size { members[above] and is_below(nodes, links, below, above) }
      }
    }
}

spec fn all_nodes(nodes: [Node]) -> [Bool] { nodes.map(_ => true) }

// How many of the members before `limit` are above this node.
spec fn parents_among(
  members: [Bool],
  nodes: [Node],
  links: [Size],
  below: Int,
  limit: Int,
) -> Int {
  claim result >= 0
  claim (result > 0) == any above in 0..limit {
    members.get(above) == true and is_below(nodes, links, below, above)
  }

  if limit <= 0 { return 0 }
  parents_among(members, nodes, links, below, limit - 1)
    + Int(members.get(limit - 1) == true and is_below(nodes, links, below, limit - 1))
}

proof fn one_parent_fewer(
  members: [Bool],
  nodes: [Node],
  links: [Size],
  below: Int,
  limit: Int,
  gone: Int,
) {
  require 0 <= gone < members.size, members[gone]
  claim parents_among(members.with_item_at(gone, false), nodes, links, below, limit)
    == parents_among(members, nodes, links, below, limit)
      - Int(gone < limit and is_below(nodes, links, below, gone))

  if limit > 0 {
    one_parent_fewer(members, nodes, links, below, limit - 1, gone)
  }
}

// The order has just the nodes with no parents left, and each one's rank is its position there.
spec fn lists_the_ready(order: [Size], ranks: [Int], parent_counts: [Int]) -> Bool {
  ranks.size == parent_counts.size
    and (every rank in ranks { 0 <= rank <= order.size })
    and (every rank, at in order {
      at < ranks.size and ranks[at] == rank and parent_counts[at] == 0
    })
    and every at in 0..ranks.size {
      if parent_counts[at] == 0 { order.get(ranks[at]) == at }
    }
}

// With no bindings, the first uses can come last, and the other nodes stay in their order.
proof fn terms_have_no_cycle(nodes: Nodes, bindings: [Binding]) {
  require has_first_uses(nodes), bindings.size == 0, nodes.size <= 1 << 48
  claim has_no_cycle(nodes, bindings)

  ranks = range_list(0, nodes.size)
    .map(at => if nodes[at].first_use is some(first) and first == at { nodes.size } else { at })
  prove steps_rise(ranks, nodes, bindings)
}

// Going up from a member lowers the rank, so sooner or later it takes a step that isn't ranked.
proof fn climb(
  ranks: [Int],
  members: [Bool],
  inside: [Bool],
  nodes: [Node],
  before: [Binding],
  after: [Binding],
  at: Int,
) {
  require steps_rise(ranks, nodes, before), every rank in ranks { rank >= Int.min_value() }
  require go_round(members, nodes, after), is_closed(inside, nodes, before)
  require every above in 0..nodes.size, below in 0..nodes.size {
    if members[above] and leads_down(nodes, after, above, below) {
      leads_down(nodes, before, above, below) or inside[below]
    }
  }

  require 0 <= at < nodes.size, members[at]
  decreases ranks[at] - Int.min_value()
  claim inside[at]

  prove every above in 0..nodes.size {
    if members[above] and leads_down(nodes, before, above, at) { inside[above] }
  } by {
    climb(ranks, members, inside, nodes, before, after, above)
  }
}

proof fn no_cycle_is_found(nodes: [Node], bindings: [Binding]) {
  require has_no_cycle(nodes, bindings)
  claim not has_cycle(nodes, bindings)

  prove every ranks: List<Int>, members: List<Bool>, at: Size {
    if steps_rise(ranks, nodes, bindings)
        and go_round(members, nodes, bindings)
        and at < nodes.size {
      not members[at]
    }
  } by {
    climb(ranks, members, nodes.map(_ => false), nodes, bindings, bindings, at)
  }
}

// If one more binding makes a cycle, that cycle goes from its value down to its variable.
proof fn closes_cycle(nodes: Nodes, before: [Binding], after: [Binding], closing: Binding) {
  require after == before + [closing], binds_variables(nodes, after), closing.value < nodes.size
  require has_no_cycle(nodes, before), has_cycle(nodes, after)
  claim reaches(nodes, before, closing.value, closing.variable)

  prove every ranks: List<Int>, members: List<Bool>, at: Size {
    if steps_rise(ranks, nodes, before)
        and go_round(members, nodes, after)
        and members.get(at) == true {
      members[closing.variable]
    }
  } by {
    climb(ranks, members, nodes.map(_ => false), nodes, before, after, at)
  }

  prove every ranks: List<Int>, members: List<Bool>, inside: List<Bool> {
    if steps_rise(ranks, nodes, before)
        and go_round(members, nodes, after)
        and members[closing.variable]
        and is_closed(inside, nodes, before)
        and inside[closing.value] {
      inside[closing.variable]
    }
  } by {
    climb(ranks, members, inside, nodes, before, after, closing.variable)
  }
}

// No step leads down from a free variable.
pub proof fn free_variable_is_a_leaf(
  nodes: Nodes,
  bindings: [Binding],
  variable: Size,
  other: Size,
) {
  require nodes.size <= 1 << 48
  claim if is_free(nodes, bindings, variable) and reaches(nodes, bindings, variable, other) {
    other == variable
  }

  members = range_list(0, nodes.size).map(at => at == variable)
  prove if is_free(nodes, bindings, variable) {
    is_closed(members, nodes, bindings) and members[variable]
  }
}
