// Unifies nodes 0 and 1.
//
// The answers are those of Robinson's algorithm, going from left to right, but in nearly linear
// time. Two constructors are linked once their children agree, so they're never compared again.
// The occurs check is made once at the end, since making it for each binding is quadratic.

import ./nodes { Binding, Node, follow, links_of, parents_first }

// The two nodes that couldn't be made equal, and the way to them.
pub data Conflict { path: List<Size>, left: Size, right: Size }

// `bindings` starts with those that were known. After a conflict, it has those made before it.
pub data Solution { bindings: List<Binding>, conflict: Conflict? }

// The `known` bindings can't make a variable contain itself. If one side of a conflict is a
// variable, the other side contains it.
pub fn solve(nodes: [Node], known: [Binding], same: fn(Size, Size) -> Bool) -> Solution {
  whole = search(nodes, known, none, same)
  if parents_first(nodes, whole.bindings) is not none {
    if whole.stop is :looped { panic("only a cycle leads back to an open node") }
    return whole.solution()
  }

  // Search again, and stop where an occurs check at each binding would have.
  search(nodes, known, count_acyclic(nodes, whole.bindings), same).solution()
}

// Returns how many bindings come before the one that first closes a cycle, which one of them must.
fn count_acyclic(nodes: [Node], bindings: [Binding]) -> Size {
  var acyclic: Size = 0, cyclic = bindings.size
  while cyclic - acyclic > 1 {
    middle = (acyclic + cyclic) / 2
    if parents_first(nodes, bindings[..middle]) is none {
      cyclic = middle
    } else {
      acyclic = middle
    }
  }

  acyclic
}

// Two constructors whose children are being unified. `started` counts the one that's under way.
data Frame { left: Size, right: Size, started: Size }

type Stop = conflict(Size, Size) | looped

type Search {
  links: List<Size>,
  bindings: List<Binding>,
  // Whether each node has been the left side of a frame.
  is_opened: List<Bool>,
  frames: List<Frame> = [],
  stop: Stop? = none,
}

// Unifies with no occurs check. Needing more than `binding_limit` bindings counts as a conflict.
fn search(
  nodes: [Node],
  known: [Binding],
  binding_limit: Size?,
  same: fn(Size, Size) -> Bool,
) -> Search {
  var state = Search {
    links: links_of(nodes, known),
    bindings: known,
    is_opened: List.filled(nodes.size, false),
  }

  state.compare(nodes, 0, 1, binding_limit, same)
  while state.stop is none and state.frames.last() is some(Frame { left, right, started }) {
    if started < nodes[left].child_count {
      state.frames[state.frames.size - 1].started += 1
      left_child = nodes[left].first_child + started
      right_child = nodes[right].first_child + started
      state.compare(nodes, left_child, right_child, binding_limit, same)
    } else {
      _ = state.frames.pop()
      end = follow(edit state.links, right)
      state.links[left] = end
    }
  }

  state
}

// Binds a variable, opens a frame or stops, unless the two nodes are already known to be equal.
fn Search.compare(
  edit self,
  nodes: [Node],
  first: Size,
  second: Size,
  binding_limit: Size?,
  same: fn(Size, Size) -> Bool,
) {
  left = follow(edit @links, first)
  right = follow(edit @links, second)
  if left == right { return }

  if nodes[left].is_variable() or nodes[right].is_variable() {
    if @bindings.size == binding_limit {
      @stop = :conflict(left, right)
    } else {
      (variable, value) = if nodes[left].is_variable() { (left, right) } else { (right, left) }
      @links[variable] = value
      @bindings.push(Binding { variable, value })
    }
  } else if nodes[left].child_count != nodes[right].child_count or not same(left, right) {
    @stop = :conflict(left, right)
  } else if @is_opened[left] {
    // Without a cycle, a node is linked away when its frame ends, and isn't met before that.
    @stop = :looped
  } else {
    @is_opened[left] = true
    @frames.push(Frame { left, right, started: 0 })
  }
}

fn Search.solution(take self) -> Solution {
  :conflict(left, right) = @stop else return Solution { bindings: @bindings, conflict: none }
  path = @frames.map(frame => Size(frame.started - 1))
  Solution { bindings: @bindings, conflict: Conflict { path, left, right } }
}
