// Unifies nodes 0 and 1.
//
// The answers are those of Robinson's algorithm, going from left to right, but in nearly linear
// time. Two constructors are linked once their children agree, so they're never compared again.
// The occurs check is made once at the end, since making it for each binding is quadratic.

import ./cycles { parents_first }
import ./nodes {
  Binding, Links, Node, Nodes, are_within, equal, follow, links_of, names_variables, respects,
  satisfies,
}

// The two nodes that couldn't be made equal, and the way to them.
pub data Conflict { path: List<Size>, left: Size, right: Size }

// `bindings` starts with those that were known. After a conflict, it has those made before it.
// `agreed` has the pairs of nodes that `same` said have the same constructor.
pub data Solution {
  bindings: List<Binding>,
  conflict: Conflict?,
  agreed: ProofOnly<List<(Size, Size)>>,
}

// The `known` bindings can't make a variable contain itself. If one side of a conflict is a
// variable, the other side contains it.
pub fn solve(nodes: Nodes, known: [Binding], same: fn(Size, Size) -> Bool) -> Solution {
  require nodes.size >= 2, are_within(known, nodes.size)
  claim result.bindings.all(binding => binding.variable < nodes.size and binding.value < nodes.size)
  claim if result.conflict is some(conflict) {
    conflict.left < nodes.size and conflict.right < nodes.size
  }

  claim if binds_variables(nodes, known) { binds_variables(nodes, result.bindings) }

  // Whatever satisfies the bindings is a unifier.
  claim if result.conflict is none {
    every ids: List<Int> {
      if equal_by_parts(ids, nodes, result.agreed) and satisfies(ids, result.bindings) {
        is_unifier(ids, known)
      }
    }
  }

  // Every unifier satisfies the bindings, so it's a special case of them. It would also have to
  // make the two sides of a conflict equal.
  claim every ids: List<Int> {
    if parts_are_equal(ids, nodes) and is_unifier(ids, known) {
      satisfies(ids, result.bindings)
        and if result.conflict is some(conflict) { equal(ids, conflict.left, conflict.right) }
    }
  }

  whole = search(nodes, known, none, same)
  if parents_first(nodes, links_of(nodes, whole.bindings)) is not none { return whole.solution() }

  // Search again, and stop where an occurs check at each binding would have.
  search(nodes, known, count_acyclic(nodes, whole.bindings), same).solution()
}

// Returns how many bindings come before the one that first closes a cycle, which one of them must.
fn count_acyclic(nodes: Nodes, bindings: [Binding]) -> Size {
  require are_within(bindings, nodes.size)

  var acyclic: Size = 0, cyclic = bindings.size
  while cyclic - acyclic > 1 {
    middle = (acyclic + cyclic) / 2
    if parents_first(nodes, links_of(nodes, bindings[..middle])) is none {
      cyclic = middle
    } else {
      acyclic = middle
    }
  }

  acyclic
}

// Two constructors whose children are being unified. `started` counts the one that's under way.
data Frame { left: Size, right: Size, started: Size }

type Stop = conflict(Size, Size) | looped

type Search {
  links: Links,
  bindings: List<Binding>,
  // Whether each node has been the left side of a frame.
  is_opened: List<Bool>,
  frames: List<Frame> = [],
  stop: Stop? = none,
  agreed: ProofOnly<List<(Size, Size)>> = proof_only([]),
}

// Unifies with no occurs check. Needing more than `binding_limit` bindings counts as a conflict.
fn search(
  nodes: Nodes,
  known: [Binding],
  binding_limit: Size?,
  same: fn(Size, Size) -> Bool,
) -> Search {
  require nodes.size >= 2, are_within(known, nodes.size)
  claim result.fits(nodes)
  claim if binds_variables(nodes, known) { binds_variables(nodes, result.bindings) }
  claim every ids: List<Int> {
    if parts_are_equal(ids, nodes) and is_unifier(ids, known) { result.is_forced(ids) }
  }

  claim if result.stop is none {
    every ids: List<Int> {
      if result.is_satisfied(ids, nodes) { is_unifier(ids, known) }
    }
  }

  var state = Search {
    links: links_of(nodes, known),
    bindings: known,
    is_opened: List.filled(nodes.size, false),
  }

  state.compare(nodes, 0, 1, binding_limit, same)
  while state.stop is none and not state.frames.is_empty() {
    invariant state.fits(nodes)
    invariant every frame in state.frames { frame.is_sound(nodes, state.agreed) }

    // The search has assumed nothing that a unifier could avoid.
    invariant every ids: List<Int> {
      if parts_are_equal(ids, nodes) and is_unifier(ids, known) { state.is_forced(ids) }
    }

    // And it has forgotten nothing that's still to be made equal.
    invariant every ids: List<Int> {
      if state.is_satisfied(ids, nodes) {
        satisfies(ids, known)
          and respects(ids, state.links)
          and frames_suffice(ids, nodes, state.frames)
      }
    }

    Frame { left, right, started } = state.frames[state.frames.size - 1]
    if started < nodes[left].child_count {
      state.frames[state.frames.size - 1].started += 1
      left_child = nodes[left].first_child + started
      right_child = nodes[right].first_child + started
      prove left_child == child(nodes, left, started)
        and right_child == child(nodes, right, started)

      state.compare(nodes, left_child, right_child, binding_limit, same)
    } else {
      _ = state.frames.pop()
      end = follow(edit state.links, right)
      state.links[left] = end
    }
  }

  state
}

// Binds a variable, opens a frame or stops, unless the two nodes are already known to be equal.
fn Search.compare(
  edit self,
  nodes: Nodes,
  first: Size,
  second: Size,
  binding_limit: Size?,
  same: fn(Size, Size) -> Bool,
) {
  spec depth = old @frames.size

  require @fits(nodes), first < nodes.size, second < nodes.size
  claim @fits(nodes)

  claim if binds_variables(nodes, old @bindings) { binds_variables(nodes, @bindings) }
  claim (@frames == old @frames and @agreed == old @agreed)
    or (@frames.size == depth + 1
      and @frames[..depth] == old @frames
      and @frames[depth].started == 0
      and @frames[depth].is_sound(nodes, @agreed)
      and @agreed == old @agreed + [(@frames[depth].left, @frames[depth].right)])

  claim every ids: List<Int> {
    if (old self).is_forced(ids) and equal(ids, first, second) { @is_forced(ids) }
  }

  claim every ids: List<Int> {
    if @is_satisfied(ids, nodes) { (old self).is_satisfied(ids, nodes) }
  }

  claim every ids: List<Int> {
    if @is_satisfied(ids, nodes) and respects(ids, old @links) {
      respects(ids, @links) and is_covered(ids, @frames, depth, first, second)
    }
  }

  left = follow(edit @links, first)
  right = follow(edit @links, second)
  if left == right { return }

  if nodes[left].is_variable() or nodes[right].is_variable() {
    if @bindings.size == binding_limit {
      @stop = :conflict(left, right)
    } else {
      (variable, value) = if nodes[left].is_variable() { (left, right) } else { (right, left) }
      @links[variable] = value
      @bindings.push(Binding { variable, value })
    }
  } else if nodes[left].child_count != nodes[right].child_count or not same(left, right) {
    @stop = :conflict(left, right)
  } else if @is_opened[left] {
    // Without a cycle, a node is linked away when its frame ends, and isn't met before that.
    @stop = :looped
  } else {
    @is_opened[left] = true
    @agreed = proof_only(@agreed + [(left, right)])
    @frames.push(Frame { left, right, started: 0 })
  }
}

fn Search.fits(self, nodes: Nodes) -> Bool {
  @links.size == nodes.size
    and @is_opened.size == nodes.size
    and are_within(@bindings, nodes.size)
    and (if @stop is :conflict(left, right) {
      left < nodes.size and right < nodes.size
    } else {
      true
    })
    and @frames.all(
      frame => frame.left < nodes.size
        and frame.right < nodes.size
        and nodes[frame.left].child_count == nodes[frame.right].child_count
    )
}

inline fn Search.solution(take self) -> Solution {
  if @stop is :looped { panic("only a cycle leads back to an open node") }
  :conflict(left, right) = @stop
    else return Solution { bindings: @bindings, conflict: none, agreed: @agreed }
  path = @frames.map(frame => Size(frame.started - 1))
  Solution { bindings: @bindings, conflict: Conflict { path, left, right }, agreed: @agreed }
}

// The claims above use these definitions. nodes.stet explains `ids`.

spec fn binds_variables(nodes: [Node], bindings: [Binding]) -> Bool {
  every binding in bindings {
    nodes.get(binding.variable) is some(node) and node.first_use is not none
  }
}

spec fn child(nodes: [Node], parent: Int, index: Int) -> Int {
  (nodes.get(parent)?.first_child else 0) + index
}

// Both nodes are constructors, with as many children.
spec fn same_shape(nodes: [Node], a: Int, b: Int) -> Bool {
  nodes.get(a) is some(x)
    and nodes.get(b) is some(y)
    and x.first_use is none
    and y.first_use is none
    and x.child_count == y.child_count
}

spec fn children_equal(ids: [Int], nodes: [Node], a: Int, b: Int) -> Bool {
  every index in 0..(nodes.get(a)?.child_count else 0) {
    equal(ids, child(nodes, a, index), child(nodes, b, index))
  }
}

// The two halves of structural equality, which both hold for any substitution. Equal constructors
// have equal children, and constructors that agree are equal if their children are.

spec fn parts_are_equal(ids: [Int], nodes: [Node]) -> Bool {
  names_variables(ids, nodes) and every a in 0..nodes.size {
    every b in 0..nodes.size {
      if same_shape(nodes, a, b) and equal(ids, a, b) { children_equal(ids, nodes, a, b) }
    }
  }
}

spec fn equal_by_parts(ids: [Int], nodes: [Node], agreed: [(Size, Size)]) -> Bool {
  names_variables(ids, nodes) and every pair in agreed {
    if same_shape(nodes, pair.0, pair.1) and children_equal(ids, nodes, pair.0, pair.1) {
      equal(ids, pair.0, pair.1)
    }
  }
}

spec fn is_unifier(ids: [Int], known: [Binding]) -> Bool {
  satisfies(ids, known) and equal(ids, 0, 1)
}

spec fn Frame.is_sound(self, nodes: [Node], agreed: [(Size, Size)]) -> Bool {
  same_shape(nodes, @left, @right) and agreed.has((@left, @right))
}

// All that the search has tried to make equal is equal under `ids`.
spec fn Search.is_forced(self, ids: [Int]) -> Bool {
  respects(ids, @links)
    and satisfies(ids, @bindings)
    and (every frame in @frames { equal(ids, frame.left, frame.right) })
    and if @stop is :conflict(left, right) { equal(ids, left, right) }
}

// The search hasn't failed, and `ids` is a substitution that satisfies its bindings.
spec fn Search.is_satisfied(self, ids: [Int], nodes: [Node]) -> Bool {
  @stop is none and equal_by_parts(ids, nodes, @agreed) and satisfies(ids, @bindings)
}

// Two nodes are equal, or will be once the frame at `depth` has made its own two equal.
spec fn is_covered(ids: [Int], frames: [Frame], depth: Int, a: Int, b: Int) -> Bool {
  equal(ids, a, b) or (frames.get(depth) is some(frame) and not equal(ids, frame.left, frame.right))
}

// Finishing the frames is all that's left to do.
spec fn frames_suffice(ids: [Int], nodes: [Node], frames: [Frame]) -> Bool {
  is_covered(ids, frames, 0, 0, 1) and every depth, frame in frames {
    every index in 0..frame.started {
      is_covered(
        ids,
        frames,
        depth + 1,
        child(nodes, frame.left, index),
        child(nodes, frame.right, index),
      )
    }
  }
}
