// Unifies nodes 0 and 1.
//
// The answers are those of Robinson's algorithm, going from left to right, but in nearly linear
// time. Two constructors are linked once their children agree, so they're never compared again.
// The occurs check is made once at the end, since making it for each binding is quadratic.

import ./cycles {
  count_acyclic, free_variable_is_a_leaf, has_no_cycle, is_closed, is_free, occurs_in,
}
import ./nodes {
  Binding, Links, Node, Nodes, are_within, binds_variables, equal, follow, has_first_uses, links_of,
  names_variables, respects, satisfies, stay_among,
}

// The two nodes that couldn't be made equal, and the way to them. `route` has the constructors that
// the path goes through.
pub data Conflict { path: List<Size>, left: Size, right: Size, route: ProofOnly<List<Frame>> }

// Two constructors whose children are being unified, and the position of those that are under way.
pub data Frame { left: Size, right: Size, index: Size }

// `bindings` starts with those that were known. After a conflict, it has those made before it.
pub data Solution { bindings: List<Binding>, conflict: Conflict? }

// The `known` bindings can't make a variable contain itself. If one side of a conflict is a
// variable, the other side contains it.
pub fn solve(nodes: Nodes, known: [Binding], same: fn(Size, Size) -> Bool) -> Solution {
  spec is_valid = has_first_uses(nodes) and binds_variables(nodes, known)

  require nodes.size >= 2, are_within(known, nodes.size)
  claim terminates
  claim are_within(result.bindings, nodes.size)
  claim if result.conflict is some(conflict) {
    conflict.left < nodes.size and conflict.right < nodes.size
  }

  claim if is_valid {
    binds_variables(nodes, result.bindings) and known.is_prefix_of(result.bindings)
  }

  // Whatever satisfies the bindings is a unifier. After a conflict, it makes the path lead to the
  // conflict's two sides, and makes all that's to the left of the path equal.
  claim every ids: List<Int> {
    if equal_by_parts(ids, nodes, same) and satisfies(ids, result.bindings) {
      if result.conflict is some(conflict) {
        leads_to(ids, nodes, conflict.route, conflict.left, conflict.right)
      } else {
        equal(ids, 0, 1)
      }
    }
  }

  claim if result.conflict is some(conflict) {
    conflict.path == conflict.route.map(frame => frame.index)
  }

  // Every unifier satisfies the bindings, so it's a special case of them. It would also have to
  // make the two sides of a conflict equal.
  claim every ids: List<Int> {
    if parts_are_equal(ids, nodes) and is_unifier(ids, known) {
      satisfies(ids, result.bindings)
        and if result.conflict is some(conflict) { equal(ids, conflict.left, conflict.right) }
    }
  }

  // No variable contains itself through the bindings, whether or not there's a conflict.
  claim if is_valid { has_no_cycle(nodes, result.bindings) }

  // A conflict is real.
  claim if is_valid and result.conflict is some(conflict) {
    is_clash(nodes, conflict.left, conflict.right, same)
      or occurs_in(nodes, result.bindings, conflict.left, conflict.right)
      or occurs_in(nodes, result.bindings, conflict.right, conflict.left)
  }

  // If node 1 leads to no free variable, this is matching. Each new value is a part of that node,
  // and a conflict can only be a clash.
  claim every ground: List<Bool> {
    if is_valid and is_ground(ground, nodes, known) {
      take_values_from(ground, result.bindings, known.size)
        and if result.conflict is some(conflict) {
          is_clash(nodes, conflict.left, conflict.right, same)
        }
    }
  }

  (whole, history) = search(nodes, known, same)
  acyclic = count_acyclic(nodes, whole.bindings)
  if acyclic == whole.bindings.size { return whole.solution() }
  if acyclic < known.size { panic("a unifier has no cycle") }

  // Search again, and stop where an occurs check at each binding would have.
  stopped = search_again(nodes, known, acyclic, same, history)
  proof free_variable_is_a_leaf(nodes, stopped.bindings, stopped.right, stopped.left)
  prove every ground: List<Bool> {
    if is_valid and is_ground(ground, nodes, known) { is_closed(ground, nodes, stopped.bindings) }
  }

  stopped.solution()
}

type Stop = unified | clashed | looped

type Search {
  links: Links,
  bindings: List<Binding>,
  // Whether each node has been the left one of two constructors that agreed.
  is_opened: List<Bool>,
  frames: List<Frame> = [],
  // The two nodes to compare next. Neither has a link to another.
  left: Size,
  right: Size,
  stop: Stop? = none,
}

// Unifies with no occurs check. For the proof, it also returns each state that it went through.
fn search(
  nodes: Nodes,
  known: [Binding],
  same: fn(Size, Size) -> Bool,
) -> (Search, ProofOnly<List<Search>>) {
  require nodes.size >= 2, are_within(known, nodes.size)
  claim terminates
  claim result.0.fits(nodes)
  claim result.0.is_sound(nodes, known, same) and result.0.stop is not none
  claim is_history(result.1, nodes, known, same)
    and identical(result.1[result.1.size - 1], result.0)

  var state = Search.start(nodes, known)
  spec var history: List<Search> = [state]
  while state.stop is none {
    invariant state.is_sound(nodes, known, same)
    invariant is_history(history, nodes, known, same)
      and identical(history[history.size - 1], state)
    decreases (Int(state.stop is none), state.unopened(), children_left(nodes, state.frames))

    state = stepped(state, nodes, same)
    spec history = history + [state]
  }

  (state, proof_only(history))
}

// Takes the same steps as `search` did, until it has `binding_count` bindings and needs another.
fn search_again(
  nodes: Nodes,
  known: [Binding],
  binding_count: Size,
  same: fn(Size, Size) -> Bool,
  history: ProofOnly<List<Search>>,
) -> Search {
  spec all = history.last()?.bindings else known
  spec is_replay =
    is_history(history, nodes, known, same) and known.size <= binding_count < all.size

  require nodes.size >= 2, are_within(known, nodes.size)
  claim terminates
  claim result.fits(nodes)
  claim result.is_sound(nodes, known, same)
  claim if is_replay {
    result.stop is none
      and result.will_bind(nodes)
      and result.bindings.size == binding_count
      and result.next_bindings(nodes).is_prefix_of(all)
  }

  var state = Search.start(nodes, known)
  spec var steps = 0
  while state.stop is none and (state.bindings.size < binding_count or not state.will_bind(nodes)) {
    invariant state.is_sound(nodes, known, same)
    invariant if is_replay {
      state.bindings.size <= binding_count
        and 0 <= steps < history.size - 1
        and identical(state, history[steps])
    }

    decreases (Int(state.stop is none), state.unopened(), children_left(nodes, state.frames))

    state = stepped(state, nodes, same)
    spec steps += 1
  }

  state
}

fn stepped(take state: Search, nodes: Nodes, same: fn(Size, Size) -> Bool) -> Search {
  require state.fits(nodes), state.stop is none
  claim result.fits(nodes)

  state.step(nodes, same)
  state
}

fn Search.start(nodes: Nodes, known: [Binding]) -> Search {
  require nodes.size >= 2, are_within(known, nodes.size)
  claim result.fits(nodes)
  claim result.stop is none and result.bindings == known and result.frames.is_empty()
  claim if binds_variables(nodes, known) { result.is_tidy(nodes) }
  claim every ids: List<Int> {
    if names_variables(ids, nodes) and satisfies(ids, known) {
      respects(ids, result.links) and equal(ids, 0, result.left) and equal(ids, 1, result.right)
    }
  }

  claim every ground: List<Bool> {
    if binds_variables(nodes, known) and is_ground(ground, nodes, known) {
      result.is_matching(ground, nodes)
    }
  }

  var links: Links = links_of(nodes, known)
  left = follow(edit links, 0)
  right = follow(edit links, 1)
  Search { links, bindings: known, is_opened: List.filled(nodes.size, false), left, right }
}

fn Search.will_bind(self, nodes: Nodes) -> Bool {
  require @left < nodes.size, @right < nodes.size

  @left != @right and (nodes[@left].is_variable() or nodes[@right].is_variable())
}

// Of two variables, it's the left one that's bound.
fn binding_for(nodes: Nodes, left: Size, right: Size) -> Binding {
  require left < nodes.size

  if nodes[left].is_variable() {
    Binding { variable: left, value: right }
  } else {
    Binding { variable: right, value: left }
  }
}

// Compares the two nodes, and then stops or moves on to the next two.
fn Search.step(edit self, nodes: Nodes, same: fn(Size, Size) -> Bool) {
  spec was = old self

  require @fits(nodes), @stop is none
  claim terminates
  claim @fits(nodes)
  claim if was.is_tidy(nodes) { @is_tidy(nodes) }
  claim @bindings == was.next_bindings(nodes)
  claim if @stop is :clashed { is_clash(nodes, @left, @right, same) }
  claim every ids: List<Int> {
    if parts_are_equal(ids, nodes) and was.is_forced(ids) { @is_forced(ids) }
  }

  claim every ids: List<Int> {
    if equal_by_parts(ids, nodes, same)
        and satisfies(ids, @bindings)
        and was.is_on_course(ids, nodes) {
      @is_on_course(ids, nodes)
    }
  }

  claim every ground: List<Bool> {
    if was.is_tidy(nodes) and was.is_matching(ground, nodes) { @is_matching(ground, nodes) }
  }

  claim @stop is not none
    or @unopened() < was.unopened()
    or (@unopened() == was.unopened()
      and children_left(nodes, @frames) < children_left(nodes, was.frames))

  (left, right) = (@left, @right)
  if @will_bind(nodes) {
    binding = binding_for(nodes, left, right)
    @links[binding.variable] = binding.value
    @bindings.push(binding)
  } else if left != right {
    if nodes[left].child_count != nodes[right].child_count or not same(left, right) {
      @stop = :clashed
      return
    }

    // Without a cycle, a node is linked away when its frame ends, and isn't met before that.
    if @is_opened[left] {
      @stop = :looped
      return
    }

    @is_opened[left] = true
    if nodes[left].child_count > 0 {
      @enter(nodes, Frame { left, right, index: 0 })
      return
    }

    @links[left] = right
  }

  @move_on(nodes)
}

// Goes on to the two children that the frame names.
fn Search.enter(edit self, nodes: Nodes, frame: Frame) {
  spec was = old self

  require @fits(nodes), frame.fits(nodes)
  claim terminates
  claim @fits(nodes)
  claim @frames == was.frames + [frame]
  claim if was.links_its_bindings(nodes) { @is_tidy(nodes) }
  claim every ids: List<Int> {
    if respects(ids, was.links) {
      respects(ids, @links)
        and equal(ids, child(nodes, frame.left, frame.index), @left)
        and equal(ids, child(nodes, frame.right, frame.index), @right)
    }
  }

  claim every ground: List<Bool> {
    if was.is_matching(ground, nodes) and ground[frame.right] { @is_matching(ground, nodes) }
  }

  @frames.push(frame)
  @left = follow(edit @links, nodes[frame.left].first_child + frame.index)
  @right = follow(edit @links, nodes[frame.right].first_child + frame.index)
}

// Leaves two nodes that have been made equal, and links the constructors that this finishes.
fn Search.move_on(edit self, nodes: Nodes) {
  spec was = old self

  require @fits(nodes), @stop is none
  claim terminates
  claim @fits(nodes)
  claim if was.links_its_bindings(nodes) { @is_tidy(nodes) }
  claim @stop is :unified
    or (@stop is none and children_left(nodes, @frames) < children_left(nodes, was.frames))
  claim every ids: List<Int> {
    if parts_are_equal(ids, nodes) and was.is_forced(ids) { @is_forced(ids) }
  }

  claim every ids: List<Int> {
    if was.is_on_course(ids, nodes) and equal(ids, was.left, was.right) {
      @is_on_course(ids, nodes)
    }
  }

  claim every ground: List<Bool> {
    if was.is_matching(ground, nodes) { @is_matching(ground, nodes) }
  }

  while not @frames.is_empty() {
    invariant children_left(nodes, @frames) <= children_left(nodes, was.frames)
    invariant every ids: List<Int> {
      if was.is_forced(ids) { @is_forced(ids) }
    }

    invariant every ids: List<Int> {
      if was.is_on_course(ids, nodes) and equal(ids, was.left, was.right) {
        @is_on_course(ids, nodes) and equal(ids, @left, @right)
      }
    }

    frame = @frames[@frames.size - 1]
    @frames.truncate(@frames.size - 1)
    if frame.index + 1 < nodes[frame.left].child_count {
      @enter(nodes, Frame { ..frame, index: frame.index + 1 })
      return
    }

    (@left, @right) = (frame.left, frame.right)
    end = follow(edit @links, frame.right)
    @links[frame.left] = end
  }

  @stop = :unified
}

inline fn Search.solution(take self) -> Solution {
  if @stop is :looped { panic("only a cycle leads back to an open node") }
  if @stop is :unified { return Solution { bindings: @bindings, conflict: none } }
  path = @frames.map(frame => frame.index)
  conflict = Conflict { path, left: @left, right: @right, route: proof_only(@frames) }
  Solution { bindings: @bindings, conflict }
}

fn Frame.fits(self, nodes: Nodes) -> Bool {
  @left < nodes.size
    and @right < nodes.size
    and @index < nodes[@left].child_count
    and nodes[@left].child_count == nodes[@right].child_count
}

fn Search.fits(self, nodes: Nodes) -> Bool {
  @links.size == nodes.size
    and @is_opened.size == nodes.size
    and @left < nodes.size
    and @right < nodes.size
    and are_within(@bindings, nodes.size)
    and @frames.all(frame => frame.fits(nodes))
}

// The claims above use these definitions. nodes.stet explains `ids`.

pub spec fn child(nodes: [Node], parent: Int, index: Int) -> Int {
  (nodes.get(parent)?.first_child else 0) + index
}

// Both nodes are constructors, with as many children.
pub spec fn same_shape(nodes: [Node], a: Int, b: Int) -> Bool {
  nodes.get(a) is some(x)
    and nodes.get(b) is some(y)
    and x.first_use is none
    and y.first_use is none
    and x.child_count == y.child_count
}

pub spec fn children_equal(ids: [Int], nodes: [Node], a: Int, b: Int) -> Bool {
  every index in 0..(nodes.get(a)?.child_count else 0) {
    equal(ids, child(nodes, a, index), child(nodes, b, index))
  }
}

// The two halves of structural equality, which both hold for any substitution. Equal constructors
// have equal children, and constructors that agree are equal if their children are.

pub spec fn parts_are_equal(ids: [Int], nodes: [Node]) -> Bool {
  names_variables(ids, nodes) and every a in 0..nodes.size {
    every b in 0..nodes.size {
      if same_shape(nodes, a, b) and equal(ids, a, b) { children_equal(ids, nodes, a, b) }
    }
  }
}

pub spec fn equal_by_parts(ids: [Int], nodes: [Node], same: fn(Size, Size) -> Bool) -> Bool {
  names_variables(ids, nodes) and every a: Size, b: Size {
    if same_shape(nodes, a, b) and same(a, b) and children_equal(ids, nodes, a, b) {
      equal(ids, a, b)
    }
  }
}

pub spec fn is_unifier(ids: [Int], known: [Binding]) -> Bool {
  satisfies(ids, known) and equal(ids, 0, 1)
}

// Both nodes are constructors, and they differ or have different numbers of children.
pub spec fn is_clash(nodes: [Node], a: Size, b: Size, same: fn(Size, Size) -> Bool) -> Bool {
  nodes.get(a) is some(x)
    and nodes.get(b) is some(y)
    and x.first_use is none
    and y.first_use is none
    and (x.child_count != y.child_count or not same(a, b))
}

// This set of nodes has node 1 and all that it leads to, and no free variable.
pub spec fn is_ground(members: [Bool], nodes: [Node], known: [Binding]) -> Bool {
  is_closed(members, nodes, known) and members.get(1) == true and every at: Size {
    if members.get(at) == true { not is_free(nodes, known, at) }
  }
}

pub spec fn take_values_from(members: [Bool], bindings: [Binding], first: Int) -> Bool {
  every at, binding in bindings { at < first or members.get(binding.value) == true }
}

// The route goes down from the two roots to these two nodes, and all that's to its left is equal.
pub spec fn leads_to(ids: [Int], nodes: [Node], route: [Frame], left: Int, right: Int) -> Bool {
  if route.size == 0 { return equal(ids, 0, left) and equal(ids, 1, right) }
  frame = route[route.size - 1]
  leads_to(ids, nodes, route[..route.size - 1], frame.left, frame.right)
    and frame.is_under_way(ids, nodes)
    and equal(ids, child(nodes, frame.left, frame.index), left)
    and equal(ids, child(nodes, frame.right, frame.index), right)
}

// The children before `index` are equal, and the two constructors will be if the rest are.
pub spec fn Frame.is_under_way(self, ids: [Int], nodes: [Node]) -> Bool {
  same_shape(nodes, @left, @right)
    and @index < nodes[@left].child_count
    and (every index in 0..@index {
      equal(ids, child(nodes, @left, index), child(nodes, @right, index))
    })
    and if children_equal(ids, nodes, @left, @right) { equal(ids, @left, @right) }
}

spec fn Search.is_sound(
  self,
  nodes: [Node],
  known: [Binding],
  same: fn(Size, Size) -> Bool,
) -> Bool {
  (if binds_variables(nodes, known) { @is_tidy(nodes) })
    and known.is_prefix_of(@bindings)
    and (if @stop is :clashed { is_clash(nodes, @left, @right, same) })
    and (every ground: List<Bool> {
      if binds_variables(nodes, known) and is_ground(ground, nodes, known) {
        @is_matching(ground, nodes) and take_values_from(ground, @bindings, known.size)
      }
    })
    // The search has assumed nothing that a unifier could avoid.
    and (every ids: List<Int> {
      if parts_are_equal(ids, nodes) and is_unifier(ids, known) { @is_forced(ids) }
    })
    // And it has forgotten nothing that's still to be made equal.
    and every ids: List<Int> {
      if equal_by_parts(ids, nodes, same) and satisfies(ids, @bindings) {
        @is_on_course(ids, nodes)
      }
    }
}

// A variable's links only end at the first use of one that's free, so none is bound twice.
spec fn Search.links_its_bindings(self, nodes: [Node]) -> Bool {
  binds_variables(nodes, @bindings)
    and (every binding in @bindings { @links.get(binding.variable) != binding.variable })
    and every at, node in nodes {
      if @links.get(at) == at { (node.first_use else at) == at }
    }
}

spec fn Search.is_tidy(self, nodes: [Node]) -> Bool {
  @links_its_bindings(nodes)
    and (@stop is :unified or (@links.get(@left) == @left and @links.get(@right) == @right))
}

// The search's right side stays among these nodes, whose links never end at a variable.
spec fn Search.is_matching(self, ground: [Bool], nodes: [Node]) -> Bool {
  is_closed(ground, nodes, [])
    and stay_among(ground, @links)
    and ground.get(@right) == true
    and (every frame in @frames { ground.get(frame.right) == true })
    and every at, node in nodes {
      if ground.get(at) == true and node.first_use is not none { @links.get(at) != at }
    }
}

// All that the search has tried to make equal is equal under `ids`.
spec fn Search.is_forced(self, ids: [Int]) -> Bool {
  respects(ids, @links)
    and satisfies(ids, @bindings)
    and equal(ids, @left, @right)
    and every frame in @frames { equal(ids, frame.left, frame.right) }
}

// Under `ids`, finishing the frames is all that's left to do.
spec fn Search.is_on_course(self, ids: [Int], nodes: [Node]) -> Bool {
  respects(ids, @links)
    and if @stop is :unified {
      equal(ids, 0, 1)
    } else {
      leads_to(ids, nodes, @frames, @left, @right)
    }
}

// The bindings after one more step.
spec fn Search.next_bindings(self, nodes: Nodes) -> [Binding] {
  require @left < nodes.size, @right < nodes.size

  if @will_bind(nodes) { @bindings + [binding_for(nodes, @left, @right)] } else { @bindings }
}

// The states of a search from its start. The last one has all the bindings that the others made.
spec fn is_history(
  history: [Search],
  nodes: Nodes,
  known: [Binding],
  same: fn(Size, Size) -> Bool,
) -> Bool {
  require nodes.size >= 2, are_within(known, nodes.size)

  history.size > 0
    and identical(history[0], Search.start(nodes, known))
    and every at in 0..history.size - 1 {
      state = history[at]
      state.fits(nodes)
        and state.stop is none
        and identical(history[at + 1], stepped(state, nodes, same))
        and state.next_bindings(nodes).is_prefix_of(history[history.size - 1].bindings)
    }
}

spec fn Search.unopened(self) -> Int { @is_opened.count(is_opened => not is_opened) }

spec fn children_left(nodes: [Node], frames: [Frame]) -> Int {
  claim result >= 0

  frame = frames.last() else return 0
  children_left(nodes, frames[..frames.size - 1])
    + max((nodes.get(frame.left)?.child_count else 0) - frame.index, 0)
}
