// What holds of each child at some depth holds of them all at the greatest of those depths.

part of unify

spec fn all_hold_at(count: Int, holds: fn(Int, Depth) -> Bool, depth: Depth) -> Bool {
  depth.levels >= 0 and every index in 0..count { holds(index, depth) }
}

proof fn one_depth_does_for_all(count: Int, holds: fn(Int, Depth) -> Bool) {
  require every index in 0..count {
    any depth: Depth { holds(index, depth) }
  }

  require every index in 0..count, depth: Depth, deeper: Depth {
    if holds(index, depth) and depth.levels <= deeper.levels { holds(index, deeper) }
  }

  decreases count
  claim any depth: Depth { all_hold_at(count, holds, depth) }

  if count <= 0 {
    // Any depth does if there are no children.
    prove all_hold_at(count, holds, Depth { levels: 0 })
    return
  }

  one_depth_does_for_all(count - 1, holds)

  // The greater of the two depths does for the last child and the others.
  prove every earlier: Depth, last: Depth {
    if all_hold_at(count - 1, holds, earlier) and holds(count - 1, last) {
      all_hold_at(count, holds, if earlier.levels < last.levels { last } else { earlier })
    }
  }
}
