// The solver's claims know an equivalence of nodes by `ids`, which numbers them. Any has one.

part of unify

spec fn is_equivalence(size: Int, are_alike: fn(Int, Int) -> Bool) -> Bool {
  (every a in 0..size { are_alike(a, a) }) and every a in 0..size, b in 0..size, c in 0..size {
    if are_alike(a, b) { are_alike(a, c) == are_alike(b, c) }
  }
}

// Two nodes have the same number just when they're alike.
spec fn is_numbering_by(ids: [Int], are_alike: fn(Int, Int) -> Bool) -> Bool {
  every a in 0..ids.size, b in 0..ids.size { equal(ids, a, b) == are_alike(a, b) }
}

// A node's number is the position of the first one that it's like.
spec fn numbering_by(size: Size, are_alike: fn(Int, Int) -> Bool) -> [Int] {
  opaque

  claim result.size == size and every id in result { 0 <= id <= size }
  claim if is_equivalence(size, are_alike) { is_numbering_by(result, are_alike) }

  ids = range_list(0, size).map(at => first_alike(size, are_alike, at, 0))
  prove every a in 0..size, b in 0..size {
    if is_equivalence(size, are_alike) { equal(ids, a, b) == are_alike(a, b) }
  } by {
    first_alike_is_common(size, are_alike, a, b, 0)
  }

  ids
}

spec fn first_alike(size: Int, are_alike: fn(Int, Int) -> Bool, at: Int, from: Int) -> Int {
  decreases size - from
  claim from <= result <= max(from, size)

  if from >= size or are_alike(at, from) {
    from
  } else {
    first_alike(size, are_alike, at, from + 1)
  }
}

proof fn first_alike_is_common(
  size: Int,
  are_alike: fn(Int, Int) -> Bool,
  a: Int,
  b: Int,
  from: Int,
) {
  require is_equivalence(size, are_alike), 0 <= from <= a < size, from <= b < size
  decreases size - from
  claim (first_alike(size, are_alike, a, from) == first_alike(size, are_alike, b, from))
    == are_alike(a, b)

  if from < a and from < b { first_alike_is_common(size, are_alike, a, b, from + 1) }
}
