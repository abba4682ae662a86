// The terms that the checks use, and ways to build and read large ones.

part of large

// `node` owns its children, and `pair` shares them.
type Term = variable(Int) | node(Int, List<Term>) | pair(Frozen<Term>, Frozen<Term>)

const terms: Syntax<Term, Int> = Syntax {
  variable_of,
  same_constructor,
  children_of,
  rebuild,
  label_of,
}

const unlabelled: Syntax<Term, Int> = Syntax { ..terms, label_of: none }

fn variable_of(term: Term) -> Int? {
  if term is :variable(number) { number } else { none }
}

fn symbol_of(term: Term) -> Int? {
  if term is :node(symbol, _) { symbol } else { none }
}

fn same_constructor(a: Term, b: Term) -> Bool { symbol_of(a) == symbol_of(b) }

fn label_of(term: Term) -> Text {
  if term is :node(symbol, _) { "{symbol}" } else { "pair" }
}

fn children_of(term: Term) -> List<read Term> {
  match term {
    :variable(_) => []
    :node(_, children) => children.map(child => child)
    :pair(first, second) => [first, second]
  }
}

fn rebuild(term: Term, take children: List<Term>) -> Term {
  if term is :node(symbol, _) { :node(symbol, children) } else { pair(children[0], children[1]) }
}

fn pair(take first: Term, take second: Term) -> Term { :pair(Frozen.of(first), Frozen.of(second)) }

fn cons(take head: Term, take tail: Term) -> Term { :node(2, [head, tail]) }

fn leaf(symbol: Int) -> Term { :node(symbol, []) }

fn row(count: Size, child_at: fn(Int) -> Term) -> Term {
  :node(0, List.filled_by(count, at => child_at(at)))
}

fn wide(child_at: fn(Int) -> Term) -> Term { row(size, child_at) }

fn variables_from(first: Int) -> Term { wide(at => :variable(first + at)) }

fn nested(depth: Int, take bottom: Term) -> Term {
  var term = bottom
  for _ in 0..depth { term = :node(0, [term]) }
  term
}

// X1 = pair(X0, X0), X2 = pair(X1, X1) and so on, where X0 is the variable `first`.
fn doubling(first: Int) -> (Term, Term) {
  (
    wide(at => :variable(first + at + 1)),
    wide(at => pair(:variable(first + at), :variable(first + at))),
  )
}

// Counts the levels down through each first child.
fn depth_of(term: Term) -> Int {
  var depth = 0, current: read Term = term
  while children_of(current).first() is some(child) {
    current = child
    depth += 1
  }

  depth
}

// `==` on a Term recurses, and would overflow the stack.
fn is_same(left: Term, right: Term) -> Bool {
  var pending: List<(read Term, read Term)> = [(left, right)]
  while pending.pop() is some((a, b)) {
    (xs, ys) = (children_of(a), children_of(b))
    if variable_of(a) != variable_of(b) or not same_constructor(a, b) or xs.size != ys.size {
      return false
    }

    for index, x in xs { pending.push((x, ys[index])) }
  }

  true
}
