import random
import sim
import tasks
import unify { NoUnifier, Syntax, Unifier }
import ./model
import ./samples { random_pair, random_term, small_terms }
import ./terms { Term, expanded, parse, show, show_bindings, terms, unifier_of }

fn unified(left_text: Str, right_text: Str) -> Text {
  (left, right) = (parse(left_text), parse(right_text))
  unifier = terms.unify(left, right) catch e {
    return match e.reason {
      :clash => "{show(e.left)} isn't {show(e.right)} at {e.path}"
      :occurs(name) => "{name} occurs at {e.path}"
    }
  }

  show_bindings(expanded(unifier))
}

test unified {
  "a", "a"                               => ""
  "X", "X"                               => ""
  "X", "Y"                               => "X = Y"
  "f(X, b)", "f(a, Y)"                   => "X = a; Y = b"
  "f(X, Y, Z)", "f(Y, Z, X)"             => "X = Z; Y = Z"
  "f(X, Y)", "f(g(Y, Y), h(Z))"          => "X = g(h(Z), h(Z)); Y = h(Z)"
  "f(X, X, Y)", "f(s(s(a)), s(Y), s(Z))" => "X = s(s(a)); Y = s(a); Z = a"
  "a", "b"                               => "a isn't b at []"
  "f(a)", "f(a, a)"                      => "f(a) isn't f(a, a) at []"
  "f(X, X)", "f(g(a), g(b))"             => "a isn't b at [1, 0]"
  "X", "f(X)"                            => "X occurs at []"
  "f(a, g(X))", "f(a, X)"                => "X occurs at [1]"
  "f(X, Y)", "f(g(Y), g(X))"             => "Y occurs at [1]"
  // Whichever failure comes first is the one that's reported.
  "f(X, a)", "f(g(X), b)"                => "X occurs at [0]"
  "f(a, X)", "f(b, g(X))"                => "a isn't b at [0]"
  // Comparing these two cycles would never end.
  "f(X, Y, X)", "f(g(X), g(Y), Y)"       => "X occurs at [0]"
}

test "a failed unification says what and where" {
  for (right_text, expected) in [
    ("f(a, g(b))", "the terms clash at path [1, 0]"),
    ("f(g(X), Y)", "the variable at path [0] would have to contain itself"),
  ] {
    (left, right) = (parse("f(X, g(a))"), parse(right_text))
    var message = ""
    _ = terms.unify(left, right) catch e { message = "{e}" }
    expect message == expected
  }
}

fn check_unify(left: Term, right: Term) {
  expected = model.unify(left, right)
  unifier = terms.unify(left, right) catch e {
    expect expected.stuck_at == e.path
    expect expanded(e.so_far) == expected.bindings

    (a, b) = (e.so_far.apply(e.left), e.so_far.apply(e.right))
    expect model.subterm(e.so_far.apply(left), e.path) == a
    expect model.subterm(e.so_far.apply(right), e.path) == b
    expect not model.same_root(a, b)
    match e.reason {
      :clash => expect a is :node(_, _) and b is :node(_, _)
      :occurs(name) => {
        expect a == :variable(name) or b == :variable(name)
        expect model.variables(a).has(name) and model.variables(b).has(name)
      }
    }

    return
  }

  expect expected.stuck_at is none
  expect expanded(unifier) == expected.bindings
  expect unifier.apply(left) == unifier.apply(right)
  expect unifier.apply(left) == model.substitute(left, expected.bindings)
}

test "every small pair unifies as in the textbook" {
  all = small_terms(4)
  for left in all {
    for right in all { check_unify(left, right) }
  }
}

test "random pairs unify as in the textbook" (seed: Int) {
  var rng = random.new(seed)
  for _ in 0..20 {
    (left, right) = random_pair(edit rng)
    check_unify(left, right)
  }
}

fn tangle(edit rng: random.Rng, depth: Int) -> Term {
  if depth == 0 or rng.below(2) == 0 { return :variable("X{rng.below(12)}") }
  :node("f", [tangle(edit rng, depth - 1), tangle(edit rng, depth - 1)])
}

// With one constructor nothing clashes, so the search runs on through many cycles.
test "the first of several cycles is the one that's reported" (seed: Int) {
  var rng = random.new(seed), lefts = List<Term>(), rights = List<Term>()
  for _ in 0..10 {
    lefts.push(tangle(edit rng, 2))
    rights.push(tangle(edit rng, 2))
    check_unify(:node("t", lefts), :node("t", rights))
  }
}

// This uses the definition of a most general unifier, and no algorithm.
test "every other small unifier is a special case" {
  (all, values) = (small_terms(3), small_terms(2))
  both = parse("t(X, Y)")
  for left in all {
    for right in all {
      general: Term? = terms.unify(left, right).apply(both) catch _ { none }
      for x in values {
        for y in values {
          other = Map<Text, Term>.of_pairs([("X", x), ("Y", y)])
          if model.substitute(left, other) == model.substitute(right, other) {
            expect general is some(term) and model.is_special_case(:node("t", [x, y]), term)
          }
        }
      }
    }
  }
}

test "a failure undoes the bindings that came before it in the same call" {
  var unifier = Unifier.new(terms)
  unifier.unify(parse("X"), parse("g(Y)"))
  (left, right) = (parse("f(Y, Z, X)"), parse("f(a, a, g(b))"))
  expect unifier.unify(left, right) fails NoUnifier { reason: :clash, path: [2, 0], .. }
  expect show_bindings(expanded(unifier)) == "X = g(Y)"

  unifier.unify(parse("Y"), parse("b"))
  expect show_bindings(expanded(unifier)) == "X = g(b); Y = b"
}

test "so_far has the earlier bindings that the terms lead to, and no others" {
  var unifier = terms.unify(parse("f(X, Y, W)"), parse("f(g(Y), a, g(X))"))
  (left, right) = (parse("f(Z, X, V)"), parse("f(c, g(b), c)"))
  var so_far = ""
  unifier.unify(left, right) catch e { so_far = show_bindings(expanded(e.so_far)) }
  expect so_far == "X = g(a); Y = a; Z = c"
}

test "a cycle through earlier bindings is refused" {
  var unifier = terms.unify(parse("f(X, Y)"), parse("f(g(Y), g(Z))"))
  (left, right) = (parse("h(Z)"), parse("h(X)"))
  expect unifier.unify(left, right) fails NoUnifier { reason: :occurs("Z"), path: [0], .. }
}

test "resolve looks one constructor deep" {
  var unifier = terms.unify(parse("X"), parse("Y"))
  unifier.unify(parse("Y"), parse("g(Z)"))
  unifier.unify(parse("Z"), parse("a"))
  for (term, expected) in [("X", "g(Z)"), ("Z", "a"), ("W", "W"), ("f(X)", "f(X)")] {
    expect show(unifier.resolve(parse(term))) == expected
  }

  expect unifier.get("W") is none
}

// Each call binds the end of the chain, and leads to no earlier link.
test "resolve follows a chain of any length" {
  length = each(1..40)
  end = parse(each("Y", "g(Y)"))
  var unifier = Unifier.new(terms)
  for at in 1..length { unifier.unify(:variable("X{at}"), :variable("X{at + 1}")) }
  unifier.unify(:variable("X{length}"), end)
  for at in 1..=length {
    start = Term.variable("X{at}")
    expect unifier.resolve(start) == end and unifier.apply(start) == end
  }
}

fn always_x(_term: Term, take _children: List<Term>) -> Term { :variable("X") }

test "a cycle that a faulty rebuild makes is a panic, and not a hang" {
  x = Term.variable("X")
  unifier = Syntax { ..terms, rebuild: always_x }.unify(x, parse("g(a)"))
  sim.allow_panics(3)
  expect tasks.isolated(() => show(unifier.resolve(x))) fails tasks.StopReport { .. }
  expect tasks.isolated(() => unifier.apply(x)) fails tasks.StopReport { .. }
  expect tasks.isolated(() => unifier.free_variables(x)) fails tasks.StopReport { .. }
}

// Substitutes in the way that the README suggests for large terms, with `resolve` alone.
fn walked(unifier: Unifier<Term, Text>, term: Term) -> Term {
  resolved = unifier.resolve(term)
  :node(name, children) = resolved else return resolved
  :node(name, children.map(child => walked(unifier, child)))
}

// Most of these equations join two variables, so chains grow, meet and are shortened.
test "walking with resolve gives the textbook's terms" (seed: Int) {
  var rng = random.new(seed), unifier = Unifier.new(terms)
  all = Term.node("t", List.filled_by(12, at => :variable("X{at}")))
  var expected = copy all
  for _ in 0..16 {
    (left, right) = (tangle(edit rng, 0), tangle(edit rng, rng.below(2)))
    step = model.unify(walked(unifier, left), walked(unifier, right))
    unifier.unify(left, right) catch e {
      expect step.stuck_at == e.path
      continue
    }

    expected = model.substitute(expected, step.bindings)
    expect step.stuck_at is none and walked(unifier, all) == expected
  }
}

test "unifying step by step is the same as unifying the accepted steps at once" (seed: Int) {
  var rng = random.new(seed), unifier = Unifier.new(terms)
  var lefts = List<Term>(), rights = List<Term>()
  for _ in 0..20 {
    (left, right) = (random_term(edit rng, 1), random_term(edit rng, 2))
    expected = model.unify(:node("t", lefts + [left]), :node("t", rights + [right]))
    before = expanded(unifier)
    unifier.unify(left, right) catch e {
      expect expected.stuck_at == [lefts.size] + e.path
      expect model.subterm(e.so_far.apply(left), e.path) == e.so_far.apply(e.left)
      expect model.subterm(e.so_far.apply(right), e.path) == e.so_far.apply(e.right)
      expect expanded(unifier) == before
      continue
    }

    expect expected.stuck_at is none and expanded(unifier) == expected.bindings
    lefts.push(left)
    rights.push(right)
  }
}

const known: Unifier<Term, Text> = unifier_of("X = list(Y)")

test "a Unifier can be a constant" {
  var unifier = copy known
  expect unifier.unify(parse("X"), parse("a")) fails NoUnifier { reason: :clash, .. }
  unifier.unify(parse("Y"), parse("a"))
  expect show(unifier.apply(parse("X"))) == "list(a)"
  expect show(known.apply(parse("X"))) == "list(Y)"
}
