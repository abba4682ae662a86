import random
import unify { Mismatch }
import ./model
import ./samples { random_pair, random_term, small_terms, with_slips }
import ./terms { Term, parse, show, show_bindings, terms }

fn matched(pattern_text: Str, subject_text: Str) -> Text {
  (pattern, subject) = (parse(pattern_text), parse(subject_text))
  bindings = terms.match_pattern(pattern, subject) catch e {
    return "{show(e.expected)} isn't {show(e.found)} at {e.path}"
  }

  show_bindings(bindings)
}

test matched {
  "a", "a"                               => ""
  "f(X, g(Y))", "f(h(a), g(b))"          => "X = h(a); Y = b"
  "f(X, X)", "f(g(a), g(a))"             => "X = g(a)"
  "X", "X"                               => "X = X"
  "X", "f(X)"                            => "X = f(X)"
  "f(X, Y)", "f(Y, X)"                   => "X = Y; Y = X"
  "a", "X"                               => "a isn't X at []"
  "f(X, X)", "f(X, a)"                   => "X isn't a at [1]"
  "f(X, X)", "f(Y, Z)"                   => "Y isn't Z at [1]"
  "f(X)", "f(a, b)"                      => "f(X) isn't f(a, b) at []"
  "f(g(X, a), b)", "f(g(c, c), c)"       => "a isn't c at [0, 1]"
  "f(X, h(X))", "f(g(c, a), h(g(c, b)))" => "a isn't b at [1, 0, 1]"
  "f(X, X)", "f(g(h(a)), g(h(b)))"       => "a isn't b at [1, 0, 0]"
  // Whichever failure comes first is the one that's reported, however deep it is.
  "f(X, X)", "f(g(h(a), a), g(h(b), c))" => "a isn't b at [1, 0, 0]"
  "f(X, X, a)", "f(g(a), g(b), c)"       => "a isn't b at [1, 0]"
  "f(X, a, X)", "f(g(a), c, g(b))"       => "a isn't c at [1]"
  "f(g(X), X)", "f(g(a), b)"             => "a isn't b at [1]"
}

test "a failed match says where" {
  (pattern, subject) = (parse("f(X, g(a))"), parse("f(a, g(b))"))
  var message = ""
  _ = terms.match_pattern(pattern, subject) catch e { message = "{e}" }
  expect message == "the subject doesn't match the pattern at path [1, 0]"
}

fn tried(pattern: Str, subject: Str) -> Text {
  (pattern_term, subject_term) = (parse(pattern), parse(subject))
  show_bindings(terms.try_pattern(pattern_term, subject_term) catch e { return "{e}" })
}

test "a pattern can be tried for its bindings or just a path" {
  expect tried("cons(X, cons(X, Y))", "cons(a, cons(a, nil))") == "X = a; Y = nil"
  expect tried("cons(X, cons(X, Y))", "cons(a, cons(b, nil))")
    == "the subject doesn't match the pattern at path [1, 0]"
}

fn check_match(pattern: Term, subject: Term) {
  bindings = terms.match_pattern(pattern, subject) catch e {
    expect not model.is_special_case(subject, pattern)
    expect model.subterm(subject, e.path) == e.found
    expect not model.same_root(e.expected, e.found)
    expect model.mismatch(pattern, subject)
      == model.Mismatch { path: e.path, expected: e.expected, found: e.found }
    expect terms.try_pattern(pattern, subject) fails Mismatch { path: e.path }
    return
  }

  expect terms.try_pattern(pattern, subject).into_list() == bindings.into_list()

  expect Set.of(bindings.keys()) == model.variables(pattern)
  expect model.substitute(pattern, bindings) == subject
  expect terms.substitute(pattern, bindings) == subject
}

test "every small pattern matches just its special cases" {
  all = small_terms(4)
  for pattern in all {
    for subject in all { check_match(pattern, subject) }
  }
}

test "random patterns match just their special cases" (seed: Int) {
  var rng = random.new(seed)
  for _ in 0..20 {
    (pattern, subject) = random_pair(edit rng)
    check_match(pattern, subject)

    bindings = Map.of(model.variables(pattern).keys(), name => (name, random_term(edit rng, 2)))
    expect terms.match_pattern(pattern, model.substitute(pattern, bindings)) == bindings
  }
}

// Each occurrence of a variable gets its own slips, so most failures lie deep inside a repeat.
test "a near miss fails at its first difference" (seed: Int) {
  var rng = random.new(seed)
  for _ in 0..20 {
    (x, y) = (Term.variable("X"), Term.variable("Y"))
    var parts: List<Term> = [x, :node("g", [x]), y, :node("f", [y, x]), random_term(edit rng, 3)]
    rng.shuffle(edit parts)
    pattern = Term.node("t", parts)
    bindings = Map.of(model.variables(pattern).keys(), name => (name, random_term(edit rng, 6)))
    check_match(pattern, with_slips(edit rng, model.substitute(pattern, bindings)))
  }
}
