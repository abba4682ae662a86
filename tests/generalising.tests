import random
import sim
import tasks
import unify { Generalisation, Mismatch, Syntax }
import ./model
import ./samples { random_pair, random_term, small_terms, with_slips }
import ./supplies { counting }
import ./terms { Term, labelled_terms, parse, parse_bindings, show, show_bindings, terms }

// Labels mustn't change the answer, so this tries it with and without them.
// The supply is V1, V2 and so on, unless it's given other names to start with.
fn generalise(left: Term, right: Term, first_names: List<Text> = []) -> Generalisation<Term, Text> {
  found = generalise_in(terms, left, right, first_names)
  expect generalise_in(labelled_terms, left, right, first_names) == found
  found
}

fn generalise_in(
  syntax: Syntax<Term, Text>,
  left: Term,
  right: Term,
  first_names: List<Text> = [],
) -> Generalisation<Term, Text> {
  var supply = counting("V", first_names)
  syntax.generalise(left, right, () => supply.next())
}

fn generalised(left: Str, right: Str) -> Text {
  found = generalise(parse(left), parse(right))
  "{show(found.template)} [{show_bindings(found.left)}] [{show_bindings(found.right)}]"
}

test generalised {
  "f(a, X)", "f(a, X)"       => "f(a, X) [] []"
  "a", "b"                   => "V1 [V1 = a] [V1 = b]"
  "f(a)", "f(a, a)"          => "V1 [V1 = f(a)] [V1 = f(a, a)]"
  "f(a, g(a))", "f(b, g(b))" => "f(V1, g(V1)) [V1 = a] [V1 = b]"
  "f(a, b)", "f(b, a)"       => "f(V1, V2) [V1 = a; V2 = b] [V1 = b; V2 = a]"
  "f(a, a)", "f(b, c)"       => "f(V1, V2) [V1 = a; V2 = a] [V1 = b; V2 = c]"
  "f(g(a), g(b))", "f(c, c)" => "f(V1, V2) [V1 = g(a); V2 = g(b)] [V1 = c; V2 = c]"
  "f(a1, a2)", "f(b, b)"     => "f(V1, V2) [V1 = a1; V2 = a2] [V1 = b; V2 = b]"
  "f(X, X)", "f(X, Y)"       => "f(X, V1) [V1 = X] [V1 = Y]"
  "f(V1, a)", "f(V1, V2)"    => "f(V1, V3) [V3 = a] [V3 = V2]"
}

fn check_case(left: Str, right: Str, template: Str, left_values: Str, right_values: Str) {
  found = generalise(parse(left), parse(right))
  expect found.template == parse(template)
  expect found.left == parse_bindings(left_values)
  expect found.right == parse_bindings(right_values)
}

// Returns what `item` gives for 1, 2 and so on up to `count`.
fn numbered(count: Size, item: fn(Int) -> Text) -> List<Text> {
  List.filled_by(count, at => item(at + 1))
}

fn f_of(children: [Text]) -> Text { "f({children.join(", ")})" }

test "equal differences share a variable after others that look alike" {
  check_case(
    "f(a, b, c, c)",
    "f(d, d, d, d)",
    "f(V1, V2, V3, V3)",
    "V1 = a; V2 = b; V3 = c",
    "V1 = d; V2 = d; V3 = d",
  )
}

// Every a1, a2 and so on has the same label, so labels don't tell these apart either.
test "equal differences share a variable however many come between them" {
  count = each(50, 300)
  (names, holes) = (numbered(count, n => "a{n}"), numbered(count, n => "V{n}"))
  check_case(
    f_of(names + names.reversed()),
    f_of(numbered(2 * count, _ => "d")),
    f_of(holes + holes.reversed()),
    numbered(count, n => "V{n} = a{n}").join("; "),
    numbered(count, n => "V{n} = d").join("; "),
  )
}

test "supplied variables that the terms have are skipped" {
  check_case("f(V1, V2, V3, a)", "f(V1, V2, V3, b)", "f(V1, V2, V3, V4)", "V4 = a", "V4 = b")
  check_case(
    "f(V1, V3, a, a)",
    "f(V2, V4, b, c)",
    "f(V5, V6, V7, V8)",
    "V5 = V1; V6 = V3; V7 = a; V8 = a",
    "V5 = V2; V6 = V4; V7 = b; V8 = c",
  )
}

test "supplied variables are skipped however many the terms have" {
  count = each(0, 1, 2, 1000)
  (taken, hole) = (numbered(count, n => "V{n}"), "V{count + 1}")
  check_case(
    f_of(taken + ["a"]),
    f_of(taken + ["b"]),
    f_of(taken + [hole]),
    "{hole} = a",
    "{hole} = b",
  )
}

test "a template can be generalised again, and then tried as a pattern" {
  check_case("f(a, a, k)", "f(b, b, k)", "f(V1, V1, k)", "V1 = a", "V1 = b")
  check_case("f(V1, V1, k)", "f(c, d, k)", "f(V2, V3, k)", "V2 = V1; V3 = V1", "V2 = c; V3 = d")

  pattern = parse("f(V2, V3, k)")
  expect terms.try_pattern(pattern, parse("f(a, a, k)")) == parse_bindings("V2 = a; V3 = a")
  expect terms.try_pattern(pattern, parse("f(a, b, j)")) fails Mismatch { path: [2] }
}

test "a supply that repeats itself, or gives no variable, is a panic" {
  (left, right) = (parse("f(a, b)"), parse("f(b, a)"))
  supplied = parse(each("H", "a"))
  sim.allow_panics(1)
  expect tasks.isolated(
    () => terms.generalise(left, right, () => supplied)
  ) fails tasks.StopReport { .. }
}

fn check_generalise(left: Term, right: Term) {
  found = generalise(left, right, ["X", "Y"])
  expect model.substitute(found.template, found.left) == left
  expect model.substitute(found.template, found.right) == right

  given = model.variables(left).union(model.variables(right))
  expect Set.of(found.left.keys()) == model.variables(found.template).difference(given)
  expect found.left.keys() == found.right.keys()
  in_order = model.variables(found.template).keys()
  expect found.left.keys() == in_order.filter(name => not given.has(name))

  expected = model.generalise(left, right)
  expect model.is_special_case(found.template, expected)
    and model.is_special_case(expected, found.template)
}

test "every small pair generalises as in the textbook" {
  all = small_terms(4)
  for left in all {
    for right in all { check_generalise(left, right) }
  }
}

test "random pairs generalise as in the textbook" (seed: Int) {
  var rng = random.new(seed)
  for _ in 0..20 {
    (left, right) = random_pair(edit rng)
    check_generalise(left, right)
  }
}

// Random pairs seldom repeat a difference. These ones are large, and nearly alike.
test "large differences share a variable just when they're equal" (seed: Int) {
  var rng = random.new(seed), lefts = List<Term>(), rights = List<Term>()
  (left, right) = (random_term(edit rng, 6), random_term(edit rng, 6))
  for _ in 0..12 {
    lefts.push(:node("l", [if rng.below(2) == 0 { left } else { with_slips(edit rng, left) }]))
    rights.push(:node("r", [if rng.below(2) == 0 { right } else { with_slips(edit rng, right) }]))
  }

  check_generalise(:node("t", lefts), :node("t", rights))
}

// This uses the definition of a most specific template, and no algorithm.
test "every other small template is more general" {
  all = small_terms(4)
  for other in all {
    special_cases = all.filter(term => model.is_special_case(term, other))
    for left in special_cases {
      for right in special_cases {
        expect model.is_special_case(generalise(left, right).template, other)
      }
    }
  }
}

fn full_name(term: Term) -> Text {
  if term is :node(name, _) { name } else { panic("a variable has no label") }
}

// The walk itself only compares the two roots, and each difference with the constant opposite it.
fn only_in_the_walk(a: Term, b: Term) -> Bool {
  (x, y) = (full_name(a), full_name(b))
  if x == "t" and y == "t" { return true }
  if (x == "c") == (y == "c") { panic("the labels should have told two differences apart") }
  false
}

// Generalises each of these against a constant, both ways round. They're all unequal, and every
// constructor has a label of its own. So it should never compare two of them, which is the step
// that makes it quadratic.
fn count_holes(take differences: List<Term>) -> Int {
  syntax = Syntax { ..terms, same_constructor: only_in_the_walk, label_of: full_name }
  constants = Term.node("t", differences.map(_ => leaf("c")))
  varied = Term.node("t", differences)
  count = generalise_in(syntax, varied, constants).left.size
  expect generalise_in(syntax, constants, varied).left.size == count
  count
}

fn leaf(name: Str) -> Term { :node(name, []) }

test "labels tell differences apart even if they read alike end to end" {
  (long, short) = (leaf("a/0 a"), leaf("a"))
  expect count_holes([:node("f", [long, short]), :node("f", [short, long])]) == 2
}

test "labels tell differences apart whatever text they hold" {
  pieces: List<Text> = ["", "a", " ", "/0 ", "/1 ", "?4 ", "0:", "1:"]
  names = Set.of(pieces.flat_map(start => pieces.map(end => start + end))).keys()
  var differences = List<Term>()
  for first in names {
    for second in names {
      differences.push(:node("f", [leaf(first), leaf(second)]))
      differences.push(:node(first, [:node(second, [leaf("")])]))
    }
  }

  expect count_holes(differences) == 2 * names.size * names.size
}

test "labels tell every two small differences apart" {
  all = small_terms(5)
  expect count_holes(all) == all.size
}

// Puts each end at the bottom of a deep term, and in the middle of a wide one.
fn buried(ends: [Term], alike: Size) -> List<Term> {
  padding = List.filled(alike, leaf("a"))
  var differences = List<Term>()
  for end in ends {
    var deep = end
    for _ in 0..alike { deep = :node("g", [deep]) }
    differences.push(deep)
    differences.push(:node("h", padding + [end] + padding))
  }

  differences
}

test "labels tell differences apart however much of them is alike" {
  ends = small_terms(3)
  expect count_holes(buried(ends, each(1, 2, 3, 4, 50, 1000))) == 2 * ends.size
}

// It would take too many of these to show a quadratic cost on the clock.
test "labels tell differences apart after 200,000 nodes that are alike" {
  set_time_limit(120s)
  expect count_holes(buried([leaf("a"), leaf("b")], 200_000)) == 4
}
