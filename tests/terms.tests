// The terms that most tests use. They're written as in Prolog, where a variable has a capital.

import scan
import unify { Syntax, Unifier }

pub type Term = variable(Text) | node(Text, List<Term>)

pub const terms: Syntax<Term, Text> = Syntax { variable_of, same_constructor, children_of, rebuild }

pub const labelled_terms: Syntax<Term, Text> = Syntax { ..terms, label_of: first_letter }

// These panic at any call that Syntax promises not to make.

fn variable_of(term: Term) -> Text? {
  if term is :variable(name) { name } else { none }
}

fn name_of(term: Term) -> Str {
  :node(name, _) = term else panic("a variable has no constructor")
  name
}

// f and f2 share a label, though they aren't the same constructor.
fn first_letter(term: Term) -> Text { name_of(term).first_bytes(1) }

fn same_constructor(a: Term, b: Term) -> Bool { name_of(a) == name_of(b) }

fn children_of(term: Term) -> List<read Term> {
  :node(_, children) = term else panic("a variable has no children")
  children.map(child => child)
}

fn rebuild(term: Term, take children: List<Term>) -> Term {
  if children.is_empty() or children.size != children_of(term).size { panic("wrong children") }
  :node(name_of(term), children)
}

const name_bytes = ascii_set_where(c => c is 'a'..='z' | 'A'..='Z' | '0'..='9')

pub fn parse(text: Str) -> Term {
  var input = scan.new(text)
  term = parse_term(edit input)
  input.expect_end()
  term
}

fn parse_term(edit input: scan.Scanner) -> Term {
  name: Text = input.eat_word(name_bytes)
  if name.is_empty() { fail input.error("expected a name") }
  if name[0] is 'A'..='Z' { return :variable(name) }

  var children = List<Term>()
  if input.eat_token("(") {
    while not input.eat_token(")") {
      children.push(parse_term(edit input))
      _ = input.eat_token(",")
    }
  }

  :node(name, children)
}

pub fn show(term: Term) -> Text {
  match term {
    :variable(name) => name
    :node(name, []) => name
    :node(name, children) => "{name}({children.map(show).join(", ")})"
  }
}

// Reads bindings such as "X = a; Y = f(X)".
pub fn parse_bindings(text: Str) -> Map<Text, Term> {
  var bindings = Map<Text, Term>()
  for binding in text.split(';') {
    (name, value) = binding.cut('=')
    if value is some(term) { bindings[name.trim()] = parse(term) }
  }

  bindings
}

pub fn show_bindings(bindings: Map<Text, Term>) -> Text {
  bindings.map((name, term) => "{name} = {show(term)}").sorted().join("; ")
}

// Gives a new Unifier each of some equations, such as "X = a; Y = f(X)".
pub fn unifier_of(equations: Str) -> Unifier<Term, Text> {
  var unifier = Unifier.new(terms)
  for name, value in parse_bindings(equations) { unifier.unify(:variable(name), value) }
  unifier
}

pub fn expanded(unifier: Unifier<Term, Text>) -> Map<Text, Term> {
  Map.of(unifier.bound_variables(), name => (name, unifier.get(name) else panic("it's bound")))
}
