// The textbook definitions, slow and recursive. They call nothing in the package.

import ./terms { Term }

pub fn substitute(term: Term, bindings: Map<Text, Term>) -> Term {
  match term {
    :variable(name) => bindings.get(name) else term
    :node(name, children) => :node(name, children.map(child => substitute(child, bindings)))
  }
}

pub fn variables(term: Term) -> Set<Text> {
  match term {
    :variable(name) => Set<Text>.of([name])
    :node(_, children) => Set.of(children.flat_map(child => variables(child).keys()))
  }
}

pub fn subterm(term: Term, path: [Size]) -> Term? {
  [index, ..] = path else return term
  :node(_, children) = term else return none
  subterm(try children.get(index), path[1..])
}

// Whether two terms are the same variable, or the same constructor with as many children.
pub fn same_root(a: Term, b: Term) -> Bool {
  if a is :node(f, xs) and b is :node(g, ys) { f == g and xs.size == ys.size } else { a == b }
}

// Whether some substitution turns `general` into `special`. The only one that could gives each
// variable the subterm that's opposite it.
pub fn is_special_case(special: Term, general: Term) -> Bool {
  substitute(general, Map.of_pairs(opposites(general, special))) == special
}

fn opposites(general: Term, special: Term) -> List<(Text, Term)> {
  if general is :variable(name) { return [(name, special)] }
  var all = List<(Text, Term)>()
  if general is :node(_, xs) and special is :node(_, ys) and xs.size == ys.size {
    for index, x in xs { all.append(opposites(x, ys[index])) }
  }

  all
}

pub data Mismatch { path: List<Size>, expected: Term, found: Term }

// Gives each variable the first subterm that's opposite it, and returns the first place where the
// pattern then differs from the subject. A constructor of the pattern's is given as it's written.
pub fn mismatch(pattern: Term, subject: Term) -> Mismatch? {
  var bindings = Map<Text, Term>()
  for (name, term) in opposites(pattern, subject) { _ = bindings.get_or_insert(name, term) }
  filled = substitute(pattern, bindings)
  path = try disagreement(filled, subject)
  source = if subterm(pattern, path) is some(:node(_, _)) { pattern } else { filled }
  Mismatch {
    path,
    expected: subterm(source, path) else panic("both terms have the path"),
    found: subterm(subject, path) else panic("both terms have the path"),
  }
}

// If there's a `stuck_at`, the bindings are those that were made before it.
pub data Unification { bindings: Map<Text, Term> = Map(), stuck_at: List<Size>? = none }

// Robinson's algorithm: apply the bindings, and bind a variable at the first disagreement.
pub fn unify(left: Term, right: Term) -> Unification {
  var bindings = Map<Text, Term>()
  loop {
    (a, b) = (substitute(left, bindings), substitute(right, bindings))
    path = disagreement(a, b) else return Unification { bindings }
    (name, value) = match (subterm(a, path), subterm(b, path)) {
      (some(:variable(x)), some(other)) => (x, other)
      (some(other), some(:variable(x))) => (x, other)
      else => return Unification { bindings, stuck_at: path }
    }

    if variables(value).has(name) { return Unification { bindings, stuck_at: path } }
    step = Map<Text, Term>.of_pairs([(name, value)])
    for _, edit term in bindings { term = substitute(term, step) }
    bindings[name] = value
  }
}

fn disagreement(left: Term, right: Term) -> List<Size>? {
  if not same_root(left, right) { return [] }
  if left is :node(_, xs) and right is :node(_, ys) {
    for index, x in xs {
      if disagreement(x, ys[index]) is some(rest) { return [index] + rest }
    }
  }

  none
}

// Plotkin's least general generalisation. A variable is named after the pair that it stands for.
pub fn generalise(left: Term, right: Term) -> Term {
  if left == right { return left }
  if left is :node(name, xs) and right is :node(_, ys) and same_root(left, right) {
    return :node(name, List.filled_by(xs.size, index => generalise(xs[index], ys[index])))
  }

  :variable("{left} or {right}")
}

// In the body, each quantified variable has a private name that no other term uses.
pub data Scheme { quantified: List<Text>, body: Term }

fn private_name(name: Str) -> Text { "'{name}" }

// A scheme in the environment is given as its body.
pub fn scheme_of(term: Term, environment: [Term], bindings: Map<Text, Term>) -> Scheme {
  body = substitute(term, bindings)
  kept = variables(substitute(:node("all", environment), bindings))
  quantified = variables(body).keys().filter(name => not kept.has(name))
  hidden = Map.of(quantified, name => (name, Term.variable(private_name(name))))
  Scheme { quantified, body: substitute(body, hidden) }
}

pub fn Scheme.free_variables(self, bindings: Map<Text, Term>) -> List<Text> {
  variables(substitute(@body, bindings)).keys().filter(name => not name.starts_with("'"))
}

pub fn Scheme.instance(self, fresh: Map<Text, Term>) -> Term {
  substitute(@body, Map.of_pairs(fresh.map((name, term) => (private_name(name), term))))
}

// Returns the path where the scheme doesn't cover the signature, or none if it does.
pub fn Scheme.uncovered_at(self, signature: Scheme, bindings: Map<Text, Term>) -> List<Size>? {
  mismatch(@with_constants(bindings), signature.with_constants(bindings))?.path
}

// Applies the bindings to the body, and turns each free variable into a constant.
fn Scheme.with_constants(self, bindings: Map<Text, Term>) -> Term {
  constants = Map.of(@free_variables(bindings), name => (name, Term.node(name, [])))
  substitute(substitute(@body, bindings), constants)
}
