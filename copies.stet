// Finds the copies of fixed parts that a Unifier holds. See fixed_parts.stet.

part of unify

// The variables that `instantiate` has bound to copies, by their marks, and the mark of each. These
// are only hints, since a copy is compared before it's reused.
type CopyIndex<Term: Owned + Copy, Variable: Key + Owned + Copy> {
  by_mark: Map<Mark<Variable>, List<Term>> = Map(),
  marks: Map<Variable, Mark<Variable>> = Map(),
}

fn CopyIndex.add(edit self, take mark: Mark<Variable>, bound: NewVariable<Term, Variable>) {
  @by_mark.get_or_insert(mark, []).push(bound.term)
  @marks[bound.variable] = mark
}

// Returns the last `count` variables that were added with this mark, or all if there are fewer.
fn CopyIndex.latest(self, mark: Mark<Variable>, count: Size) -> [Term] {
  from self

  copies = @by_mark.get(mark) else return []
  copies.last_items(count)
}

fn CopyIndex.marks_of(self, variables: Set<Variable>) -> Map<Variable, Mark<Variable>> {
  var marks = Map<Variable, Mark<Variable>>()
  for variable in variables {
    if @marks.get(variable) is some(mark) { marks[variable] = mark }
  }

  marks
}

// Says where a copy came from, so that it's found again from any later scheme. It describes the
// value as that was written when it was first copied, since `unify` may later put a variable in
// place of any subterm. Values from two Unifiers can have the same mark and still be unequal.
type Mark<Variable: Key + Owned + Copy> {
  // The variable that had the value then.
  origin: Variable,
  size: Size,
  sketch_hash: u64,
  // The value's variables, as the Unifier or the scheme that has this mark knows them.
  variables: List<Variable>,
}

// Returns the mark of `copied`, which is the value of the scheme's `variable` with its stand-ins
// put in.
fn Scheme.mark_for(
  self,
  syntax: Syntax<Term, Variable>,
  variable: Variable,
  copied: Term,
  stand_ins: Map<Variable, Term>,
) -> Mark<Variable> {
  if @marks.get(variable) is some(mark) {
    variables = mark.variables.map(original => {
      stand_in = stand_ins.get(original) else return original
      syntax.variable_of(stand_in) else panic("each stand-in is a variable")
    })

    return Mark { ..mark, variables }
  }

  no_bindings = Map<Variable, Term>()
  graph = TermGraph.of(syntax, [copied], no_bindings)
  Mark {
    origin: variable,
    size: graph.nodes.size,
    sketch_hash: fnv.hash_64(graph.sketch(syntax, 0)),
    variables: graph.first_uses.keys(),
  }
}
