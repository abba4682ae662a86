// Infers the types of some function calls and `let` expressions, as a type checker would.

import unify { NoUnifier, Scheme, Syntax, Unifier }

type Type = unknown(Text) | int | bool | list(Type) | function(Type, Type) | pair(Type, Type)

const types: Syntax<Type, Text> = Syntax { variable_of, same_constructor, children_of, rebuild }

fn variable_of(term: Type) -> Text? {
  if term is :unknown(name) { name } else { none }
}

fn same_constructor(a: Type, b: Type) -> Bool {
  (a, b) is (:int, :int)
    | (:bool, :bool)
    | (:list(_), :list(_))
    | (:function(_, _), :function(_, _))
    | (:pair(_, _), :pair(_, _))
}

fn children_of(term: Type) -> List<read Type> {
  match term {
    :unknown(_) | :int | :bool => []
    :list(item) => [item]
    :function(from, to) => [from, to]
    :pair(first, second) => [first, second]
  }
}

fn rebuild(term: Type, take children: List<Type>) -> Type {
  match term {
    :unknown(_) | :int | :bool => term
    :list(_) => :list(children.remove(0))
    :function(_, _) => :function(children.remove(0), children.remove(0))
    :pair(_, _) => :pair(children.remove(0), children.remove(0))
  }
}

fn show(term: Type) -> Text {
  match term {
    :unknown(name) => name
    :int => "Int"
    :bool => "Bool"
    :list(item) => "[{show(item)}]"
    :function(from, to) => "({show(from)} -> {show(to)})"
    :pair(first, second) => "({show(first)}, {show(second)})"
  }
}

fn print_refusal(source: Str, e: NoUnifier<Type, Text>) {
  (left, right) = (show(e.so_far.apply(e.left)), show(e.so_far.apply(e.right)))
  Console.print("{source} needs {left} to be {right}: {e}")
}

// Prints the type of `call`, which passes `argument` to `function`, and returns that type.
fn infer(edit known: Unifier<Type, Text>, call: Str, function: Type, argument: Type) -> Type {
  returned = Type.unknown("the type of {call}")
  known.unify(function, :function(argument, returned)) catch e {
    print_refusal(call, e)
    return returned
  }

  Console.print("{call}: {show(known.apply(returned))}")
  returned
}

type Expression =
  | literal(Type)
  | name(Text)
  | lambda(Text, Expression)
  | call(Expression, Expression)
  | pair(Expression, Expression)
  | let_in(Text, Expression, Expression)

// `names` and `schemes` have an item for each name that's in scope, with the innermost last.
type Checker {
  known: Unifier<Type, Text>,
  names: List<Text> = [],
  schemes: List<Scheme<Type, Text>> = [],
  unknowns: Int = 0,
}

// Every unknown comes from one count, so an instance's variables are new to the whole expression.
fn next_unknown(edit count: Int) -> Type {
  count += 1
  :unknown("t{count}")
}

fn Checker.type_of(edit self, expression: Expression) -> Type {
  match expression {
    :literal(its_type) => its_type
    :name(name) => {
      at = @names.find_last_where(other => other == name) else panic("the name is in scope")
      @known.instantiate(@schemes[at], () => next_unknown(edit @unknowns)).term
    }
    :lambda(parameter, body) => {
      // A parameter has one type throughout, so its scheme quantifies nothing.
      from = next_unknown(edit @unknowns)
      :function(from, @type_with(parameter, @known.scheme_of(from, [from]), body))
    }
    :call(function, argument) => {
      (called, from, to) = (@type_of(function), @type_of(argument), next_unknown(edit @unknowns))
      @known.unify(called, :function(from, to))
      to
    }
    :pair(first, second) => :pair(@type_of(first), @type_of(second))
    :let_in(name, value, body) => {
      its_type = @type_of(value)
      @type_with(name, @known.scheme_of(its_type, schemes: @schemes), body)
    }
  }
}

// Returns the type of `body`, with one more name in scope.
fn Checker.type_with(
  edit self,
  name: Str,
  take scheme: Scheme<Type, Text>,
  body: Expression,
) -> Type {
  @names.push(name)
  @schemes.push(scheme)
  found = @type_of(body)
  _ = @names.pop()
  _ = @schemes.pop()
  found
}

fn print_type(source: Str, expression: Expression) {
  var checker = Checker { known: Unifier.new(types) }
  found = checker.type_of(expression) catch e {
    print_refusal(source, e)
    return
  }

  Console.print("{source}: {show(checker.known.apply(found))}")
}

// Prints whether the expression can be declared with this signature.
fn print_verdict(source: Str, expression: Expression, declared: Type) {
  var checker = Checker { known: Unifier.new(types) }
  found = checker.type_of(expression) catch e {
    print_refusal(source, e)
    return
  }

  known = checker.known
  known.check_signature(known.scheme_of(found), known.scheme_of(declared)) catch e {
    Console.print("{source} is refused as {show(declared)}: {e}")
    return
  }

  Console.print("{source} is accepted as {show(declared)}")
}

// Returns `(name(1), name(true))`.
fn used_twice(name: Str) -> Expression {
  :pair(:call(:name(name), :literal(:int)), :call(:name(name), :literal(:bool)))
}

fn main() {
  (a, b, x) = (Type.unknown("a"), Type.unknown("b"), Type.unknown("x"))
  map = Type.function(:function(a, b), :function(:list(a), :list(b)))

  var known = Unifier.new(types)
  mapper = infer(edit known, "map(is_even)", map, :function(:int, :bool))
  _ = infer(edit known, "map(is_even)([true])", mapper, :list(:bool))
  _ = infer(edit known, "map(is_even)([1])", mapper, :list(:int))
  _ = infer(edit known, "x(x)", x, x)

  print_type(
    "let id = x => x in (id(1), id(true))",
    :let_in("id", :lambda("x", :name("x")), used_twice("id")),
  )
  print_type(
    "f => let g = f in (g(1), g(true))",
    :lambda("f", :let_in("g", :name("f"), used_twice("g"))),
  )

  identity = Expression.lambda("x", :name("x"))
  print_verdict("x => x", identity, :function(:int, :int))
  print_verdict("x => x", identity, :function(:unknown("A"), :unknown("B")))
}
