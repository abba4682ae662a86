// Infers the types of some function calls, as a type checker would.

import unify { Syntax, Unifier }

type Type = unknown(Text) | int | bool | list(Type) | function(Type, Type)

const types: Syntax<Type, Text> = Syntax { variable_of, same_constructor, children_of, rebuild }

fn variable_of(term: Type) -> Text? {
  if term is :unknown(name) { name } else { none }
}

fn same_constructor(a: Type, b: Type) -> Bool {
  (a, b) is (:int, :int)
    | (:bool, :bool)
    | (:list(_), :list(_))
    | (:function(_, _), :function(_, _))
}

fn children_of(term: Type) -> List<read Type> {
  match term {
    :unknown(_) | :int | :bool => []
    :list(item) => [item]
    :function(from, to) => [from, to]
  }
}

fn rebuild(term: Type, take children: List<Type>) -> Type {
  match term {
    :unknown(_) | :int | :bool => term
    :list(_) => :list(children.remove(0))
    :function(_, _) => :function(children.remove(0), children.remove(0))
  }
}

fn show(term: Type) -> Text {
  match term {
    :unknown(name) => name
    :int => "Int"
    :bool => "Bool"
    :list(item) => "[{show(item)}]"
    :function(from, to) => "({show(from)} -> {show(to)})"
  }
}

// Prints the type of `call`, which passes `argument` to `function`, and returns that type.
fn infer(edit known: Unifier<Type, Text>, call: Str, function: Type, argument: Type) -> Type {
  returned = Type.unknown("the type of {call}")
  known.unify(function, :function(argument, returned)) catch e {
    (left, right) = (show(e.so_far.apply(e.left)), show(e.so_far.apply(e.right)))
    Console.print("{call} needs {left} to be {right}: {e}")
    return returned
  }

  Console.print("{call}: {show(known.apply(returned))}")
  returned
}

fn main() {
  (a, b, x) = (Type.unknown("a"), Type.unknown("b"), Type.unknown("x"))
  map = Type.function(:function(a, b), :function(:list(a), :list(b)))

  var known = Unifier.new(types)
  mapper = infer(edit known, "map(is_even)", map, :function(:int, :bool))
  _ = infer(edit known, "map(is_even)([true])", mapper, :list(:bool))
  _ = infer(edit known, "map(is_even)([1])", mapper, :list(:int))
  _ = infer(edit known, "x(x)", x, x)
}
