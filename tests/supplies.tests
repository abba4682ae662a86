// Supplies of fresh variables, for any type of term. Pass one as `() => supply.next()`.

import ./terms { Term }

// Gives the variables that `variable_for` makes of 1, 2 and so on.
pub data Supply<T: Owned> { variable_for: fn(Int) -> T, count: Int = 0 }

pub fn Supply.next(edit self) -> T {
  @count += 1
  @variable_for(@count)
}

// With the prefix V, this gives V1, V2 and so on. Any `first_names` take the first ones' places.
pub fn counting(prefix: Str, first_names: List<Text> = []) -> Supply<Term> {
  Supply { variable_for: numbered_variable(prefix, first_names, _) }
}

fn numbered_variable(prefix: Str, first_names: List<Text>, number: Int) -> Term {
  :variable(first_names.get(number - 1) else "{prefix}{number}")
}
