# Notes

## Open questions
- **Which term is a path in?** A clash can lie inside what a variable stands for, as in `f(X, X)` against `f(g(a), g(b))`, and then neither term need have the whole path as it's written. Here a path carries on through the variables that were bound before the failure, and the failure holds those bindings.
- **Where does the path of a variable that would contain itself end?** Here it ends where the variable meets the term that contains it, and not at the variable's place inside that term.
- **Is `X` in one term the same variable as `X` in the other?** Here it is when unifying and generalising. When matching, the subject's variables are constants, whatever they're called.

## Rules that must always hold
1. Applying a unifier makes both terms equal.
2. Every other unifier is a special case of the one that I get, and I'm only refused if there's none.
3. Matching binds only the pattern's variables, and turns the pattern into the subject whenever that can be done.
4. A generalisation is the most specific one, and its two substitutions give my terms back.
5. A failure's path leads to a real clash, or to a variable that would have to contain itself.
6. A failed unification leaves what I had already unified as it was.
7. Only asking for a fully substituted term can take exponential time or memory, and no term is too deep.

## Other rules
- Two nodes with different numbers of children clash, whatever `same_constructor` says.
- Where two free variables meet, the left one is bound to the right one.
- A variable that both terms have in the same place stays in the template, and neither substitution binds it.
- A supplied variable that either term already has is skipped.
- A template keeps the left term's nodes, so anything that `same_constructor` ignores, such as a source position, comes from there.
- After a failed call on a Unifier, `so_far` leaves out the earlier bindings that neither term leads to.
- Printing a failure shows its kind and path, but no terms, since the user's type may not be printable.
