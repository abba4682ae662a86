# Notes

## Open questions
- **Which term is a path in?** A clash can lie inside what a variable stands for, as in `f(X, X)` against `f(g(a), g(b))`, and then neither term need have the whole path as it's written. Here a path carries on through the variables that were bound before the failure, and the failure holds those bindings.
- **Where does the path of a variable that would contain itself end?** Here it ends where the variable meets the term that contains it, and not at the variable's place inside that term.
- **Is `X` in one term the same variable as `X` in the other?** Here it is when unifying and generalising. When matching, the subject's variables are constants, whatever they're called.
- **Should a term that shares its children cost only what it takes in memory?** Here it costs its size as a tree, since the spec's four functions can't tell that two children are one. With children in a `Frozen`, and X1 = pair(X0, X0) and so on up to X22, `apply(X22)` is small, but passing it to any call reads eight million nodes. Passing X22 itself is cheap. To do better, a Syntax would have to give each node an identity.
- **May each `unify` read all the bindings that its terms lead to?** Here it does, for the occurs check, and it saves them again. So T1 = list(T0), T2 = list(T1) and so on take 5 s for 10,000 calls and over two minutes for 40,000, though one call with all those equations is nearly linear. To do better, a Unifier would keep its graph between calls, and either keep that in order or put off the occurs check.
- **Should `label_of` be required?** Here it's optional, as the spec lists no such function, and without it `generalise` is quadratic: 13 s for 10,000 differences of 20 children each. `same_constructor` alone can't avoid that.
- **Whose source position does a variable's value have?** Here it's that of any of the nodes that were made equal. Unifying `f(X, X, Y)` with `f(a, a, X)` gives X the first `a` and Y the second. If X is bound to a free variable, a later `unify` can give it another occurrence of that variable, even if the call binds nothing. The same goes for a failure's `left` or `right` where the path meets a bound variable, so it may come from the other term. Always keeping the first would take a second set of links in the solver.

## Rules that must always hold
1. Applying a unifier makes both terms equal.
2. Every other unifier is a special case of the one that I get, and I'm only refused if there's none.
3. Matching binds only the pattern's variables, and turns the pattern into the subject whenever that can be done.
4. A generalisation is the most specific one, and its two substitutions give my terms back.
5. A failure's path leads to a real clash, or to a variable that would have to contain itself.
6. A failed unification leaves what I had already unified as it was.
7. Only asking for a fully substituted term can take time or memory that's exponential in the size of the terms that I passed, and no term is too deep. A term's size is that of its tree, so a subterm that it shares counts each time, even if `apply` made it.

## Other rules
- Two nodes with different numbers of children clash, whatever `same_constructor` says.
- Where two free variables meet, the left one is bound to the right one.
- A variable that both terms have in the same place stays in the template, and neither substitution binds it.
- A supplied variable that either term already has is skipped.
- A template keeps the left term's nodes, so anything that `same_constructor` ignores, such as a source position, comes from there.
- `apply` and `substitute` change nothing but the bound variables, so every other node keeps its source position.
- A failure's `left` and `right` are the caller's own nodes at its path, with their source positions, unless the path meets a bound variable.
- Printing a failure shows its kind and path, but no terms, since the user's type may not be printable.
