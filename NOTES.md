# Notes

## Rules that must always hold
1. Applying a unifier makes both terms equal, and every other unifier is a special case of it. I'm only refused if there's none.
2. Matching binds only the pattern's variables, and turns the pattern into the subject whenever that can be done.
3. A generalisation is the most specific one: two places share a fresh variable just when they differ in the same way. Its two substitutions give my terms back.
4. A fresh variable is new to both terms, and a supply that gives only variables and never repeats itself causes no panic.
5. A failure's path leads to a real clash, or to a variable that would have to contain itself.
6. A failed unification leaves the Unifier as it was, and so does checking a signature, whatever the answer.
7. A scheme quantifies just those of its term's free variables that aren't free in its environment.
8. An instance is its scheme's body with just the quantified variables renamed, each to a different new variable, in any Unifier and whatever has been unified since the scheme was made.
9. Making an instance binds only supplied variables. Whatever the supply, it changes no value or earlier instance in that Unifier, and takes none of an earlier instance's variables.
10. A scheme covers a signature just when replacing its quantified variables, and no others, can turn its body into the signature's.
11. No term is too deep, and only asking for a fully substituted term can take time or memory that's exponential in the size of the terms that I passed. A term's size is that of its tree, so a subterm that it shares counts each time, even if `apply` made it. Nor do the parts of a scheme that have no quantified variable ever make a run of lets exponential.
12. If each constructor has a label of its own, generalising takes time that's linear in the size of the two terms.

## Other rules
### Unifying and matching
- X is the same variable in both terms, except in matching.
- Two nodes with different numbers of children clash, whatever `same_constructor` says.
- Where two free variables meet, the left one is bound to the right one.
- The path of a variable that would contain itself ends where it meets that term, and not at its place inside it.
- A failure's `so_far` leaves out just the earlier bindings that neither term leads to.
- Printing a failure shows its kind and path, but no terms, since the user's type may not be printable.
- Chains of variables are shortened as they grow, so a call follows about log n links for a variable, among n bindings.

### Generalising
- A variable that both terms have in the same place stays in the template, and neither substitution binds it.
- A supplied variable that either term already has is skipped, however many there are.

### Schemes and instances
- Free and quantified variables are listed in the order that they first appear, from left to right, once the Unifier is applied to the term or to the variables that the scheme shares.
- A variable that was bound when a scheme was made is no part of the scheme. Another Unifier may bind it to something else, or take it from a supply.
- `scheme_of` reads its whole environment, but a scheme that shares nothing can be left out of that.
- An instance's quantified variables take the supply's first usable variables, in their order.
- A supplied variable is skipped just if the scheme quantifies or shares it, if the Unifier binds it or has it in a value, or if an earlier instance in that Unifier has it. One that a Unifier has only met, in an equation that failed or that put it in no binding, isn't skipped.
- A copy of a Unifier skips the variables of the instances that were made before it, but a failure's `so_far` knows of no instances.
- A supply that repeats itself within a call panics even if that variable was skipped.
- An instance may take a variable from the supply for a part with no quantified variable, even if the scheme was made with nothing bound. Its `term` may be just that variable.
- A part that has no quantified variable, and was a variable's value, is copied into a Unifier once and then reused. It's copied again once a variable that it shares has been bound.

### Signatures
- A signature's quantified variable equals no free variable, even one of the same name that the Unifier puts in its body.
- A refusal's path is the one that matching gives, with the scheme's body as the pattern. It comes with no terms, since a part of a body can be exponentially large.
- A check reads both schemes and all the bindings that they lead to, even if they differ at the root.

### Source positions, and whatever else `same_constructor` ignores
- `apply` and `substitute` change nothing but the bound variables, so every other node keeps its position.
- A variable's value may have the position of any node that it was made equal to, and a later call may change which, even one that binds nothing.
- A template keeps the left term's nodes, with their positions.
- A failure's `left` and `right` are the caller's own nodes at its path, with their positions, unless the path meets a bound variable. Then they may come from either term.
- An instance keeps its body's positions. But a part that has no quantified variable, and was a variable's value, may have those of an equal value that the Unifier holds.
