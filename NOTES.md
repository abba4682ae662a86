# Notes

## Open questions
- Is it all right that a `const` can't hold a Unifier on which `unify` has failed, or a `NoUnifier`? A failure can only avoid copying the Syntax by sharing it in a Frozen, which Stet allows in no constant. Any other Unifier, and any Scheme, can be a `const`.
- Is it all right that, with no `label_of`, `instantiate` is quadratic in a scheme's parts that had the same variable in different Unifiers and differ only in their constructors? Only comparing can tell those apart, and giving up on it would break rule 16, so the rule was kept.

## Rules that must always hold
1. Applying a unifier makes both terms equal.
2. Every other unifier is a special case of the one that I get, and I'm only refused if there's none.
3. Matching binds only the pattern's variables, and turns the pattern into the subject whenever that can be done.
4. A generalisation is the most specific one: two places share a fresh variable just when they differ in the same way. Its two substitutions give my terms back.
5. A failure's path leads to a real clash, or to a variable that would have to contain itself.
6. A failed unification leaves what I had already unified as it was.
7. Only asking for a fully substituted term can take time or memory that's exponential in the size of the terms that I passed, and no term is too deep. A term's size is that of its tree, so a subterm that it shares counts each time, even if `apply` made it.
8. A fresh variable is new to both terms, and a supply that gives only variables and never repeats itself causes no panic.
9. If each constructor has a label of its own, generalising takes time that's linear in the size of the two terms.
10. An instance is its scheme's body with just the quantified variables renamed, each to a different new variable, in any Unifier and whatever has been unified since the scheme was made.
11. A scheme quantifies just those of its term's free variables that aren't free in its environment.
12. Making an instance binds only supplied variables, and changes no value that the Unifier had.
13. A scheme covers a signature just when replacing its quantified variables, and no others, can turn its body into the signature's.
14. Checking a signature leaves the Unifier as it was, whatever the answer.
15. Making an instance never changes an earlier one in that Unifier, or takes one of its variables, whatever the supply.
16. The parts of a scheme that have no quantified variable never make a run of lets exponential.

## Other rules
- A path carries on through the variables that were bound before the failure, and the failure holds those bindings. So neither term need have the whole path as it's written.
- The path of a variable that would contain itself ends where it meets that term, and not at its place inside it.
- X is the same variable in both terms, except in matching, where the subject's variables are constants.
- Two nodes with different numbers of children clash, whatever `same_constructor` says.
- Where two free variables meet, the left one is bound to the right one.
- A variable that both terms have in the same place stays in the template, and neither substitution binds it.
- A supplied variable that either term already has is skipped, however many there are.
- A template keeps the left term's nodes, so anything that `same_constructor` ignores, such as a source position, comes from there.
- `apply` and `substitute` change nothing but the bound variables, so every other node keeps its source position.
- A variable's value may have the source position of any node that it was made equal to, and a later call may change which, even one that binds nothing.
- A failure's `left` and `right` are the caller's own nodes at its path, with their source positions, unless the path meets a bound variable. Then they may come from either term.
- Printing a failure shows its kind and path, but no terms, since the user's type may not be printable.
- A scheme's free variables are listed in the order that they first appear in its body, once the Unifier is applied to the variables that it shares.
- A variable that was bound when a scheme was made is no part of the scheme. Another Unifier may bind it to something else, or take it from a supply.
- A variable that a Unifier has only met, in an equation that failed or that put it in no binding, isn't skipped in a supply.
- A copy of a Unifier skips the variables of the instances that were made before it, but a failure's `so_far` knows of no instances.
- An instance may take a variable from the supply for a part with no quantified variable, even if the scheme was made with nothing bound. Its `term` may be just that variable.
- A supply that repeats itself within a call panics even if that variable was skipped.
- A signature's quantified variable equals no free variable, even one of the same name that the Unifier puts in its body.
- A signature that isn't covered gives only a path, and no terms, since a part of a body can be exponentially large.

## Limits
- A term costs its size as a tree, however it's shared. But a `try_pattern` that fails costs only what it compared.
- Each `unify` may read all the bindings that its terms lead to.
- Each check of a signature reads both schemes and all the bindings that they lead to, even if they differ at the root.
- `label_of` is optional, and without it `generalise` is quadratic in the number of differences.
- Each instance reads its whole scheme, and copies the parts that have quantified variables, so those may double in each round of a run of lets.
- A part with no quantified variable is copied into a Unifier again once a variable that it shares has been bound.
- Starting a Unifier, as a one-off `unify` does too, copies what the Syntax's functions hold, unless that's in a Frozen. So does copying a Unifier that has had no failure.
