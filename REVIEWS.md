# Reviews

## 2027-01-06, at dd91166
No bug was found.

### What was tried
All of it was from a separate project that adds the package.
- 60,000 random runs of up to 120 calls, against a newly written textbook model. They mixed equations, schemes, instances, signatures, matching and generalising. They also changed Unifier midway, made schemes of earlier instances, and supplied names that were in use. Every answer and path agreed, in 3 million equations and 1.3 million checks of signatures.
- Terms 1,000,000 deep, with their children held directly, or in a List, a Box, a Frozen, a Map or records. A dozen calls took 3 to 6 s for each type.
- 300,000 ties on either side, reversed and random chains of variables, and variable numbers that differ only in their high bits. Each took about a second or less.
- The types demo's checker on 100,000 `let`s with empty environments and on `id(id)(id)…`, one template for 100,000 log messages, both demos, and the examples in README.md.

### For the owner to decide
README.md or NOTES.md names each of these but the last. Each could still hurt a user.
1. **Should an instance share the parts that have no quantified variable?** It copies them, so a run of `let`s can take exponential time and memory with no call of `apply`. Start with the scheme of `int`. Then, 22 times, make two instances, unify a new T with their `pair`, and make T's scheme. That took 34 s and 3.8 GB, and left 8 million bindings. Each further round doubles it. The same 22 equations without schemes took under a millisecond. In the demo's checker, 20 lines of `let x = make_pair(x)(x)` from an `int` took 17 s. Each call keeps to its stated cost, but a reader of rule 7 in NOTES.md wouldn't expect the total.
2. **Is a warning enough for a supply that restarts?** An instance can then silently change an earlier one, even if its scheme quantifies nothing. After X = `int`, an instance of `fn(A, A)` with the supply t1, t2, … is `fn(t1, t1)`. Make an instance of X's scheme, with a supply that starts at t1 again. The first instance now applies to `fn(int, int)`. Restarting is safe in `generalise`, so a user may expect it to be here.
3. **Is it still all right that each `unify` reads all the bindings that it leads to?** This is a settled limit, but it can cost more than README.md's "a few seconds". With the demo's type, whose variables are named by text, T1 = `list(T0)`, T2 = `list(T1)` and so on took 15 s for 10,000 calls and 66 s for 20,000.
4. **Is a warning enough for a `label_of` that disagrees with `same_constructor`?** If `a` and `a2` are the same constructor with different labels, `f(a, a2)` and `f(b, b)` silently generalise to `f(V1, V2)`, and not to `f(V1, V1)`.
5. **Should README.md say that `rebuild` has to move its children?** `:f(children[0], children[1])` is lawful, but it copies them, which makes deep terms quadratic. The dozen calls above then took 17 s at a depth of 10,000. With `children.remove(0)`, as in the demo, they took 3 s at 1,000,000.

## 2027-01-07, at 91057a4
One bug was found. It's in a cost, and no answer was wrong.

### Bug: `unify` slows down with the size of a table that the Syntax holds
- **Input.** Take `type Term = variable(Int) | node(Int, List<Term>)`, whose symbols are numbers, and a `List<Text>` of 100,000 `names` for them. Give the Syntax `label_of: name_of(_, names)`, where `name_of` returns `names[symbol]`. Then do either of these 100,000 times:
  - On one Unifier, `unifier.unify(:node(1, []), :node(2, [])) catch _ { misses += 1 }`, which clashes.
  - `syntax.unify(:variable(0), :node(1, []))`, which succeeds.
- **The right answer.** Well under a second. README.md says that "`unify` takes nearly linear time in the two terms and the earlier bindings that they lead to", and here that's two nodes and no bindings. A stored argument is how a Syntax gets a symbol table, and a prover or a Prolog fails most of its unifications.
- **What it did.** Each loop took about 100 s in a release build, and 7 s with 10,000 names. Both took under 40 ms with no table, or with the table in a `Frozen`, which README.md doesn't suggest. A `variable_of(_, symbols)` with a Set of 10,000 took 11 to 12 s. A `Unifier.unify` that succeeds isn't slowed, and nor is a failed match.

### What was tried
All of it was from separate projects that add the package, and in places that the last review left.
- 10,000 random runs of 25 rounds of the main calls, with each of five odd Syntaxes. Their terms were optionals, Frozens and JSON, and their variables were optionals, byte lists, text that's empty or not ASCII, tuples and whole terms. Every answer, order and path agreed with a plain Syntax's. No function was given a variable to look at, and `rebuild` always got the right number of children.
- Terms 200,000 deep or wide, through a user's library built for JavaScript, Wasm and Python, which agreed and took at most 6 s. Large terms also stayed fast under `stet run` and `stet test`, and in a release whose Syntax can panic.
- Chains of 200,000 variables with instances and failures between the links, variables merged in a tournament, a cycle closed by the first, middle or last of 300,000 bindings, and two cycles of coprime lengths. Each took under a second.
- A scheme in a `const`, and the warnings about NaN and `so_far`, which hold.
- `stet publish`, on a clone. It passes in 8 minutes, with many `not-assumed` warnings on the lemmas in proofs/.

### For the owner to decide
1. **Should a match that fails at the root cost the whole subject?** NOTES.md says that a term costs its size, and README.md gives no cost for matching. But trying a pattern at each subterm, as a rewriter does, is then quadratic. Trying `g(X)` at each tail of a `cons` list, with children in a List, took 10 s for 20,000 items and 68 s for 50,000. That's when the handler reads `e.path`. With `catch _` it took under a millisecond.
2. **Should README.md warn that named fields are paired by position?** A log analyser may hold a message's fields in a Map, and have `same_constructor` compare the two Sets of keys. The pattern `{user: X, status: Y}` then silently matches `{status: 500, user: 7}` with X = 500 and Y = 7. `children_of` has to sort the fields, or `same_constructor` has to compare their order.
