# Reviews

## 2027-01-06, at dd91166
No bug was found.

### What was tried
All of it was from a separate project that adds the package.
- 60,000 random runs of up to 120 calls, against a newly written textbook model. They mixed equations, schemes, instances, signatures, matching and generalising. They also changed Unifier midway, made schemes of earlier instances, and supplied names that were in use. Every answer and path agreed, in 3 million equations and 1.3 million checks of signatures.
- Terms 1,000,000 deep, with their children held directly, or in a List, a Box, a Frozen, a Map or records. A dozen calls took 3 to 6 s for each type.
- 300,000 ties on either side, reversed and random chains of variables, and variable numbers that differ only in their high bits. Each took about a second or less.
- The types demo's checker on 100,000 `let`s with empty environments and on `id(id)(id)…`, one template for 100,000 log messages, both demos, and the examples in README.md.

### For the owner to decide
README.md or NOTES.md names each of these but the last. Each could still hurt a user.
1. **Should an instance share the parts that have no quantified variable?** It copies them, so a run of `let`s can take exponential time and memory with no call of `apply`. Start with the scheme of `int`. Then, 22 times, make two instances, unify a new T with their `pair`, and make T's scheme. That took 34 s and 3.8 GB, and left 8 million bindings. Each further round doubles it. The same 22 equations without schemes took under a millisecond. In the demo's checker, 20 lines of `let x = make_pair(x)(x)` from an `int` took 17 s. Each call keeps to its stated cost, but a reader of rule 7 in NOTES.md wouldn't expect the total.
2. **Is a warning enough for a supply that restarts?** An instance can then silently change an earlier one, even if its scheme quantifies nothing. After X = `int`, an instance of `fn(A, A)` with the supply t1, t2, … is `fn(t1, t1)`. Make an instance of X's scheme, with a supply that starts at t1 again. The first instance now applies to `fn(int, int)`. Restarting is safe in `generalise`, so a user may expect it to be here.
3. **Is it still all right that each `unify` reads all the bindings that it leads to?** This is a settled limit, but it can cost more than README.md's "a few seconds". With the demo's type, whose variables are named by text, T1 = `list(T0)`, T2 = `list(T1)` and so on took 15 s for 10,000 calls and 66 s for 20,000.
4. **Is a warning enough for a `label_of` that disagrees with `same_constructor`?** If `a` and `a2` are the same constructor with different labels, `f(a, a2)` and `f(b, b)` silently generalise to `f(V1, V2)`, and not to `f(V1, V1)`.
5. **Should README.md say that `rebuild` has to move its children?** `:f(children[0], children[1])` is lawful, but it copies them, which makes deep terms quadratic. The dozen calls above then took 17 s at a depth of 10,000. With `children.remove(0)`, as in the demo, they took 3 s at 1,000,000.
