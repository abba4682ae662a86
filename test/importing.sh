#!/bin/sh
# The package's claims mustn't stop a user's release. This adds it to a new project whose Syntax may
# overflow and panic, so that no proof about its terms could pass, and then proves and runs that.
set -eu

package=$(pwd)
project=$(mktemp -d)
trap 'rm -rf "$project"' EXIT
cd "$project"
stet new app tool empty
cd app
stet add "$package" scope/unify
rm -f src/main.tests
cat > src/main.stet <<'END'
import scope/unify { Syntax }

type Term { code: Int, children: List<Term> = [] }

fn variable_of(term: Term) -> u8? { u8.of(-term.code) }

fn same_constructor(a: Term, b: Term) -> Bool { a.code - b.code == 0 }

fn children_of(term: Term) -> List<read Term> {
  if term.code <= 0 { panic("a variable has no children") }
  term.children.map(child => child)
}

fn rebuild(term: Term, take children: List<Term>) -> Term {
  Term { code: term.code, children: [children.remove(0)] }
}

const terms: Syntax<Term, u8> = Syntax { variable_of, same_constructor, children_of, rebuild }

// A user's claims may still have the earlier name of Substituted.
pub spec fn written(term: Term) -> unify.Instance<Term, u8> {
  unify.Instance { term, values: none }
}

fn main() {
  x = Term { code: -1 }
  pattern = Term { code: 1, children: [x] }
  subject = Term { code: 1, children: [Term { code: 2 }] }
  other = Term { code: 1, children: [Term { code: 3 }] }
  unifier = terms.unify(pattern, subject)
  scheme = terms.unify(x, x).scheme_of(pattern)
  var later = copy unifier
  instance = later.instantiate(scheme, () => Term { code: -2 })
  later.check_signature(scheme, later.scheme_of(subject))
  is_right = unifier.apply(pattern) == subject
    and unifier.resolve(x).code == 2
    and terms.substitute(pattern, terms.match_pattern(pattern, subject)) == subject
    and terms.try_pattern(pattern, subject).size == 1
    and terms.generalise(subject, other, () => x).template == pattern
    and scheme.quantified_variables() == [1]
    and scheme.free_variables(later).is_empty()
    and later.free_variables(instance.term) == [2]
  if not is_right { panic("a wrong answer") }
}
END
stet prove
stet run src/main.stet
