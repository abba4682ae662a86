import ./terms { parse, parse_bindings, show, terms }

fn substituted(term: Str, bindings: Str) -> Text {
  show(terms.substitute(parse(term), parse_bindings(bindings)))
}

test substituted {
  "a", "X = b"                          => "a"
  "X", ""                               => "X"
  "X", "X = f(a)"                       => "f(a)"
  "f(X, g(Y, X), Z)", "X = a; Y = h(b)" => "f(a, g(h(b), a), Z)"
  "f(X, Y)", "X = Y; Y = X"             => "f(Y, X)"
  "f(X)", "X = g(X)"                    => "f(g(X))"
}
