import system { FakeStdout }

test "the demo prints what it found" {
  var stdout = FakeStdout.new()
  with Console = edit stdout { main() }
  expect stdout.out.utf8_lossy().lines() == [
    "map(is_even): ([Int] -> [Bool])",
    "map(is_even)([true]) needs Int to be Bool: the terms clash at path [0, 0]",
    "map(is_even)([1]): [Bool]",
    "x(x) needs x to be (x -> the type of x(x)): the variable at path [] would have to contain itself",
    "let id = x => x in (id(1), id(true)): (Int, Bool)",
    "f => let g = f in (g(1), g(true)) needs Int to be Bool: the terms clash at path [0]",
    "x => x is accepted as (Int -> Int)",
    "x => x is refused as (A -> B): the scheme doesn't cover the signature at path [1]",
  ]
}
