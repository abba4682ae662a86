import system { FakeStdout }

test "the demo prints what it found" {
  var stdout = FakeStdout.new()
  with Console = edit stdout { main() }
  expect stdout.out.utf8_lossy().lines() == [
    "upload(user(?2), folder(?2), status(?3))",
    "?2 = di, ?3 = 200",
    "unusual: ann in place of eve at [1, 0]",
  ]
}
