import system { FakeStdout }

test "the demo prints its folds, its diagnostics and its trace" {
  var stdout = FakeStdout.new()
  with Console = edit stdout { main() }
  expect stdout.out.utf8_lossy().lines() == [
    "fold lines 1 to 8",
    "fold lines 2 to 4",
    "fold lines 5 to 6",
    "the [ on line 3 is never closed",
    `the { on line 5 is never closed`,
    "the ( on line 7 doesn't match the ] on line 7",
    "",
    "load: no beginning",
    "frame: no end",
    "  layout: 5 ms",
    "  paint: 5 ms",
    "frame: 8 ms",
    "  paint: 6 ms",
    "frame: no end",
    "  paint: no end",
  ]
}
