import system { FakeLog, FakeStdout }

test "the demo accounts for all 1,504 people" {
  var stdout = FakeStdout.new()
  code = with Console = edit stdout, Log = FakeLog.new() { main() }
  expect code == 0
  expect stdout.out.utf8_lossy().lines() == [
    "Square 0: 648 people, mean income 31500, mostly farms",
    "Square 1: 522 people, mean income 40500, mostly town",
    "Square 2: 0 people",
    "Square 3: no data",
    "West: 33% is outside the grid, with 334 people",
    "East: 0% is outside the grid, with 0 people",
  ]
}
