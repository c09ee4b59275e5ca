import system { FakeLog, FakeStdout }

test "the largest gap and the best score find the three regions" {
  var stdout = FakeStdout.new()
  code = with Console = edit stdout, Log = FakeLog.new() { main() }
  expect code == 0
  expect stdout.out.utf8_lossy()
    .lines()
    .has(
      "Largest gap: Lisbon, Madrid, Barcelona | Oslo, Helsinki, Stockholm | Athens, Istanbul, Sofia"
    )
  expect stdout.out.utf8_lossy().lines().has("3 groups score 0.75, with strays []")
}
