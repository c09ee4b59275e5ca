import system { FakeLog, FakeStdout }

test "the largest gap finds the three regions" {
  var stdout = FakeStdout.new()
  code = with Console = edit stdout, Log = FakeLog.new() { main() }
  expect code == 0
  expect stdout.out.utf8_lossy()
    .lines()
    .has(
      "Largest gap: Lisbon, Madrid, Barcelona | Oslo, Helsinki, Stockholm | Athens, Istanbul, Sofia"
    )
}
