import system { FakeLog, FakeStdout }

test "the plan orders in batches, and only when stock is low" {
  var stdout = FakeStdout.new()
  code = with Console = edit stdout, Log = FakeLog.new() { main() }
  expect code == 0
  printed = stdout.out.utf8_lossy()
  rows = printed.lines()[1..=capacity + 1].map(line => line.words().list())
  expect rows[0] == ["0", "8", "5326.47", "4864.79"]
  expect rows[1][1] == "7" and rows[2..].all(row => row[1] == "0")
}
