import system { FakeLog, FakeStdout }

test "the plan orders in batches, and only when stock is low" {
  var stdout = FakeStdout.new()
  code = with Console = edit stdout, Log = FakeLog.new() { main() }
  expect code == 0
  printed = stdout.out.utf8_lossy()
  rows = printed.lines()[1..=capacity + 1].map(line => line.words().list())
  expect rows[0] == ["0", "8", "5326.47", "4864.79"]
  expect rows[1][1] == "7" and rows[2..].all(row => row[1] == "0")
}

test "in its last week, the warehouse earns more by a season's plan than by the endless one" {
  var stdout = FakeStdout.new()
  code = with Console = edit stdout, Log = FakeLog.new() { main() }
  expect code == 0
  printed = stdout.out.utf8_lossy()
  when_empty = printed.lines().last_items(capacity + 1)[0].words().list()
  expect when_empty.join(" ") == "0 8 8 8 7 6 4 0 339.14 238.31"
}

test "an empty warehouse orders less as the year's end nears" {
  answer = warehouse().plan_season(365, 1.0, 0.0001, leftovers)
  expect answer is :solved(_)
  year = answer.best_effort()
  days_left = [1, 2, 3, 4, 7, 365]
  expect days_left.map(left => year.action(0, left)) == [0, 4, 6, 7, 8, 8]
  expect days_left.map(left => money(year.value(0, left)))
    == ["0.00", "58.08", "115.53", "173.81", "339.14", "20214.94"]
}
