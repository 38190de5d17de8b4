import system { FakeStdout }

test "a quiet day has a row for each hour, all at 90% load" {
  var stdout = FakeStdout.new()
  with Console = edit stdout { run_day(capacity: 200, ticks_per_hour: 50) }
  report = stdout.out.utf8_lossy()
  lines = report.lines()
  expect lines.size == 28
  expect lines[1..=25].all(line => line.words().get(1) == "180")
  expect lines[26].starts_with("9,600 operations in ")
}
