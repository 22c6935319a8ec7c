import system { FakeLog, FakeStdout }

test "the sensor takes readings in every hour, storm included" {
  var stdout = FakeStdout.new()
  code = with Console = edit stdout, Log = FakeLog.new() { main() }
  expect code == 0

  output = stdout.out.utf8_lossy()
  days = output.lines()[1..]
  expect days.size == 21
  for day in days {
    expect day.words().get(2) is some(levels) and levels.size == 24 and not levels.has('0')
  }
}
