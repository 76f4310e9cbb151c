import system { FakeLog, FakeStdout }

test "the demo reports on each period" {
  var stdout = FakeStdout.new()
  code = with Console = edit stdout, Log = FakeLog.new() { main() }
  expect code == 0
  lines = stdout.out.utf8_lossy().lines().map(line => Text(line))
  expect lines.size == 5 and lines[0].starts_with("876,600 readings in ")
  expect lines[1..4].all(line => line.contains(": median ")) and lines[4] == "1900: no readings"
}
