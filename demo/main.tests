import system { FakeLog, FakeStdout }

test "the demo finds the total and the redundant rule" {
  var stdout = FakeStdout.new()
  code = with Console = edit stdout, Log = FakeLog.new() { main() }
  output = stdout.out.utf8_lossy()
  expect code == 0
  expect output.starts_with("Packets allowed: 1.7")
  expect output.contains("Redundant rules:\n  office ssh is inside staff services\n\n")
}
