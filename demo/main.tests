import system { FakeLog, FakeStdout }

test "the demo finds the total and the redundant rule" {
  var stdout = FakeStdout.new()
  code = with Console = edit stdout, Log = FakeLog.new() { main() }
  output = stdout.out.utf8_lossy()
  expect code == 0
  expect output.starts_with("Packets allowed: 1.7")
  expect output.contains("Redundant rules:\n  office ssh is inside staff services\n\n")
}

test "the demo shows each rule's verdict" {
  var stdout = FakeStdout.new()
  _ = with Console = edit stdout, Log = FakeLog.new() { main() }
  (_, verdicts) = stdout.out.utf8_lossy().cut_text("\nVerdicts:\n")
  expect verdicts?.lines() == [
    "  public web        needed for 0.0.0.0:0 to 10.2.0.0:443",
    "  staff services    needed for 10.0.0.0:0 to 10.2.0.0:0",
    "  office ssh        covered by staff services",
    "  office to all     needed for 10.1.0.0:0 to 10.0.0.0:400",
    "  staff high ports  needed for 10.0.0.0:0 to 10.2.0.0:1024",
  ]
}
