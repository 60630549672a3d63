import system { FakeLog, FakeStdout }

test "the demo shows a count, a race and a mismatch" {
  var stdout = FakeStdout.new()
  code = with Console = edit stdout, Log = FakeLog.new() { main() }
  expect code == 0

  printed = stdout.out.utf8_lossy()
  expect printed.contains("Finished, with 0 races:\n111\n110\n101\n100\n011\n010\n001\n000\n")
  expect printed.contains("Race at (1, 2): 'fault' won among flip, fault")
  expect printed.contains("Mismatch between (1, 3) and (2, 3): 'clear' against 'seek'")
}
