import system { FakeLog, FakeStdout }

test "three right in a row is mastery when they're typed, but not when they could be guessed" {
  var stdout = FakeStdout.new()
  code = with Console = edit stdout, Log = FakeLog.new() { main() }
  expect code == 0

  printed = stdout.out.utf8_lossy()
  expect printed.contains("Cy should practice dividing")
  expect printed.contains("Flo should practice comparing")
  expect printed.contains("Ann can stop")
}
