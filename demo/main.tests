import system { FakeLog, FakeStdout }

test "about twice as many applications fit, and they all come back" {
  set_time_limit(120s)
  var stdout = FakeStdout.new()
  code = with Console = edit stdout, Log = FakeLog.new() { main() }
  expect code == 0

  lines = stdout.out.utf8_lossy()
  expect lines.contains("  40 as they are\n  75 compressed")
  expect lines.ends_with("After 1,000 switches, all 75 came back byte for byte.\n")
}
