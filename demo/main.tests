import system { FakeLog, FakeStdout }

test "the blog comes first only for its readers" {
  var stdout = FakeStdout.new()
  code = with Console = edit stdout, Log = FakeLog.new() { main() }
  expect code == 0

  printed = stdout.out.utf8_lossy()
  expect printed.starts_with("For anyone, after 90 rounds:\n  28.6%  Guide\n")
  expect printed.contains("For the blog's readers, after 39 rounds:\n  42.6%  Blog\n")
}
