import system { FakeLog, FakeStdout }

test "the dancer hits every note, and the demo finds the speakers' real delay" {
  var stdout = FakeStdout.new()
  code = with Console = edit stdout, Log = FakeLog.new() { main() }
  expect code == 0

  output = stdout.out.utf8_lossy()
  expect output.count("perfect") + output.count("great") == sample_chart().notes.size
  expect output.contains("    < _ _ _\n    | . . .\n")

  // The speakers take 45ms, and the dancer's median step on a clear note is 2ms late.
  expect output.ends_with("Try a sound delay of 47ms.\n")
}
