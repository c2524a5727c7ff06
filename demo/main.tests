import system { FakeLog, FakeStdout }

fn demo_output() -> Text {
  var stdout = FakeStdout.new()
  code = with Console = edit stdout, Log = FakeLog.new() { main() }
  expect code == 0
  stdout.out.utf8_lossy()
}

test "the dancer hits every note, and the demo finds the speakers' real delay" {
  output = demo_output()
  expect output.count("perfect") + output.count("great") == sample_chart().notes.size
  expect output.contains("    < _ _ _\n    | . . .\n")

  // The speakers take 45ms, and the dancer's median step on a clear note is 2ms late.
  expect output.ends_with("Try a sound delay of 47ms.\n")
}

test "the demo draws a mine, and shows what a stray and another mine cost" {
  output = demo_output()
  expect output.contains("    | * ^ .\n") and output.contains("    life 53, combo 4\n")
  expect output.count("a mine goes off") == 1 and output.contains("* beat 25/2: ")

  // 16 perfects and 11 greats gain 43, and the slips cost 12.
  expect output.contains("Life: 81, best combo: 21, strays: 1\nThe song was cleared.\n")
}
