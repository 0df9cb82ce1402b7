import system { FakeEnv, FakeLog, FakeStdout }

fn printed(args: List<Text>) -> Text {
  var stdout = FakeStdout.new()
  _ = with Console = edit stdout, Log = FakeLog.new(), Env = FakeEnv { arguments: args } { main() }
  stdout.out.utf8_lossy()
}

test "the story ends with the Porch knocked into the Lounge" {
  expect printed([]).ends_with("""
    Knock through: merged [4] into room 1
      1 Lounge, 32.2 m²
      2 Kitchen, 14.4 m²
      3 Bath, 2.4 m²

    """)
}

test "the picture has a panel for each step" { expect printed(["svg"]).count("<g ") == steps.size }
