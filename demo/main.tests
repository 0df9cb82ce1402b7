import system { FakeEnv, FakeLog, FakeStdout }

fn printed(args: List<Text>) -> Text {
  var stdout = FakeStdout.new()
  _ = with Console = edit stdout, Log = FakeLog.new(), Env = FakeEnv { arguments: args } { main() }
  stdout.out.utf8_lossy()
}

test "the story ends with the Porch knocked into the Lounge" {
  expect printed([]).ends_with("""
    Knock through: merged [4] into room 1
      1 Lounge, 32.2 m²
      2 Kitchen, 14.4 m²
      3 Bath, 2.4 m²

    """)
}

test "the picture has a panel for each step" { expect printed(["svg"]).count("<g ") == steps.size }

test "the last panel has each door and window where the pushes left it" {
  last = printed(["svg"]).split_text("<g ").last() else panic("there are panels")
  expect last.count(`class="door"`) == 2 and last.count(`class="window"`) == 1
  expect last.contains(`class="door" d="M 380 100 L 380 190"`)
  expect last.contains(`class="window" d="M 60 -80 L 180 -80"`)
  expect last.contains(`class="door" d="M 1000 310 L 1000 400"`)
}
