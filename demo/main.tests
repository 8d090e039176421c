import system { FakeEnv, FakeLog, FakeStdout }

fn last_screen(typed: Str) -> List<Text> {
  var stdout = FakeStdout.new()
  code = with Env = FakeEnv { arguments: [typed] }, Console = edit stdout, Log = FakeLog.new() {
    main()
  }

  expect code == 0
  stdout.out.utf8_lossy().lines().last_items(5).map(line => "{line}")
}

test "after ELM, only the space bar and W are lit" {
  expect last_screen("ELM") == [
    `> ELM_  2 streets ["Elm Road", "Elmwood Drive"]`,
    "  . . . . . . . . . .",
    "  . W . . . . . . . .",
    "  . . . . . . . . .",
    "  . . . . . . . [space]",
  ]
}

test "plain keys find names as they're written" {
  expect last_screen("MU")[0] == `> MU_  1 street ["Mühlenweg"]`
  expect last_screen("ST JOHN")[0] == `> ST JOHN_  1 street ["St. John's Road"]`
}
