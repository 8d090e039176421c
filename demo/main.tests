import system { FakeEnv, FakeLog, FakeStdout }

test "after ELM, only the space bar and W are lit" {
  var stdout = FakeStdout.new()
  code = with Env = FakeEnv { arguments: ["ELM"] }, Console = edit stdout, Log = FakeLog.new() {
    main()
  }

  expect code == 0
  expect stdout.out.utf8_lossy().lines().last_items(4) == [
    `> ELM_  2 streets ["ELM ROAD", "ELMWOOD DRIVE"]`,
    "  . W . . . . . . . . .",
    "  . . . . . . . . . . .",
    "  . . . . . . . [space]",
  ]
}
