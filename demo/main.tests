import system { FakeEnv, FakeLog, FakeStdout }

fn last_screen(typed: Str) -> List<Text> {
  var stdout = FakeStdout.new()
  code = with Env = FakeEnv { arguments: [typed] }, Console = edit stdout, Log = FakeLog.new() {
    main()
  }

  expect code == 0
  lines = stdout.out.utf8_lossy().lines().map(line => "{line}")
  top = lines.find_last_where(line => line.starts_with(">")) else panic("nothing was drawn")
  lines[top..]
}

test "after ELM, only the space bar and W are lit" {
  expect last_screen("ELM") == [
    `> ELM_  2 streets ["Elm Road", "Elmwood Drive"]`,
    "  . . . . . . . . . .",
    "  . W . . . . . . . .",
    "  . . . . . . . . .",
    "  . . . . . . . [space]",
  ]
}

test "plain keys find names as they're written" {
  expect last_screen("MU")[0] == `> MU_[HLENWEG]  1 street ["Mühlenweg"]`
  expect last_screen("ST JOHN")[0] == `> ST JOHN_[S ROAD]  1 street ["St. John's Road"]`
}

test "the fill is shown beside what's typed, and stops at a whole name" {
  expect last_screen("MAR")[0] == `> MAR_[KET]  2 streets ["Market", "Market Square"]`
}

test "a whole name can be accepted, or typed past" {
  expect last_screen("MARKET") == [
    `> MARKET_  2 streets ["Market", "Market Square"]`,
    "  . . . . . . . . . .",
    "  . . . . . . . . . .",
    "  . . . . . . . . .",
    "  . . . . . . . [space]",
    "  [OK]",
  ]
}

test "when no street matches, no key is lit and there's nothing to accept" {
  expect last_screen("MX") == [
    "> MX_  0 streets []",
    "  . . . . . . . . . .",
    "  . . . . . . . . . .",
    "  . . . . . . . . .",
    "  . . . . . . . .",
  ]
}
