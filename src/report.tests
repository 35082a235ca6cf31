import ./takes

fn report(description: Str) -> Text {
  text(Replay(takes.parse(description)), 2ms, lists_frames: true)
}

expect report("lens reset at 1s by 1ms").contains("299+300 across reset")
expect report("lens dropout at 1s for 1s").contains("299+400 across dropout")
expect report("lens dropout at 9s for 1s").contains("never  never\n")

test "a listed frame says which sensor is missing" {
  lines = report("fps 10\nlens dropout at 1s for 9s").lines()
  expect lines[3].words().list()
    == ["13", "1.300s", "old", "held", "824+825", "+0.0ms", "299", "held", "-307.3ms"]
  expect lines[4].words().list() == ["new", "missing", "824+825", "+0.0ms", "missing"]
}

test "each total is in its own row and column" {
  lines = report(
    "fps 10\nlens dropout at 1s for 1s\nlens reset at 5s by 1ms\nlens reset at 6s by 1ms"
  ).lines()
  expect lines.last_items(8).map(line => line.words().list().join(" ")) == [
    "measured 90 87",
    "held 5 5",
    "missing 5 8",
    "in sync 87 87",
    "blended across a reset 2 0",
    "blended across a dropout 1 0",
    "moved backward 0 0",
    "worst measured error 0.7ms 0.0ms",
  ]
}
