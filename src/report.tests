import ./helpers/models
import ./helpers/small_takes { SmallTake, SmallTrim }
import ./takes

fn report(description: Str) -> Text {
  text(Replay(takes.parse(description)), 2ms, lists_frames: true)
}

expect report("lens reset at 1s by 1ms").contains("299+300 across reset")
expect report("lens dropout at 1s for 1s").contains("299+400 across dropout")
expect report("lens dropout at 9s for 1s").contains("never  never\n")

test "a listed frame says which sensor is missing" {
  lines = report("fps 10\nlens dropout at 1s for 9s").lines()
  expect lines[3].words().list()
    == ["13", "1.300s", "old", "held", "824+825", "+0.0ms", "299", "held", "-307.3ms"]
  expect lines[4].words().list() == ["new", "missing", "824+825", "+0.0ms", "missing"]
}

test "each total is in its own row and column" {
  lines = report(
    "fps 10\nlens dropout at 1s for 1s\nlens reset at 5s by 1ms\nlens reset at 6s by 1ms"
  ).lines()
  expect lines.last_items(8).map(single_spaced) == [
    "measured 90 87",
    "held 5 5",
    "missing 5 8",
    "in sync 87 87",
    "blended across a reset 2 0",
    "blended across a dropout 1 0",
    "moved backward 0 0",
    "worst measured error 0.7ms 0.0ms",
  ]
}

test "a step back is printed in its tracker's column" {
  lines = report("delay 1s\nlens rate 2000\nlens dropout at 2s for 1s").lines()
  expect lines.map(single_spaced).has("moved backward 1 0")
}

fn single_spaced(line: Str) -> Text { line.words().list().join(" ") }

// Returns the rows below the heading that begins this way.
fn rows_below(heading: Str, printed: Str) -> List<Text> {
  section = printed.split_text("\n\n").first_where(each => each.starts_with(heading)) else return []
  section.lines()[1..].map(single_spaced)
}

// This follows README.md's account of the list.
fn plain_result(replay: Replay, exposure: Duration, tracked: camera.FrameResult) -> Text {
  var words = "{tracked.mark().name}"
  for sensor in Sensor.all {
    pairing = tracked.pairing(sensor) else {
      words.add(" missing")
      continue
    }

    steps = Int(pairing.second.number) - pairing.first.number
    words.add(" {pairing.first.number}")
    if steps > 0 { words.add("+{pairing.second.number}") }
    if tracked.mark_of(sensor) == :held { words.add(" held") }
    if pairing.first.resets < pairing.second.resets {
      words.add(" across reset")
    } else if steps > 3 or (steps > 1 and 4 * steps > replay.plan.setup(sensor).rate) {
      words.add(" across dropout")
    }

    aim = models.plain_aim(replay.plan.trims, sensor, exposure)
    words.add(" {signed_ms(replay.source.true_time(sensor, pairing) - aim)}")
  }

  words
}

test "on any take, each listed frame and each incident has its own results" (
  small: SmallTake,
  trims: List<SmallTrim>,
) {
  set_time_limit(120s)
  replay = Replay(each(small.untrimmed_and_trimmed(trims)))
  printed = text(replay, 20ms, lists_frames: true)

  var frame_rows = List<Text>()
  for number in comparison.differing_frames(replay, 20ms) {
    frame = replay.frames[number]
    time = "{number / 25}.{(number % 25 * 40).zero_pad(3)}s"
    frame_rows.push("{number} {time} old {plain_result(replay, frame.exposure, frame.old_result)}")
    frame_rows.push("new {plain_result(replay, frame.exposure, frame.new_result)}")
  }

  expect rows_below("frame ", printed) == frame_rows

  var incident_rows = small.plan().incidents.map(incident => "{incident}")
  for version in [Version.old, :new] {
    for index, time in recovery.recovery_times(replay, version, 20ms) {
      incident_rows[index].add(" {time.map(ms) else "never"}")
    }
  }

  expect rows_below("Time to regain sync", printed) == incident_rows
}
