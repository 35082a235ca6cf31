// Writes the comparison for people to read.
import unicode
import ./camera { Sensor }
import ./comparison
import ./recovery
import ./replay { Frame, Replay, Version }
import ./scores { Score }

pub fn text(replay: Replay, tolerance: Duration, lists_frames: Bool) -> Text {
  // The table is made of the whole list, and is left out only on request or if it's empty.
  claim before frame_table(_, numbers) { numbers == comparison.differing_frames(replay, tolerance) }
  claim frame_table called
    == (lists_frames and not comparison.differing_frames(replay, tolerance).is_empty())
  claim every frame_table(_, _) returned listing { result.contains(listing) }

  differing = comparison.differing_frames(replay, tolerance)
  var sections: List<Text> = ["Frames that differ: {differing.size} of {replay.frames.size}\n"]
  if lists_frames and not differing.is_empty() { sections.push(frame_table(replay, differing)) }
  if not replay.incidents.is_empty() { sections.push(recovery_table(replay, tolerance)) }
  sections.push(score_table(replay, tolerance))
  sections.join("\n")
}

fn frame_table(replay: Replay, numbers: [Size]) -> Text {
  // Below the heading, each frame has two rows, and the first begins with its number.
  claim any unicode.format_table(rows, _) returned table_text {
    table_text == result
      and rows.size == 1 + 2 * numbers.size
      and every at, number in numbers { rows[1 + 2 * at].first() == "{number}" }
  }

  var rows: List<List<Text>> = [
    ["frame", "time", "", "result", "position", "error", "lens", "error"],
  ]
  for done, number in numbers {
    invariant every at in 0..done { rows[1 + 2 * at].first() == "{numbers[at]}" }

    frame = replay.frames[number]
    exposure = "{frame.exposure.float_seconds().to_fixed(3)}s"
    rows.push(["{number}", exposure] + result_cells(replay, frame, :old))
    rows.push(["", ""] + result_cells(replay, frame, :new))
  }

  unicode.format_table(rows, [:right, :right, :left, :left, :left, :right, :left, :right])
}

fn result_cells(replay: Replay, frame: Frame, version: Version) -> List<Text> {
  var cells: List<Text> = [version.name, frame.result_of(version).mark().name]
  for sensor in Sensor.all {
    cells.push(readings_used(replay, frame.result_of(version), sensor))
    cells.push(replay.timing_error(frame, version, sensor).map(signed_ms) else "")
  }

  cells
}

fn readings_used(replay: Replay, frame: camera.FrameResult, sensor: Sensor) -> Text {
  pairing = frame.pairing(sensor) else return "missing"
  var used = "{pairing.first.number}"
  if pairing.second != pairing.first { used.add("+{pairing.second.number}") }
  if frame.mark_of(sensor) is :held { used.add(" held") }
  if pairing.spans_reset() {
    used.add(" across reset")
  } else if replay.spans_dropout(sensor, pairing) {
    used.add(" across dropout")
  }

  used
}

fn recovery_table(replay: Replay, tolerance: Duration) -> Text {
  columns = Version.all.map(version => recovery.recovery_times(replay, version, tolerance))
  var rows: List<List<Text>> = [
    row("Time to regain sync, to within {tolerance}", Version.all, version => version.name),
  ]
  for index, incident in replay.incidents {
    rows.push(row("{incident}", columns, times => times[index].map(ms) else "never"))
  }

  unicode.format_table(rows, [:left, :right, :right])
}

fn score_table(replay: Replay, tolerance: Duration) -> Text {
  columns = Version.all.map(version => Score(replay, version, tolerance))
  rows = [
    row("Frames", Version.all, version => version.name),
    row("measured", columns, score => "{score.measured}"),
    row("held", columns, score => "{score.held}"),
    row("missing", columns, score => "{score.missing}"),
    row("in sync", columns, score => "{score.in_sync}"),
    row("blended across a reset", columns, score => "{score.across_reset}"),
    row("blended across a dropout", columns, score => "{score.across_dropout}"),
    row("moved backward", columns, score => "{score.backward}"),
    row("worst measured error", columns, score => score.worst_error.map(ms) else "none"),
  ]

  unicode.format_table(rows, [:left, :right, :right])
}

// Returns a row with a cell for each tracker.
fn row<T>(take title: Text, columns: [T], cell: fn(T) -> Text) -> List<Text> {
  [title] + columns.map(cell)
}

fn ms(time: Duration) -> Text { "{(F64(time.micros()) / 1000.0).to_fixed(1)}ms" }

fn signed_ms(time: Duration) -> Text {
  if time < 0s { "-{ms(-time)}" } else { "+{ms(time)}" }
}
