import ./helpers/logs { Fields, Line }
import ./helpers/models
import ./helpers/sensor_events { SensorEvent, lines_after }

fn rows_of(lines: [Line], length: Length) -> List<Text> {
  recorded = logs.recording_of(lines)
  find(Timeline(recorded.positions), Timeline(recorded.lenses), length).map(each => "{each}")
}

// The position has no readings, so its one row is left out.
fn lens_rows(lines: [Fields], length: Length = 10s) -> List<Text> {
  rows = rows_of(logs.lines_of(:lens, lines), length)
  expect rows[0] == "position dropout at 0s for {length}"
  copy rows[1..]
}

test "a dropout is three lost readings, or any in a gap of over 250 whole milliseconds" {
  expect lens_rows([(0, 0, 0s, 0s), (3, 0, 250.999ms, 250.999ms), (4, 0, 5s, 5s)], length: 5s) == []
  expect lens_rows([(0, 0, 0s, 0s), (2, 0, 251ms, 251ms)], length: 500ms)
    == ["lens dropout at 0s for 251ms"]
  expect lens_rows([(0, 0, 0s, 0s), (4, 0, 40ms, 40ms)], length: 250ms)
    == ["lens dropout at 0s for 40ms"]
}

test "across a reset, the gap is by the times" {
  expect lens_rows([(0, 0, 0s, 0s), (2, 1, 60s, 100ms)], length: 250ms) == ["lens reset at 100ms"]
  expect lens_rows([(0, 0, 0s, 0s), (2, 0, 0s, 1s)], length: 1250ms)
    == ["lens dropout at 0s for 1s", "lens reset at 1s"]
}

test "a dropout may take no time, or two days" {
  expect lens_rows([(0, 0, 0s, 1s), (9, 1, 0s, 1s)], length: 1250ms)
    == ["lens dropout at 0s for 1s", "lens reset at 1s", "lens dropout at 1s for 0s"]
  expect lens_rows([(0, 0, 0s, 0s), (9, 1, 0s, 172_800s)]) == ["lens dropout at 0s for 172800s"]
}

test "a silence of over 250 ms at either end of the take is a dropout" {
  expect lens_rows([(0, 0, 0s, 250ms)], length: 500ms) == []
  expect lens_rows([(0, 0, 0s, 250.001ms)], length: 500ms) == ["lens dropout at 0s for 250.001ms"]
  expect lens_rows([(0, 0, 0s, 249.999ms)], length: 500ms)
    == ["lens dropout at 249.999ms for 250.001ms"]
}

test "a log that misses the take has one dropout" {
  expect lens_rows([], length: 1us) == ["lens dropout at 0s for {1us}"]
  expect lens_rows([(0, 0, 0s, -172_800s)]) == ["lens dropout at 0s for 10s"]
  expect lens_rows([(0, 0, 0s, 172_800s)]) == ["lens dropout at 0s for 172800s"]
}

test "a stall's readings are over 100 ms late" {
  expect lens_rows([(0, 0, 0s, 0s), (1, 0, 1s, 1.101s)], length: 1250ms) == []
  expect lens_rows([(0, 0, 0s, 0s), (1, 0, 1s, 1.101001s)], length: 1250ms)
    == ["lens stall at 1.001s for 100.001ms"]
}

test "only a reading that isn't late ends a stall" {
  lines = [
    (0, 0, 0s, 0s),
    (1, 0, 1s, 3s),
    (9, 0, 2s, 3s),
    (10, 1, 0s, 3s),
    (11, 1, 1s, 3s),
    (12, 1, 2s, 5s),
  ]
  expect lens_rows(lines).filter(row => row.contains("stall"))
    == ["lens stall at 1.001s for 1.999s", "lens stall at 4.001s for 999ms"]
}

test "an incident that reaches into the take is shown from zero, and a later one is left out" {
  lines = [(0, 0, 0s, -1us), (9, 1, 0s, 1s), (10, 2, 0s, 2s)]
  expect lens_rows(lines, length: 2s) == ["lens dropout at 0s for 1s", "lens reset at 1s"]
  expect lens_rows(lines, length: 2s + 1us)
    == ["lens dropout at 0s for 1s", "lens reset at 1s", "lens reset at 2s"]
  expect lens_rows([(0, 0, 0s, -2s), (1, 0, 1s, 1s), (2, 0, 3s, 1s)], length: 1s)
    == ["lens stall at 0s for 1s"]
}

test "an incident that's over by zero is left out" {
  expect lens_rows([(0, 0, 0s, -1s), (9, 0, 1s, 0s)], length: 250ms) == []
  expect lens_rows([(0, 0, 0s, -2s), (1, 0, 1s, 0s), (2, 0, 2s, 0s)], length: 250ms) == []
}

test "incidents that start together have position first, and then resets, dropouts and stalls" {
  fields = [(0, 0, 0s, 0s), (1, 1, 0s, 2s), (9, 1, 1s, 2s)]
  expect rows_of(logs.lines_of(:lens, fields) + logs.lines_of(:position, fields), 2s) == [
    "position reset at 1.001s",
    "position dropout at 1.001s for 999ms",
    "position stall at 1.001s for 999ms",
    "lens reset at 1.001s",
    "lens dropout at 1.001s for 999ms",
    "lens stall at 1.001s for 999ms",
  ]
}

// A row, with what it's sorted by.
data Row { start: Duration, sensor: Int, kind: Int, text: Text }

// This follows README.md's table.
fn plain_rows(sensor: Sensor, lines: [Line], length: Duration) -> List<Row> {
  times = models.plain_times(lines)
  is_late = List.filled_by(lines.size, at => lines[at].arrival > times[at] + 100ms)
  var found = List<(Int, Duration, Duration)>()
  if lines.is_empty() { found.push((1, 0s, length)) }
  for at, time in times {
    if at > 0 and models.has_reset_between(lines, at - 1, at) { found.push((0, time, time)) }
    if at == 0 and time > 250ms { found.push((1, 0s, time)) }
    if at + 1 == lines.size {
      if time + 250ms < length { found.push((1, time, length)) }
    } else if models.has_dropout_between(lines, times, at, at + 1) {
      found.push((1, time, times[at + 1]))
    }

    if is_late[at] and is_late.get(at - 1) != true {
      count = is_late[at..].find(false) else lines.size - at
      found.push((2, time, lines[at + count - 1].arrival))
    }
  }

  var rows = List<Row>()
  for (kind, from, to) in found {
    start = if from < 0s < to { 0s } else { from }
    what = [
      "reset at {start}",
      "dropout at {start} for {to - start}",
      "stall at {start} for {to - start}",
    ]
    if 0s <= start < length {
      rows.push(Row { start, sensor: Int(sensor), kind, text: "{sensor.name} {what[kind]}" })
    }
  }

  rows
}

// A log may begin before the take, in it or after it.
type ShiftHundredths = Int where -150 <= it <= 250

fn shifted(sensor: Sensor, events: [SensorEvent], hundredths: ShiftHundredths) -> List<Line> {
  lines_after(sensor, events)
    .map(line => Line { ..line, arrival: line.arrival + 10ms * hundredths })
}

test "on any recording, the incidents agree with a plain search" (
  position_events: List<SensorEvent>,
  lens_events: List<SensorEvent>,
  position_shift: ShiftHundredths,
  lens_shift: ShiftHundredths,
) {
  is_shifted = each(false, true)
  positions = shifted(:position, position_events, if is_shifted { position_shift } else { 0 })
  lenses = shifted(:lens, lens_events, if is_shifted { lens_shift } else { 0 })
  expected = (plain_rows(:position, positions, 2s) + plain_rows(:lens, lenses, 2s)).sorted_by(
    row => (row.start, row.sensor, row.kind)
  )
  expect rows_of(lenses + positions, 2s) == expected.map(row => row.text)
}

test "whenever a sensor is silent or late during the take, a row says so" (
  events: List<SensorEvent>,
  shift: ShiftHundredths,
) {
  lines = shifted(:lens, events, shift)
  times = models.plain_times(lines)
  recorded = logs.recording_of(lines)
  rows = find(Timeline(recorded.positions), Timeline(recorded.lenses), 2s)
  for tick in 0..200 {
    now = 10ms * tick
    faults =
      rows.filter(row => row.sensor is :lens and row.start <= now < row.end()).map(row => row.fault)

    // Nothing is lost between successive numbers, however far apart they are.
    is_unbroken = any at in 1..lines.size {
      times[at - 1] < now < times[at] and lines[at].number == lines[at - 1].number + 1
    }

    if times.all(time => (time - now).abs() > 250ms) and not is_unbroken {
      expect faults.any(fault => fault is :dropout(_))
    }

    for at, line in lines {
      if times[at] + 100ms < now < line.arrival { expect faults.any(fault => fault is :stall(_)) }
    }
  }
}
