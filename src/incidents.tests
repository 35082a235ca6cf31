import ./helpers/models
import ./helpers/logs { Event, Line }
import ./recording

fn shown(recorded: recording.Recording, length: Length) -> List<Text> {
  find(Timeline(recorded.positions), Timeline(recorded.lenses), length).map(each => "{each}")
}

// Each line has a lens reading's NUMBER, RESETS, STAMP and ARRIVAL. The position has no readings,
// so its one row is left out.
fn of_lens(lines: [Str], length: Length = 10s) -> List<Text> {
  rows = shown(logs.parse(lines.map(line => "lens,{line},50,3000").join("\n")), length)
  expect rows[0] == "position dropout at 0s for {length}"
  copy rows[1..]
}

test "a dropout is three lost readings, or any in a gap of over 250 whole milliseconds" {
  expect of_lens(["0,0,0,0", "3,0,0.250999,0.250999", "4,0,5,5"], length: 5s) == []
  expect of_lens(["0,0,0,0", "2,0,0.251,0.251"], length: 500ms) == ["lens dropout at 0s for 251ms"]
  expect of_lens(["0,0,0,0", "4,0,0.04,0.04"], length: 250ms) == ["lens dropout at 0s for 40ms"]
}

test "across a reset, the gap is by the times" {
  expect of_lens(["0,0,0,0", "2,1,60,0.1"], length: 250ms) == ["lens reset at 100ms"]
  expect of_lens(["0,0,0,0", "2,0,0,1"], length: 1250ms)
    == ["lens dropout at 0s for 1s", "lens reset at 1s"]
}

test "a dropout may take no time, or two days" {
  expect of_lens(["0,0,0,1", "9,1,0,1"], length: 1250ms)
    == ["lens dropout at 0s for 1s", "lens reset at 1s", "lens dropout at 1s for 0s"]
  expect of_lens(["0,0,0,0", "9,1,0,172800"]) == ["lens dropout at 0s for 172800s"]
}

test "a silence of over 250 ms at either end of the take is a dropout" {
  expect of_lens(["0,0,0,0.25"], length: 500ms) == []
  expect of_lens(["0,0,0,0.250001"], length: 500ms) == ["lens dropout at 0s for 250.001ms"]
  expect of_lens(["0,0,0,0.249999"], length: 500ms) == ["lens dropout at 249.999ms for 250.001ms"]
}

test "a log that misses the take has one dropout" {
  expect of_lens([], length: 1us) == ["lens dropout at 0s for {1us}"]
  expect of_lens(["0,0,0,-172800"]) == ["lens dropout at 0s for 10s"]
  expect of_lens(["0,0,0,172800"]) == ["lens dropout at 0s for 172800s"]
}

test "a stall's readings are over 100 ms late" {
  expect of_lens(["0,0,0,0", "1,0,1,1.101"], length: 1250ms) == []
  expect of_lens(["0,0,0,0", "1,0,1,1.101001"], length: 1250ms)
    == ["lens stall at 1.001s for 100.001ms"]
}

test "only a reading that isn't late ends a stall" {
  lines = ["0,0,0,0", "1,0,1,3", "9,0,2,3", "10,1,0,3", "11,1,1,3", "12,1,2,5"]
  expect of_lens(lines).filter(row => row.contains("stall"))
    == ["lens stall at 1.001s for 1.999s", "lens stall at 4.001s for 999ms"]
}

test "an incident that reaches into the take is shown from zero, and a later one is left out" {
  lines = ["0,0,0,-0.000001", "9,1,0,1", "10,2,0,2"]
  expect of_lens(lines, length: 2s) == ["lens dropout at 0s for 1s", "lens reset at 1s"]
  expect of_lens(lines, length: 2s + 1us)
    == ["lens dropout at 0s for 1s", "lens reset at 1s", "lens reset at 2s"]
  expect of_lens(["0,0,0,-2", "1,0,1,1", "2,0,3,1"], length: 1s) == ["lens stall at 0s for 1s"]
}

test "an incident that's over by zero is left out" {
  expect of_lens(["0,0,0,-1", "9,0,1,0"], length: 250ms) == []
  expect of_lens(["0,0,0,-2", "1,0,1,0", "2,0,2,0"], length: 250ms) == []
}

test "those that start together have position first, and then resets, dropouts and stalls" {
  var text = ""
  for (sensor, values) in [("lens", "50,3000"), ("position", "0,0,0,0,0,0")] {
    for timing in ["0,0,0,0", "1,1,0,2", "9,1,1,2"] { text.add("{sensor},{timing},{values}\n") }
  }

  expect shown(logs.parse(text), 2s) == [
    "position reset at 1.001s",
    "position dropout at 1.001s for 999ms",
    "position stall at 1.001s for 999ms",
    "lens reset at 1.001s",
    "lens dropout at 1.001s for 999ms",
    "lens stall at 1.001s for 999ms",
  ]
}

// A row, with what it's sorted by.
data Row { start: Duration, sensor: Int, kind: Int, text: Text }

// This follows README.md's table.
fn plain_rows(sensor: Sensor, lines: [Line], length: Duration) -> List<Row> {
  times = models.plain_times(lines)
  is_late = List.filled_by(lines.size, at => 1us * lines[at].arrival > times[at] + 100ms)
  var found = List<(Int, Duration, Duration)>()
  if lines.is_empty() { found.push((1, 0s, length)) }
  for at, time in times {
    if at > 0 and models.has_reset_between(lines, at - 1, at) { found.push((0, time, time)) }
    if at == 0 and time > 250ms { found.push((1, 0s, time)) }
    if at + 1 == lines.size {
      if time + 250ms < length { found.push((1, time, length)) }
    } else if models.has_dropout_between(lines, times, at, at + 1) {
      found.push((1, time, times[at + 1]))
    }

    if is_late[at] and is_late.get(at - 1) != true {
      count = is_late[at..].find(false) else lines.size - at
      found.push((2, time, 1us * lines[at + count - 1].arrival))
    }
  }

  var rows = List<Row>()
  for (kind, from, to) in found {
    start = if from < 0s < to { 0s } else { from }
    what = [
      "reset at {start}",
      "dropout at {start} for {to - start}",
      "stall at {start} for {to - start}",
    ]
    if 0s <= start < length {
      rows.push(Row { start, sensor: Int(sensor), kind, text: "{sensor.name} {what[kind]}" })
    }
  }

  rows
}

// A log may begin before the take, in it or after it.
type Shift = Int where -150 <= it <= 250

fn shifted(sensor: Sensor, events: [Event], hundredths: Shift) -> List<Line> {
  logs.lines_of(sensor, events)
    .map(line => Line { ..line, arrival: line.arrival + 10_000 * hundredths })
}

test "on any recording, the incidents agree with a plain search" (
  position_events: List<Event>,
  lens_events: List<Event>,
  position_shift: Shift,
  lens_shift: Shift,
) {
  is_shifted = each(false, true)
  positions = shifted(:position, position_events, if is_shifted { position_shift } else { 0 })
  lenses = shifted(:lens, lens_events, if is_shifted { lens_shift } else { 0 })
  expected = (plain_rows(:position, positions, 2s) + plain_rows(:lens, lenses, 2s)).sorted_by(
    row => (row.start, row.sensor, row.kind)
  )
  expect shown(logs.recording_of(lenses + positions), 2s) == expected.map(row => row.text)
}

test "whenever a sensor is silent or late during the take, a row says so" (
  events: List<Event>,
  shift: Shift,
) {
  lines = shifted(:lens, events, shift)
  times = models.plain_times(lines)
  recorded = logs.recording_of(lines)
  rows = find(Timeline(recorded.positions), Timeline(recorded.lenses), 2s)
  for tick in 0..200 {
    now = 10ms * tick
    faults =
      rows.filter(row => row.sensor is :lens and row.start <= now < row.end()).map(row => row.fault)

    // Nothing is lost between successive numbers, however far apart they are.
    is_unbroken = any at in 1..lines.size {
      times[at - 1] < now < times[at] and lines[at].number == lines[at - 1].number + 1
    }

    if times.all(time => (time - now).abs() > 250ms) and not is_unbroken {
      expect faults.any(fault => fault is :dropout(_))
    }

    for at, line in lines {
      if times[at] + 100ms < now < 1us * line.arrival {
        expect faults.any(fault => fault is :stall(_))
      }
    }
  }
}
