import ./logs { Event, Line }
import ./recording

fn shown(recorded: recording.Recording, length: Length) -> List<Text> {
  find(Timeline(recorded.positions), Timeline(recorded.lenses), length).map(each => "{each}")
}

// Each line has a lens reading's NUMBER, RESETS, STAMP and ARRIVAL.
fn of_lens(lines: [Str], length: Length = 10s) -> List<Text> {
  shown(logs.parse(lines.map(line => "lens,{line},50,3000").join("\n")), length)
}

test "a dropout is three lost readings, or any in a gap of over 250 whole milliseconds" {
  expect of_lens(["0,0,0,0", "3,0,0.250999,0.250999", "4,0,5,5"]) == []
  expect of_lens(["0,0,0,0", "2,0,0.251,0.251"]) == ["lens dropout at 0s for 251ms"]
  expect of_lens(["0,0,0,0", "4,0,0.04,0.04"]) == ["lens dropout at 0s for 40ms"]
}

test "across a reset, the gap is by the times" {
  expect of_lens(["0,0,0,0", "2,1,60,0.1"]) == ["lens reset at 100ms"]
  expect of_lens(["0,0,0,0", "2,0,0,1"]) == ["lens dropout at 0s for 1s", "lens reset at 1s"]
}

test "a dropout may take no time, or two days" {
  expect of_lens(["0,0,0,1", "9,1,0,1"]) == ["lens reset at 1s", "lens dropout at 1s for 0s"]
  expect of_lens(["0,0,0,0", "9,1,0,172800"]) == ["lens dropout at 0s for 172800s"]
}

test "a stall's readings are over 100 ms late" {
  expect of_lens(["0,0,0,0", "1,0,1,1.101"]) == []
  expect of_lens(["0,0,0,0", "1,0,1,1.101001"]) == ["lens stall at 1.001s for 100.001ms"]
}

test "only a reading that isn't late ends a stall" {
  lines = ["0,0,0,0", "1,0,1,3", "9,0,2,3", "10,1,0,3", "11,1,1,3", "12,1,2,5"]
  expect of_lens(lines).filter(row => row.contains("stall"))
    == ["lens stall at 1.001s for 1.999s", "lens stall at 4.001s for 999ms"]
}

test "an incident that starts outside the take is left out, even if it reaches into it" {
  lines = ["0,0,0,-0.000001", "9,1,0,1", "10,2,0,2"]
  expect of_lens(lines, length: 2s) == ["lens reset at 1s"]
  expect of_lens(lines, length: 2s + 1us) == ["lens reset at 1s", "lens reset at 2s"]
}

test "those that start together have position first, and then resets, dropouts and stalls" {
  var text = ""
  for (sensor, values) in [("lens", "50,3000"), ("position", "0,0,0,0,0,0")] {
    for timing in ["0,0,0,0", "1,1,0,2", "9,1,1,2"] { text.add("{sensor},{timing},{values}\n") }
  }

  expect shown(logs.parse(text), 10s) == [
    "position reset at 1.001s",
    "position dropout at 1.001s for 999ms",
    "position stall at 1.001s for 999ms",
    "lens reset at 1.001s",
    "lens dropout at 1.001s for 999ms",
    "lens stall at 1.001s for 999ms",
  ]
}

// Returns each of a sensor's rows, after what it's sorted by.
fn plain_rows(lines: [Line]) -> List<((Duration, Int, Int), Text)> {
  times = logs.plain_times(lines)
  is_late = List.filled_by(lines.size, at => 1us * lines[at].arrival > times[at] + 100ms)
  var rows = List<((Duration, Int, Int), Text)>()
  for at, line in lines {
    (time, name, rank) = (times[at], line.sensor.name, if line.sensor is :position { 0 } else { 1 })
    if at > 0 and logs.has_reset_between(lines, at - 1, at) {
      rows.push(((time, rank, 0), "{name} reset at {time}"))
    }

    if at + 1 < lines.size and logs.has_dropout_between(lines, times, at, at + 1) {
      rows.push(((time, rank, 1), "{name} dropout at {time} for {times[at + 1] - time}"))
    }

    if is_late[at] and is_late.get(at - 1) != true {
      count = is_late[at..].find(false) else lines.size - at
      end = 1us * lines[at + count - 1].arrival
      rows.push(((time, rank, 2), "{name} stall at {time} for {end - time}"))
    }
  }

  rows
}

test "on any recording, the incidents agree with a plain search" (
  position_events: List<Event>,
  lens_events: List<Event>,
) {
  positions = logs.lines_of(:position, position_events)
  lenses = logs.lines_of(:lens, lens_events)
  expected = (plain_rows(positions) + plain_rows(lenses))
    .filter(((key, _)) => 0s <= key.0 < 2s)
    .sorted_by(row => row.0)
  expect shown(logs.recording_of(lenses + positions), 2s) == expected.map(row => row.1)
}
