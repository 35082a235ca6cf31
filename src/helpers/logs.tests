// Writes the recordings that tests play. `Line.text` is the one place that knows their format.
import ../camera { FrameInput, Pose, Reading, Sensor }
import ../recording { Recording }

// A reading's line in a recording, without its values.
pub data Line { sensor: Sensor, number: Int, resets: Int, stamp: Duration, arrival: Duration }

fn Line.text(self, values: [F64]) -> Text {
  timing = "{@number},{@resets},{@stamp.micros()}e-6,{@arrival.micros()}e-6"
  "{@sensor.name},{timing},{values.map(value => "{value}").join(",")}\n"
}

// They're made from its number, so that neighbors differ.
fn Line.made_up_values(self) -> List<F64> {
  value = F64(@number % 100 + 1)
  match @sensor {
    :position => [value, -value, 1700.0, value, 0.0, 0.0]
    :lens => [value, value * 1000.0]
  }
}

pub fn text_of(lines: [Line]) -> Text {
  lines.map(line => line.text(line.made_up_values())).join("")
}

pub fn recording_of(lines: [Line]) -> Recording { parse(text_of(lines)) }

pub fn parse(text: Str) -> Recording {
  var recorded = Recording()
  for line in text.lines() { recorded.add_lines(line) }
  recorded
}

// A line's NUMBER, RESETS, STAMP and ARRIVAL.
pub type Fields = (Int, Int, Duration, Duration)

pub fn lines_of(sensor: Sensor, fields: [Fields]) -> List<Line> {
  fields.map(((number, resets, stamp, arrival)) => Line { sensor, number, resets, stamp, arrival })
}

// Returns the lines with the numbers `from` to `to`, inclusive. The stamp and the arrival are the
// first one's, and none arrives before a stall's end.
pub fn evenly_spaced(
  sensor: Sensor,
  from: Int,
  to: Int,
  stamp: Duration,
  arrival: Duration,
  interval: Duration = 40ms,
  resets: Int = 0,
  stalled_until: Duration? = none,
) -> List<Line> {
  List.filled_by(to - from + 1, index => {
    due = arrival + interval * index
    Line {
      sensor,
      number: from + index,
      resets,
      stamp: stamp + interval * index,
      arrival: max(due, stalled_until else due),
    }
  })
}

// Returns what a stage would log of these readings, with their own values.
pub fn recording_of_input(input: FrameInput) -> Recording {
  var text = ""
  for reading in input.lenses {
    text.add(line_of(:lens, reading).text([reading.value.focal_length, reading.value.focus]))
  }

  for reading in input.positions {
    Pose { x, y, z, pan, tilt, roll } = reading.value
    text.add(line_of(:position, reading).text([x, y, z, pan, tilt, roll]))
  }

  parse(text)
}

fn line_of<V>(sensor: Sensor, reading: Reading<V>) -> Line {
  Line {
    sensor,
    number: reading.id.number,
    resets: reading.id.resets,
    stamp: reading.stamp,
    arrival: reading.arrival,
  }
}
