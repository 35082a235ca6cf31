// Recordings for tests, written out or generated.
import ../camera { Sensor }
import ../recording { Recording }

pub fn parse(text: Str) -> Recording {
  var recorded = Recording()
  for line in text.lines() { recorded.add_lines(line) }
  recorded
}

// A reading's line in a recording. The times are in microseconds.
pub data Line { sensor: Sensor, number: Int, resets: Int, stamp: Int, arrival: Int }

pub fn recording_of(lines: [Line]) -> Recording { parse(text_of(lines)) }
pub fn text_of(lines: [Line]) -> Text { lines.map(line => "{line.text()}\n").join("") }

// Each reading's values are made from its number, so that neighbors differ.
fn Line.text(self) -> Text {
  value = @number % 100 + 1
  values = match @sensor {
    :position => "{value},-{value},1700,{value},0,0"
    :lens => "{value},{value}000"
  }

  "{@sensor.name},{@number},{@resets},{@stamp}e-6,{@arrival}e-6,{values}"
}

pub type Lost = Int where 1 <= it <= 4
pub type Millis = Int where 0 <= it <= 400
pub type Micros = Int where -2000 <= it <= 2000
pub type Stamp = Int where -3_999_000_000_000_000 <= it <= 3_999_000_000_000_000

// What happens to a sensor before one of its readings. They're otherwise 20 ms apart, and prompt.
pub type Event =
  | calm
  | lose(Lost)
  | pause(Millis)
  | delay(Millis)
  | slip(Micros)  // the clock gains or loses a little
  | stand_still
  | counted_reset(Millis)
  | jump_to(Stamp)

// Returns a sensor's lines, which begin a little before the first frame. Each event is followed by
// two calm readings, so that a clock has the chance to lock.
pub fn lines_of(sensor: Sensor, events: [Event]) -> List<Line> {
  var lines = List<Line>(), taken = -90_000
  var line = Line { sensor, number: 10, resets: 3, stamp: 5_000_000, arrival: taken }
  for event in events.flat_map(event => [event, :calm, :calm]) {
    (steps, interval) = match event {
      :lose(count) => (count + 1, 20_000 * (count + 1))
      :pause(millis) => (2, 1000 * millis)
      else => (1, 20_000)
    }

    taken += interval
    line.number += steps
    line.stamp += interval
    line.arrival = max(line.arrival, taken)
    match event {
      :delay(millis) => line.arrival = max(line.arrival, taken + 1000 * millis)
      :slip(micros) => line.stamp += micros
      :stand_still => line.stamp -= interval
      :counted_reset(millis) => line = Line {
        ..line,
        resets: line.resets + 2,
        stamp: line.stamp + 1000 * millis,
      }
      :jump_to(stamp) => line.stamp = stamp
      :calm | :lose(_) | :pause(_) => {}
    }

    lines.push(line)
  }

  lines
}
