// Recordings for tests to generate, in which anything may happen to a sensor.
import ../camera { Sensor }
import ./logs { Line }

pub type LostCount = Int where 1 <= it <= 4
pub type EventMillis = Int where 0 <= it <= 400
pub type SlipMicros = Int where -2000 <= it <= 2000
pub type StampMicros = Int where -3_999_000_000_000_000 <= it <= 3_999_000_000_000_000

// What happens to a sensor before one of its readings. They're otherwise 20 ms apart, and prompt.
pub type SensorEvent =
  | calm
  | lose(LostCount)
  | pause(EventMillis)
  | delay(EventMillis)
  | slip(SlipMicros)  // the clock gains or loses a little
  | stand_still
  | counted_reset(EventMillis)
  | jump_to(StampMicros)

// Returns a sensor's lines, which begin a little before the first frame. Each event is followed by
// two calm readings, so that a clock has the chance to lock.
pub fn lines_after(sensor: Sensor, events: [SensorEvent]) -> List<Line> {
  var lines = List<Line>(), taken = -90ms
  var line = Line { sensor, number: 10, resets: 3, stamp: 5s, arrival: taken }
  for event in events.flat_map(event => [event, :calm, :calm]) {
    (steps, interval) = match event {
      :lose(count) => (count + 1, 20ms * (count + 1))
      :pause(millis) => (2, 1ms * millis)
      else => (1, 20ms)
    }

    taken += interval
    line.number += steps
    line.stamp += interval
    line.arrival = max(line.arrival, taken)
    match event {
      :delay(millis) => line.arrival = max(line.arrival, taken + 1ms * millis)
      :slip(micros) => line.stamp += 1us * micros
      :stand_still => line.stamp -= interval
      :counted_reset(millis) => line = Line {
        ..line,
        resets: line.resets + 2,
        stamp: line.stamp + 1ms * millis,
      }
      :jump_to(micros) => line.stamp = 1us * micros
      :calm | :lose(_) | :pause(_) => {}
    }

    lines.push(line)
  }

  lines
}
