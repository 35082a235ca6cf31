import ./helpers/logs
import ./helpers/sensor_events { SensorEvent, lines_after }

test "a reading that arrives just as a frame is drawn goes to that frame, and to no other" {
  var playback = Playback(logs.parse("lens,0,0,0,-9,50,3000\nlens,1,0,1,1.04,50,3000"), 40ms)
  expect playback.next_input(1s - 1us).lenses.map(reading => reading.arrival) == [-9s]
  expect playback.next_input(1s).lenses.map(reading => reading.arrival) == [1040ms]
  expect playback.next_input(1s) == FrameInput { exposure: 1s, positions: [], lenses: [] }
}

test "each frame gets the readings that arrived since the last was drawn" (
  delay: takes.Delay,
  position_events: List<SensorEvent>,
  lens_events: List<SensorEvent>,
) {
  recorded =
    logs.recording_of(lines_after(:position, position_events) + lines_after(:lens, lens_events))
  var playback = Playback(recorded, delay), last_drawn = -1h
  for number in 0..50 {
    drawn = 40ms * number + delay
    expect playback.next_input(40ms * number) == FrameInput {
      exposure: 40ms * number,
      positions: recorded.positions.readings.filter(each => last_drawn < each.arrival <= drawn),
      lenses: recorded.lenses.readings.filter(each => last_drawn < each.arrival <= drawn),
    }

    last_drawn = drawn
  }
}
