import ./camera { Reading, ReadingId }
import ./legacy { OldTracker }

fn reading<V>(number: Int, period: Duration, ahead: Duration, take value: V) -> Reading<V> {
  id = ReadingId { number: u32(number), resets: 0 }
  Reading { id, stamp: period * number + ahead, arrival: period * number, value }
}

// The first 100 ms of two sensors with perfect clocks, which were started at different times.
fn perfect_input(exposure: Duration) -> FrameInput {
  FrameInput {
    exposure,
    positions: List.filled_by(26, number => {
      step = F64(number * number)
      pose = Pose { x: step, y: -step, z: 1500.0, pan: step / 7.0, tilt: step / 9.0, roll: 1.0 }
      reading(number, 4ms, 3h, pose)
    }),
    lenses: List.filled_by(11, number => {
      step = F64(number * number)
      reading(number, 10ms, 20m, Lens { focal_length: 24.0 + step, focus: 900.0 + step })
    }),
  }
}

test "with perfect clocks, the two trackers give exactly the same results" (
  micros: u16,
  position_trim: u8,
  lens_trim: u8,
) {
  input = perfect_input(1us * micros)
  aims = Aims {
    position: input.exposure + 100us * position_trim,
    lens: input.exposure + 100us * lens_trim,
  }

  var tracker = Tracker(), old_tracker = OldTracker.new()
  frame = tracker.track(input, aims)
  expect frame == old_tracker.track(input, aims)
  expect frame.mark() == :measured
}

test "a frame has the mark of its worse sensor" {
  input = perfect_input(50ms)
  aims = Aims { position: 50ms, lens: 50ms }
  (lens_count, expected) = each((0, camera.Mark.missing), (4, :held), (7, :measured))
  var tracker = Tracker()
  frame = tracker.track(FrameInput { ..input, lenses: input.lenses[..lens_count] }, aims)
  expect frame.mark_of(:position) == :measured
  expect frame.mark_of(:lens) == expected and frame.mark() == expected
}
