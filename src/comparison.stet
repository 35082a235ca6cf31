// Finds the frames where the two trackers differ.
import ./camera { Sensor }
import ./replay { Frame, Replay }

// Returns the numbers of the frames that differ, in order.
pub fn differing_frames(replay: Replay, tolerance: Duration) -> List<Size> {
  claim every number in result { number < replay.frames.size }
  claim every at in 1..result.size { result[at - 1] < result[at] }
  claim every number, frame in replay.frames {
    result.has(number)
      == not (agree(replay, frame, :position, tolerance) and agree(replay, frame, :lens, tolerance))
  }

  var numbers = List<Size>()
  for number, frame in replay.frames {
    if differs(replay, frame, tolerance) { numbers.push(number) }
  }

  numbers
}

// This says what `sensor_differs` has to find, so the two mustn't share code. Whatever the
// tolerance, it takes the same marks and the same readings.
spec fn agree(replay: Replay, frame: Frame, sensor: Sensor, tolerance: Duration) -> Bool {
  is_paired_alike(frame, sensor)
    and if replay.true_time(frame, :old, sensor) is some(old_time)
        and replay.true_time(frame, :new, sensor) is some(new_time) {
          old_time - new_time <= tolerance and new_time - old_time <= tolerance
        }
}

spec fn is_paired_alike(frame: Frame, sensor: Sensor) -> Bool {
  frame.old_result.mark_of(sensor) == frame.new_result.mark_of(sensor)
    and frame.old_result.pairing(sensor)?.first == frame.new_result.pairing(sensor)?.first
    and frame.old_result.pairing(sensor)?.second == frame.new_result.pairing(sensor)?.second
}

fn differs(replay: Replay, frame: Frame, tolerance: Duration) -> Bool {
  sensor_differs(replay, frame, :position, tolerance)
    or sensor_differs(replay, frame, :lens, tolerance)
}

// Two estimates of an offset are seldom equal, so weights count only beyond the tolerance.
fn sensor_differs(replay: Replay, frame: Frame, sensor: Sensor, tolerance: Duration) -> Bool {
  if frame.old_result.mark_of(sensor) != frame.new_result.mark_of(sensor) { return true }
  old_pairing = frame.old_result.pairing(sensor) else return false
  new_pairing = frame.new_result.pairing(sensor) else return false
  old_time = replay.source.true_time(sensor, old_pairing)
  new_time = replay.source.true_time(sensor, new_pairing)
  old_pairing.first != new_pairing.first
    or old_pairing.second != new_pairing.second
    or (old_time - new_time).abs() > tolerance
}
