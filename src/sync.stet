// Measures how well a tracker stays synchronized, by the simulation's true times.
import ./camera { Sensor }
import ./replay { Frame, Replay, Version }

// One good frame may be luck, so it takes this many in a row to have regained synchronization.
const frames_to_settle = 5

// A blend across a reset or a dropout can land on the right time, but its value is made up.
pub fn is_in_sync(
  replay: Replay,
  frame: Frame,
  version: Version,
  sensor: Sensor,
  tolerance: Duration,
) -> Bool {
  outcome = frame.result_of(version)
  outcome.mark_of(sensor) is :measured
    and outcome.pairing(sensor) is some(pairing)
    and not (pairing.spans_reset() or pairing.spans_dropout())
    and replay.timing_error(frame, version, sensor) is some(error)
    and error.abs() <= tolerance
}

// Returns how long the tracker took to regain synchronization after the end of each of the take's
// incidents, or none if it hadn't by the end of the take.
pub fn recovery_times(replay: Replay, version: Version, tolerance: Duration) -> List<Duration?> {
  settled_by_sensor = Sensor.all.map(sensor => {
    in_sync = replay.frames.map(frame => is_in_sync(replay, frame, version, sensor, tolerance))
    settled_frames(in_sync).map(number => replay.frames[number].exposure)
  })

  replay.plan.incidents.map(incident => {
    settled = settled_by_sensor[Int(incident.sensor)]
    next = settled.partition_point(exposure => exposure < incident.end())
    settled.get(next).map(exposure => exposure - incident.end())
  })
}

// Returns the frames from which the tracker is in sync for long enough, or until the take ends.
fn settled_frames(in_sync: [Bool]) -> List<Size> {
  var numbers = List<Size>()
  for number in 0..in_sync.size {
    if not in_sync[number..].first_items(frames_to_settle).has(false) { numbers.push(number) }
  }

  numbers
}
