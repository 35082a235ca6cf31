// Judges whether a sensor is in sync on a frame, by the simulation's true times or by hindsight.
import ./camera { Sensor }
import ./replay { Frame, Replay, Version }

// A blend across a reset or a dropout can land on the right time, but its value is made up.
pub fn is_in_sync(
  replay: Replay,
  frame: Frame,
  version: Version,
  sensor: Sensor,
  tolerance: Duration,
) -> Bool {
  // The claims about recovery rely on this function, so its own follows README.md.
  spec tracked = if version is :old { frame.old_result } else { frame.new_result }
  claim result
    == (tracked.mark_of(sensor) is :measured
      and tracked.pairing(sensor) is some(pairing)
      and is_unbroken(replay, sensor, pairing)
      and -tolerance
        <= replay.source.true_time(sensor, pairing) - frame.aims.of(sensor)
        <= tolerance)

  outcome = frame.result_of(version)
  outcome.mark_of(sensor) is :measured
    and outcome.pairing(sensor) is some(pairing)
    and not (pairing.spans_reset() or replay.spans_dropout(sensor, pairing))
    and replay.timing_error(frame, version, sensor) is some(error)
    and error.abs() <= tolerance
}

// There's no reset or dropout between the two readings.
spec fn is_unbroken(replay: Replay, sensor: Sensor, pairing: camera.Pairing) -> Bool {
  steps = pairing.second.number - pairing.first.number
  is_short = replay.source.has_short_gap(replay.plan, sensor, pairing)
  pairing.first.resets == pairing.second.resets and (steps <= 1 or (steps <= 3 and is_short))
}
