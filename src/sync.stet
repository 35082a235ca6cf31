// Measures how well a tracker stays synchronized, by the simulation's true times or by hindsight.
import ./camera { Sensor }
import ./replay { Frame, Replay, Version }
import ./takes

// One good frame may be luck, so it takes this many in a row to have regained synchronization.
const frames_to_settle = 5

// A blend across a reset or a dropout can land on the right time, but its value is made up.
pub fn is_in_sync(
  replay: Replay,
  frame: Frame,
  version: Version,
  sensor: Sensor,
  tolerance: Duration,
) -> Bool {
  // The claims about recovery rely on this function, so its own follows NOTES.md.
  spec tracked = if version is :old { frame.old_result } else { frame.new_result }
  claim result
    == (tracked.mark_of(sensor) is :measured
      and tracked.pairing(sensor) is some(pairing)
      and is_unbroken(replay, sensor, pairing)
      and -tolerance
        <= replay.source.true_time(sensor, pairing) - frame.aims.of(sensor)
        <= tolerance)

  outcome = frame.result_of(version)
  outcome.mark_of(sensor) is :measured
    and outcome.pairing(sensor) is some(pairing)
    and not (pairing.spans_reset() or replay.spans_dropout(sensor, pairing))
    and replay.timing_error(frame, version, sensor) is some(error)
    and error.abs() <= tolerance
}

// There's no reset or dropout between the two readings.
spec fn is_unbroken(replay: Replay, sensor: Sensor, pairing: camera.Pairing) -> Bool {
  steps = pairing.second.number - pairing.first.number
  is_short = replay.source.has_short_gap(replay.plan, sensor, pairing)
  pairing.first.resets == pairing.second.resets and (steps <= 1 or (steps <= 3 and is_short))
}

// Returns how long the tracker took to regain synchronization after the end of each of the take's
// incidents, or none if it hadn't by the end of the take.
pub fn recovery_times(replay: Replay, version: Version, tolerance: Duration) -> List<Duration?> {
  claim result.size == replay.incidents.size

  // A time is never given for a recovery that didn't happen, and no earlier frame is passed over.
  claim every index, incident in replay.incidents {
    if result[index] is some(time) {
      any number, frame in replay.frames {
        recovers_at(replay, number, version, incident, tolerance)
          and frame.aims.of(incident.sensor) - incident.end() == time
          and every earlier in 0..number {
            not recovers_at(replay, earlier, version, incident, tolerance)
          }
      }
    }
  }

  // It's "never" only if no frame recovers.
  claim every index, incident in replay.incidents {
    every number in 0..replay.frames.size {
      if recovers_at(replay, number, version, incident, tolerance) { result[index] is not none }
    }
  }

  settled_by_sensor = Sensor.all.map(sensor => settled_aims(replay, version, sensor, tolerance))
  replay.incidents.map(
    incident => wait_for_next(settled_by_sensor[Int(incident.sensor)], incident.end())
  )
}

// Returns how long it is until the first of these times that isn't before `from`.
fn wait_for_next(times: [Duration], from: Duration) -> Duration? {
  proved require times.is_sorted()
  claim if result is some(wait) {
    any at, time in times {
      time >= from and wait == time - from and (at == 0 or times[at - 1] < from)
    }
  }

  claim every time in times {
    if time >= from { result is not none }
  }

  times.get(times.partition_point(time => time < from)).map(time => time - from)
}

// Returns the aims of the frames from which one sensor stays in sync. It leaves out a frame whose
// aim a lowered trim has put behind one of those, since the earlier frame always counts first.
fn settled_aims(
  replay: Replay,
  version: Version,
  sensor: Sensor,
  tolerance: Duration,
) -> List<Duration> {
  claim result.is_sorted()
  claim every number, frame in replay.frames {
    if stays_in_sync(replay, number, version, sensor, tolerance) {
      any aim in result { aim >= frame.aims.of(sensor) }
    }
  }

  claim every at, aim in result {
    any number, frame in replay.frames {
      frame.aims.of(sensor) == aim
        and stays_in_sync(replay, number, version, sensor, tolerance)
        and every earlier in 0..number {
          if stays_in_sync(replay, earlier, version, sensor, tolerance) {
            at > 0 and replay.frames[earlier].aims.of(sensor) <= result[at - 1]
          }
        }
    }
  }

  in_sync = replay.frames.map(frame => is_in_sync(replay, frame, version, sensor, tolerance))
  settled = settled_frames(in_sync)
  aims = replay.frames.map(frame => frame.aims.of(sensor))
  prove every number in settled {
    stays_in_sync(replay, number, version, sensor, tolerance)
      and aims[number] == replay.frames[number].aims.of(sensor)
  }

  prove every number in 0..replay.frames.size {
    if stays_in_sync(replay, number, version, sensor, tolerance) { settled.has(number) }
  }

  new_highs(aims, settled)
}

// Of the aims that have these numbers, returns each that's later than all those before it.
fn new_highs(aims: [Duration], numbers: [Size]) -> List<Duration> {
  proved require numbers.is_sorted() and every number in numbers { number < aims.size }
  claim result.is_sorted()
  claim every number in numbers { result.last() is some(highest) and aims[number] <= highest }
  claim every at, high in result {
    any number in numbers {
      aims[number] == high and every earlier in numbers {
        if earlier < number { at > 0 and aims[earlier] <= result[at - 1] }
      }
    }
  }

  var highs = List<Duration>()
  for number in numbers {
    if highs.last() is some(highest) and aims[number] <= highest { continue }
    highs.push(aims[number])
  }

  highs
}

// The frame's aim isn't before the incident's end, and it begins five in a row in sync.
spec fn recovers_at(
  replay: Replay,
  number: Size,
  version: Version,
  incident: takes.Incident,
  tolerance: Duration,
) -> Bool {
  stays_in_sync(replay, number, version, incident.sensor, tolerance)
    and replay.frames[number].aims.of(incident.sensor) >= incident.end()
}

// The sensor is in sync on this frame and on the next four.
spec fn stays_in_sync(
  replay: Replay,
  number: Size,
  version: Version,
  sensor: Sensor,
  tolerance: Duration,
) -> Bool {
  number + 5 <= replay.frames.size and every at in number..number + 5 {
    is_in_sync(replay, replay.frames[at], version, sensor, tolerance)
  }
}

// Returns the frames from which the tracker is in sync for long enough.
fn settled_frames(in_sync: [Bool]) -> List<Size> {
  claim result.is_sorted()
  claim every number: Size {
    result.has(number)
      == (number + 5 <= in_sync.size and every at in number..number + 5 { in_sync[at] })
  }

  var numbers = List<Size>()
  for number in 0..in_sync.size - frames_to_settle + 1 {
    if not in_sync[number..number + frames_to_settle].has(false) { numbers.push(number) }
  }

  numbers
}
