// Measures how long a tracker takes to regain synchronization after each incident.
//
// A recovery ends at the earliest frame that begins a streak, which is five in a row in sync, and
// that aims at or after the incident's end. A recording can have an incident at every reading, so
// the frames aren't searched afresh for each. The work has three steps:
// 1. `streak_starts` finds the frames that begin a streak.
// 2. `rising_aims` makes a sorted list of their aims.
// 3. `time_until_next` looks up each incident's end in that list.
import ./camera { Sensor }
import ./replay { Replay, Version }
import ./sync { is_in_sync }
import ./takes

// One good frame may be luck, so it takes this many in a row to have regained synchronization.
const streak_length = 5

// Returns how long the tracker took to regain synchronization after the end of each of the take's
// incidents, or none if it hadn't by the end of the take.
pub fn recovery_times(replay: Replay, version: Version, tolerance: Duration) -> List<Duration?> {
  claim result.size == replay.incidents.size

  // A time is never given for a recovery that didn't happen, and no earlier frame is passed over.
  claim every index, incident in replay.incidents {
    if result[index] is some(time) {
      any number, frame in replay.frames {
        recovers_at(replay, number, version, incident, tolerance)
          and frame.aims.of(incident.sensor) - incident.end() == time
          and every earlier in 0..number {
            not recovers_at(replay, earlier, version, incident, tolerance)
          }
      }
    }
  }

  // It's "never" only if no frame recovers.
  claim every index, incident in replay.incidents {
    every number in 0..replay.frames.size {
      if recovers_at(replay, number, version, incident, tolerance) { result[index] is not none }
    }
  }

  aims_by_sensor = Sensor.all.map(sensor => recovery_aims(replay, version, sensor, tolerance))
  replay.incidents.map(
    incident => time_until_next(aims_by_sensor[Int(incident.sensor)], incident.end())
  )
}

// Returns the aims at which one sensor's recoveries can end, by steps 1 and 2.
fn recovery_aims(
  replay: Replay,
  version: Version,
  sensor: Sensor,
  tolerance: Duration,
) -> List<Duration> {
  claim result.is_sorted()

  // The list reaches as far as any streak's aim.
  claim every number, frame in replay.frames {
    if begins_streak(replay, number, version, sensor, tolerance) {
      any aim in result { aim >= frame.aims.of(sensor) }
    }
  }

  // Each is the aim of the earliest streak that aims beyond the one before it.
  claim every at, aim in result {
    any number, frame in replay.frames {
      frame.aims.of(sensor) == aim
        and begins_streak(replay, number, version, sensor, tolerance)
        and every earlier in 0..number {
          if begins_streak(replay, earlier, version, sensor, tolerance) {
            at > 0 and replay.frames[earlier].aims.of(sensor) <= result[at - 1]
          }
        }
    }
  }

  in_sync = replay.frames.map(frame => is_in_sync(replay, frame, version, sensor, tolerance))
  starts = streak_starts(in_sync)
  aims = replay.frames.map(frame => frame.aims.of(sensor))
  prove every number in starts {
    begins_streak(replay, number, version, sensor, tolerance)
      and aims[number] == replay.frames[number].aims.of(sensor)
  }

  prove every number in 0..replay.frames.size {
    if begins_streak(replay, number, version, sensor, tolerance) { starts.has(number) }
  }

  rising_aims(aims, starts)
}

// Returns the numbers of the frames that begin a streak. Streaks may overlap.
fn streak_starts(in_sync: [Bool]) -> List<Size> {
  claim result.is_sorted()
  claim every number: Size {
    result.has(number)
      == (number + 5 <= in_sync.size and every at in number..number + 5 { in_sync[at] })
  }

  var numbers = List<Size>()
  for number in 0..in_sync.size - streak_length + 1 {
    if not in_sync[number..number + streak_length].has(false) { numbers.push(number) }
  }

  numbers
}

// Returns the aims of the frames with these numbers, leaving out any that isn't later than all
// those before it. A lowered trim can put a frame's aim behind an earlier frame's. No recovery can
// end there, since the earlier frame would count first.
fn rising_aims(aims: [Duration], numbers: [Size]) -> List<Duration> {
  proved require numbers.is_sorted() and every number in numbers { number < aims.size }
  claim result.is_sorted()
  claim every number in numbers { result.last() is some(highest) and aims[number] <= highest }
  claim every at, aim in result {
    any number in numbers {
      aims[number] == aim and every earlier in numbers {
        if earlier < number { at > 0 and aims[earlier] <= result[at - 1] }
      }
    }
  }

  var rising = List<Duration>()
  for number in numbers {
    if rising.last() is some(highest) and aims[number] <= highest { continue }
    rising.push(aims[number])
  }

  rising
}

// Returns how long it is until the first of these times that isn't before `from`.
fn time_until_next(times: [Duration], from: Duration) -> Duration? {
  proved require times.is_sorted()
  claim if result is some(wait) {
    any at, time in times {
      time >= from and wait == time - from and (at == 0 or times[at - 1] < from)
    }
  }

  claim every time in times {
    if time >= from { result is not none }
  }

  times.get(times.partition_point(time => time < from)).map(time => time - from)
}

// The rest of this file says what a recovery is. It has its own numbers, so that one slip can't
// change both it and the code.

// The frame's aim isn't before the incident's end, and it begins five in a row in sync.
spec fn recovers_at(
  replay: Replay,
  number: Size,
  version: Version,
  incident: takes.Incident,
  tolerance: Duration,
) -> Bool {
  begins_streak(replay, number, version, incident.sensor, tolerance)
    and replay.frames[number].aims.of(incident.sensor) >= incident.end()
}

// The sensor is in sync on this frame and on the next four.
spec fn begins_streak(
  replay: Replay,
  number: Size,
  version: Version,
  sensor: Sensor,
  tolerance: Duration,
) -> Bool {
  number + 5 <= replay.frames.size and every at in number..number + 5 {
    is_in_sync(replay, replay.frames[at], version, sensor, tolerance)
  }
}
