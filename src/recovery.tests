import ./helpers/models
import ./helpers/small_takes { SmallTake, SmallTrim }

fn streaks(pattern: Str) -> List<Size> { streak_starts(pattern.bytes.map(mark => mark == '#')) }

expect streaks("") == []
expect streaks("####.######.") == [5, 6]
expect streaks("#..##") == []
expect streaks("#..#####") == [3]

// At 100 frames a second, each time is a multiple of 10 ms.
fn times_to_recover(
  description: Str,
  version: Version,
  tolerance: Duration = 2ms,
) -> List<Duration?> {
  recovery_times(Replay(takes.parse("fps 100\n{description}")), version, tolerance)
}

test "both recover from a dropout with its first new reading" {
  expect times_to_recover("lens dropout at 1s for 2s", each(Version.all)) == [10ms]
}

test "after a reset, the old tracker waits for its thirtieth reading" {
  description = "lens reset at 5s\nposition reset at 1s"
  expect times_to_recover(description, :old) == [300ms, 120ms]
  expect times_to_recover(description, :new) == [10ms, 10ms]
}

test "after a small reset, the old tracker's error has to decay to the tolerance" {
  // It falls by 1/32 with each reading, so from 100 ms it takes 124 of them to reach 2 ms, and 73
  // to reach 10 ms. The frame that shows that reading is exposed later by the same error.
  description = "lens reset at 1s by 100ms"
  expect times_to_recover(description, :old) == [1230ms]
  expect times_to_recover(description, :old, tolerance: 10ms) == [730ms]
  expect times_to_recover(description, :new) == [10ms]
}

test "an incident that interrupts a recovery lengthens it" {
  expect times_to_recover("lens reset at 1s\nlens dropout at 1.03s for 1s", :new) == [1040ms, 10ms]
}

test "there's no recovery from a dropout that outlasts the take" {
  expect times_to_recover("lens dropout at 9s for 2s", each(Version.all)) == [none]
}

test "jitter can keep the old tracker from ever being in sync" {
  description = "lens jitter 8ms\nlens dropout at 1s for 100ms"
  expect times_to_recover(description, :old) == [none]
  expect times_to_recover(description, :new) == [10ms]
}

test "the earliest frame counts, even if a lowered trim gives a later one an earlier aim" {
  // The old tracker follows the aim back, and is in sync from the dropout's end.
  trims = "lens trim at 1.5s to 800ms\nlens trim at 1.6s to 0s"
  expect times_to_recover("delay 1s\nlens dropout at 1s for 1s\n{trims}", each(Version.all))
    == [300ms]
}

test "a lucky last frame isn't a recovery" {
  // At this rate, the next reading arrives in time for fewer than half of the frames.
  plan = takes.parse("seed 3\nlength {each(10s, 60s)}\nlens rate 10\nlens reset at 1s")
  expect recovery_times(Replay(plan), each(Version.all), 2ms) == [none]
}

// This follows README.md, and shares no rule with the code.
fn plain_in_sync(
  replay: Replay,
  version: Version,
  sensor: Sensor,
  tolerance: Duration,
) -> List<Bool> {
  replay.frames.map(frame => {
    tracked = if version is :old { frame.old_result } else { frame.new_result }
    pairing = tracked.pairing(sensor) else return false
    steps = Int(pairing.second.number) - pairing.first.number
    aim = models.plain_aim(replay.plan.trims, sensor, frame.exposure)
    tracked.mark_of(sensor) is :measured
      and pairing.first.resets == pairing.second.resets
      and (steps == 1 or (steps <= 3 and 4 * steps <= replay.plan.setup(sensor).rate))
      and -tolerance <= replay.source.true_time(sensor, pairing) - aim <= tolerance
  })
}

test "recovery times agree with a plain search" (small: SmallTake, trims: List<SmallTrim>) {
  set_time_limit(120s)
  replay = Replay(each(small.untrimmed_and_trimmed(trims)))
  for tolerance in [0s, 2ms, 50ms, 2s] {
    for version in Version.all {
      by_sensor = Sensor.all.map(sensor => plain_in_sync(replay, version, sensor, tolerance))
      expected = replay.plan.incidents.map(incident => {
        in_sync = by_sensor[Int(incident.sensor)]
        for number, frame in replay.frames {
          is_streak = every at in number..number + 5 { in_sync.get(at) == true }
          aim = models.plain_aim(replay.plan.trims, incident.sensor, frame.exposure)
          if aim >= incident.end() and is_streak { return some(aim - incident.end()) }
        }

        none
      })

      expect recovery_times(replay, version, tolerance) == expected
    }
  }
}
