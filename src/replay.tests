// These tests judge the replacement by what really happened on the stage.
import ./camera { Lens, Outcome, Pairing, Pose, Reading, Weight }
import ./legacy { Legacy }
import ./mishaps { Mishap, SmallTake }
import ./takes { SensorSetup }

test "no take makes it go back in time, or blend across a reset" (
  any_take: Take,
  mishaps: List<Mishap>,
) {
  set_time_limit(120s)
  plan = Take { ..any_take, length: 3s, incidents: mishaps.map(mishap => mishap.incident()) }
  replay = Replay(plan)
  for sensor in Sensor.all {
    expect replay.frames.filter_map(frame => replay.true_time(frame, :stet, sensor)).is_sorted()

    resets = plan.incidents.filter(
      each => each.sensor == sensor and each.fault is :reset_to_zero | :reset_by(_)
    )
    for pairing in replay.frames.filter_map(frame => frame.new_result.pairing(sensor)) {
      from = replay.stage.true_time(sensor, Pairing { ..pairing, weight: 0 })
      to = replay.stage.true_time(sensor, Pairing { ..pairing, weight: camera.full_weight })
      expect not resets.any(reset => from < reset.start <= to)
    }
  }
}

test "it's accurate whenever it says measured, and says so away from trouble" (
  seed: Int,
  drift_ppm: takes.Drift,
  mishaps: List<Mishap>,
) {
  set_time_limit(120s)
  plan = Take {
    length: 5s,
    fps: 60,
    seed,
    position: SensorSetup { rate: 250, drift_ppm, jitter: 2ms },
    lens: SensorSetup { rate: 100, drift_ppm: -drift_ppm, jitter: 2ms },
    incidents: mishaps.map(mishap => mishap.incident()),
  }

  replay = Replay(plan)
  for frame in replay.frames {
    for sensor in Sensor.all {
      incidents = plan.incidents.filter(each => each.sensor == sensor)
      mark = frame.new_result.mark_of(sensor)
      is_near_trouble =
        incidents.any(each => each.start - 15ms < frame.exposure < each.end() + 15ms)
      expect mark == :measured or is_near_trouble

      shown = replay.true_time(frame, :stet, sensor) else continue
      hold = if mark == :held { 250ms } else { 0s }

      // A burst has no prompt reading, so the offset may have risen as far as drift could take it.
      is_from_burst =
        incidents.any(each => each.fault is :stall(_) and each.start <= shown < each.end())
      drift = if is_from_burst { (frame.exposure + plan.delay) / 800 } else { 0s }
      expect -100us <= frame.exposure - shown <= 2100us + hold + hold / 999 + drift
    }
  }
}

test "a reset inside back-to-back stalls gives no late sample that's called measured" {
  stalls = "lens stall at 0s for 100ms\nlens stall at 100ms for 370ms"
  replay = Replay(takes.parse("seed 0\nfps 60\nlens jitter 2ms\nlens reset at 0s\n{stalls}"))
  for frame in replay.frames.filter(each => each.new_result.lens is :measured(_)) {
    expect replay.timing_error(frame, :stet, :lens) is some(error) and error.abs() <= 2100us
  }
}

test "the backdrop follows the camera through ten minutes of the worst drift" {
  replay = Replay(Take {
    length: 10m,
    position: SensorSetup { rate: 250, drift_ppm: 1000, jitter: 1ms },
    lens: SensorSetup { rate: 100, drift_ppm: -1000, jitter: 1ms },
  })

  expect replay.frames.size == 14_400
  for frame in replay.frames {
    pose = stage.true_pose(frame.exposure)
    lens = stage.true_lens(frame.exposure)
    expect frame.new_result.position is :measured(sample) and (sample.value.x - pose.x).abs() < 1.0
    expect frame.new_result.lens is :measured(sample)
      and (sample.value.focus - lens.focus).abs() < 1.0
  }
}

test "both trackers are given the same readings" {
  replay = Replay(takes.parse("length 2s\nlens jitter 3ms\nlens stall at 1s for 200ms"))
  var second_stage = Stage(replay.plan), old_tracker = OldTracker.new(), new_tracker = Tracker()
  for frame in replay.frames {
    input = second_stage.next_input(frame.exposure)
    expect frame.result_of(:rust) == old_tracker.track(input)
    expect frame.result_of(:stet) == new_tracker.track(input)
  }
}

// Checks that a sample is one of the readings that have arrived, or the blend of two.
fn expect_made_from<V: Equal + Copy + Shown>(
  outcome: Outcome<V>,
  arrived: [Reading<V>],
  blend: fn(V, V, Weight) -> V,
) {
  :measured(sample) | :held(sample) = outcome else return
  expect arrived.last_where(reading => reading.id == sample.pairing.first) is some(first)
    and arrived.last_where(reading => reading.id == sample.pairing.second) is some(second)
    and sample.value
      == if first.id == second.id {
        first.value
      } else {
        blend(first.value, second.value, sample.pairing.weight)
      }
}

test "on any take, both blend readings that have arrived, and in the same way" (small: SmallTake) {
  set_time_limit(120s)
  replay = Replay(small.plan())
  var second_stage = Stage(replay.plan)
  var positions = List<Reading<Pose>>(), lenses = List<Reading<Lens>>()
  for frame in replay.frames {
    input = second_stage.next_input(frame.exposure)
    positions += input.positions
    lenses += input.lenses
    for tracked in [frame.old_result, frame.new_result] {
      expect_made_from(
        tracked.position,
        positions,
        (a, b, weight) => Legacy.blend_poses(a, b, weight),
      )
      expect_made_from(tracked.lens, lenses, (a, b, weight) => Legacy.blend_lenses(a, b, weight))
    }
  }
}
