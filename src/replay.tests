// These test the rules that hold on any simulated take. The replay_*.tests files have the rest.
import ./camera { Lens, Outcome, Pose, Reading, Weight }
import ./helpers/small_takes { SmallIncident, SmallTake, SmallTrim }
import ./legacy { Legacy }

test "no take makes the new tracker go back in time, or blend across a reset" (
  any_take: Take,
  small_incidents: List<SmallIncident>,
  trims: List<SmallTrim>,
) {
  set_time_limit(120s)
  plan = Take { ..any_take, length: 3s, incidents: small_incidents.map(each => each.incident()) }
  replay = Replay(each(plan, small_takes.with_trims(plan, trims)))
  for sensor in Sensor.all {
    expect replay.frames.filter_map(frame => replay.true_time(frame, :new, sensor)).is_sorted()

    resets = plan.incidents.filter(
      each => each.sensor == sensor and each.fault is :reset_to_zero | :reset_by(_)
    )
    for pairing in replay.frames.filter_map(frame => frame.new_result.pairing(sensor)) {
      from = replay.source.true_time(sensor, Pairing { ..pairing, weight: 0 })
      to = replay.source.true_time(sensor, Pairing { ..pairing, weight: camera.full_weight })
      expect not resets.any(reset => from < reset.start <= to)
    }
  }
}

test "both trackers are given the same readings" {
  replay = Replay(takes.parse("length 2s\nlens jitter 3ms\nlens stall at 1s for 200ms"))
  var second_stage = Stage(replay.plan), old_tracker = OldTracker.new(), new_tracker = Tracker()
  for frame in replay.frames {
    input = second_stage.next_input(frame.exposure)
    expect frame.result_of(:old) == old_tracker.track(input, frame.aims)
    expect frame.result_of(:new) == new_tracker.track(input, frame.aims)
  }
}

test "on any take, both trackers blend readings that have arrived, and in the same way" (
  small: SmallTake,
  trims: List<SmallTrim>,
) {
  set_time_limit(120s)
  replay = Replay(each(small.untrimmed_and_trimmed(trims)))
  var second_stage = Stage(replay.plan)
  var positions = List<Reading<Pose>>(), lenses = List<Reading<Lens>>()
  for frame in replay.frames {
    input = second_stage.next_input(frame.exposure)
    positions += input.positions
    lenses += input.lenses
    for tracked in [frame.old_result, frame.new_result] {
      expect_made_from(
        tracked.position,
        positions,
        (a, b, weight) => Legacy.blend_poses(a, b, weight),
      )
      expect_made_from(tracked.lens, lenses, (a, b, weight) => Legacy.blend_lenses(a, b, weight))
    }
  }
}

// Checks that a sample is one of the readings that have arrived, or the blend of two.
fn expect_made_from<V: Equal + Copy + Shown>(
  outcome: Outcome<V>,
  arrived: [Reading<V>],
  blend: fn(V, V, Weight) -> V,
) {
  :measured(sample) | :held(sample) = outcome else return
  expect arrived.last_where(reading => reading.id == sample.pairing.first) is some(first)
    and arrived.last_where(reading => reading.id == sample.pairing.second) is some(second)
    and sample.value
      == if first.id == second.id {
        first.value
      } else {
        blend(first.value, second.value, sample.pairing.weight)
      }
}
