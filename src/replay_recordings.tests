// These test the rules that hold on any recording.
import ./camera { Outcome, Pairing, Sensor }
import ./helpers/logs
import ./helpers/models
import ./helpers/sensor_events { SensorEvent, lines_after }
import ./helpers/small_takes { SmallTake, SmallTrim }
import ./replay { Frame, Replay, Version }
import ./stage { Stage }
import ./takes { Take }

test "no recording makes the new tracker go back, or blend across a reset or a dropout" (
  delay: takes.Delay,
  sensor: Sensor,
  events: List<SensorEvent>,
  trims: List<SmallTrim>,
) {
  set_time_limit(120s)
  lines = lines_after(sensor, events)
  times = models.plain_times(lines)
  plan = Take { length: 3s, fps: 100, delay }
  replay = Replay(each(plan, small_takes.with_trims(plan, trims)), logs.recording_of(lines))
  expect replay.frames.filter_map(frame => replay.true_time(frame, :new, sensor)).is_sorted()
  for frame in replay.frames {
    for version in Version.all {
      pairing = frame.result_of(version).pairing(sensor) else continue
      first = lines.find_where(line => line.number == pairing.first.number) else panic("unknown")
      second = lines.find_where(line => line.number == pairing.second.number) else panic("unknown")
      has_reset = models.has_reset_between(lines, first, second)
      has_dropout = models.has_dropout_between(lines, times, first, second)
      expect version == :old or not (has_reset or has_dropout)

      // The report judges both trackers' samples by these.
      expect pairing.spans_reset() == has_reset
      expect replay.spans_dropout(sensor, pairing) == has_dropout
      passed = i128((times[second] - times[first]).micros()) * pairing.weight / 1_000_000
      expect replay.true_time(frame, version, sensor) == times[first] + 1us * Int(passed)
    }
  }
}

test "no frame depends on a reading that arrives after it's drawn" (
  delay: takes.Delay,
  position_events: List<SensorEvent>,
  lens_events: List<SensorEvent>,
  trims: List<SmallTrim>,
) {
  set_time_limit(120s)
  untrimmed = Take { length: 1s, fps: 25, delay }
  plan = each(untrimmed, small_takes.with_trims(untrimmed, trims))
  lines = lines_after(:position, position_events) + lines_after(:lens, lens_events)
  for number, frame in Replay(plan, logs.recording_of(lines)).frames {
    arrived = lines.filter(line => line.arrival <= frame.exposure + delay)
    expect Replay(plan, logs.recording_of(arrived)).frames[number] == frame
  }
}

test "a simulated take's readings give the same results as a recording" (
  small: SmallTake,
  trims: List<SmallTrim>,
) {
  set_time_limit(120s)
  plan = each(small.untrimmed_and_trimmed(trims))
  var stage = Stage(plan)

  // This runs on past the take's end, as a real log would.
  input = stage.next_input(plan.length + 1s)
  timing = Take { length: plan.length, fps: plan.fps, delay: plan.delay, trims: plan.trims }
  expect Replay(timing, logs.recording_of_input(input)).frames.map(uncounted)
    == Replay(plan).frames.map(uncounted)
}

// A recording can't show how many resets there were between two readings, only that there were
// some.
fn uncounted(frame: Frame) -> List<Text> {
  [frame.old_result, frame.new_result].flat_map(tracked => [
    without_counts(tracked.position),
    without_counts(tracked.lens),
  ])
}

fn without_counts<V: Shown>(outcome: Outcome<V>) -> Text {
  :measured(sample) | :held(sample) = outcome else return "missing"
  Pairing { first, second, weight } = sample.pairing
  "{outcome.mark()} {first.number} {second.number} {weight} {sample.pairing.spans_reset()} {sample.value}"
}
