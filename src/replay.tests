// These tests judge the replacement by what really happened on the stage.
import ./camera { Lens, Outcome, Pairing, Pose, Reading, Weight }
import ./helpers/logs
import ./helpers/models
import ./helpers/sensor_events { SensorEvent, lines_after }
import ./helpers/small_takes { SmallIncident, SmallTake, SmallTrim }
import ./legacy { Legacy }
import ./takes { SensorSetup }

test "no take makes it go back in time, or blend across a reset" (
  any_take: Take,
  small_incidents: List<SmallIncident>,
  trims: List<SmallTrim>,
) {
  set_time_limit(120s)
  plan = Take { ..any_take, length: 3s, incidents: small_incidents.map(each => each.incident()) }
  replay = Replay(each(plan, small_takes.with_trims(plan, trims)))
  for sensor in Sensor.all {
    expect replay.frames.filter_map(frame => replay.true_time(frame, :new, sensor)).is_sorted()

    resets = plan.incidents.filter(
      each => each.sensor == sensor and each.fault is :reset_to_zero | :reset_by(_)
    )
    for pairing in replay.frames.filter_map(frame => frame.new_result.pairing(sensor)) {
      from = replay.source.true_time(sensor, Pairing { ..pairing, weight: 0 })
      to = replay.source.true_time(sensor, Pairing { ..pairing, weight: camera.full_weight })
      expect not resets.any(reset => from < reset.start <= to)
    }
  }
}

// If a reset's clock meets a stall before it's in use, it may be unused for half a second after the
// trouble ends.
fn is_settling(incidents: [Incident], time: Duration) -> Bool {
  incidents.filter(each => each.fault is :reset_to_zero | :reset_by(_)).any(reset => {
    var until = reset.start + 45ms, has_stalled = false
    for other in incidents.sorted_by(each => each.start) {
      if other.start > until or other.end() <= max(reset.start, other.start) { continue }
      if other.fault is :stall(_) { has_stalled = true }
      until = max(until, other.end() + if has_stalled { 500ms } else { 45ms })
    }

    has_stalled and reset.start < time < until
  })
}

test "it's accurate whenever it says measured, and says so away from trouble" (
  seed: Int,
  drift_ppm: takes.Drift,
  small_incidents: List<SmallIncident>,
) {
  set_time_limit(120s)
  plan = Take {
    length: 5s,
    fps: 60,
    seed,
    position: SensorSetup { rate: 250, drift_ppm, jitter: 2ms },
    lens: SensorSetup { rate: 100, drift_ppm: -drift_ppm, jitter: 2ms },
    incidents: small_incidents.map(each => each.incident()),
  }

  replay = Replay(plan)
  for frame in replay.frames {
    for sensor in Sensor.all {
      incidents = plan.incidents.filter(each => each.sensor == sensor)
      mark = frame.new_result.mark_of(sensor)
      is_near_trouble =
        incidents.any(each => each.start - 15ms < frame.exposure < each.end() + 15ms)
      expect mark == :measured or is_near_trouble or is_settling(incidents, frame.exposure)

      shown = replay.true_time(frame, :new, sensor) else continue
      hold = if mark == :held { 250ms } else { 0s }

      // A burst has no prompt reading, so the offset may have risen as far as drift could take it.
      is_from_burst =
        incidents.any(each => each.fault is :stall(_) and each.start <= shown < each.end())
      drift = if is_from_burst { (frame.exposure + plan.delay) / 800 } else { 0s }
      expect -100us <= frame.exposure - shown <= 2100us + hold + hold / 999 + drift
    }
  }
}

test "a reset inside back-to-back stalls gives no late sample that's called measured" {
  stalls = "lens stall at 0s for 100ms\nlens stall at 100ms for 370ms"
  replay = Replay(takes.parse("seed 0\nfps 60\nlens jitter 2ms\nlens reset at 0s\n{stalls}"))
  for frame in replay.frames.filter(each => each.new_result.lens is :measured(_)) {
    expect replay.timing_error(frame, :new, :lens) is some(error) and error.abs() <= 2100us
  }
}

test "a fast sensor's burst lags by no more than drift could explain" {
  // No prompt reading follows the three seconds of stale ones.
  trouble = "lens stall at 0s for 3s\nlens dropout at 2.8s for 1s"
  replay = Replay(takes.parse("length 3s\ndelay 500ms\nlens rate 10000\n{trouble}"))
  frame = replay.frames[65]
  expect frame.new_result.lens is :measured(_)
  expect replay.timing_error(frame, :new, :lens) is some(error) and error.abs() <= 3ms
}

test "no frame is measured in a slow sensor's long dropout" {
  replay = Replay(takes.parse("delay 1s\nlens rate 1\nlens dropout at 3s for 2s"))
  for frame in replay.frames.filter(each => 3s <= each.exposure < 5s) {
    expect frame.new_result.mark_of(:lens) == :missing
  }
}

test "a gap of just 250 ms is bridged, however its stamps are rounded" {
  // At these rates, that's one lost reading, or two.
  lens = "lens rate {each(8, 12)}\nlens drift {each(-777, 0, 777)}\nlens loss 20"
  plan = takes.parse("length 30s\ndelay 1s\nposition loss 100\n{lens}")
  expect expect_accuracy(plan) > plan.frame_count() * 7 / 10
}

test "the backdrop follows the camera through ten minutes of the worst drift" {
  replay = Replay(Take {
    length: 10m,
    position: SensorSetup { rate: 250, drift_ppm: 1000, jitter: 1ms },
    lens: SensorSetup { rate: 100, drift_ppm: -1000, jitter: 1ms },
  })

  expect replay.frames.size == 14_400
  for frame in replay.frames {
    pose = stage.true_pose(frame.exposure)
    lens = stage.true_lens(frame.exposure)
    expect frame.new_result.position is :measured(sample) and (sample.value.x - pose.x).abs() < 1.0
    expect frame.new_result.lens is :measured(sample)
      and (sample.value.focus - lens.focus).abs() < 1.0
  }
}

test "both trackers are given the same readings" {
  replay = Replay(takes.parse("length 2s\nlens jitter 3ms\nlens stall at 1s for 200ms"))
  var second_stage = Stage(replay.plan), old_tracker = OldTracker.new(), new_tracker = Tracker()
  for frame in replay.frames {
    input = second_stage.next_input(frame.exposure)
    expect frame.result_of(:old) == old_tracker.track(input, frame.aims)
    expect frame.result_of(:new) == new_tracker.track(input, frame.aims)
  }
}

// Checks that a sample is one of the readings that have arrived, or the blend of two.
fn expect_made_from<V: Equal + Copy + Shown>(
  outcome: Outcome<V>,
  arrived: [Reading<V>],
  blend: fn(V, V, Weight) -> V,
) {
  :measured(sample) | :held(sample) = outcome else return
  expect arrived.last_where(reading => reading.id == sample.pairing.first) is some(first)
    and arrived.last_where(reading => reading.id == sample.pairing.second) is some(second)
    and sample.value
      == if first.id == second.id {
        first.value
      } else {
        blend(first.value, second.value, sample.pairing.weight)
      }
}

test "on any take, both blend readings that have arrived, and in the same way" (
  small: SmallTake,
  trims: List<SmallTrim>,
) {
  set_time_limit(120s)
  replay = Replay(each(small.untrimmed_and_trimmed(trims)))
  var second_stage = Stage(replay.plan)
  var positions = List<Reading<Pose>>(), lenses = List<Reading<Lens>>()
  for frame in replay.frames {
    input = second_stage.next_input(frame.exposure)
    positions += input.positions
    lenses += input.lenses
    for tracked in [frame.old_result, frame.new_result] {
      expect_made_from(
        tracked.position,
        positions,
        (a, b, weight) => Legacy.blend_poses(a, b, weight),
      )
      expect_made_from(tracked.lens, lenses, (a, b, weight) => Legacy.blend_lenses(a, b, weight))
    }
  }
}

// A reading that has arrived, with the moment that it was really taken.
data Arrival { id: camera.ReadingId, taken: Duration, delay: Duration, stamp: Duration }

fn new_arrivals(stage: Stage, input: camera.FrameInput, sensor: Sensor) -> List<Arrival> {
  readings = match sensor {
    :position => input.positions.map(reading => (reading.id, reading.arrival, reading.stamp))
    :lens => input.lenses.map(reading => (reading.id, reading.arrival, reading.stamp))
  }

  readings.map(((id, arrival, stamp)) => {
    taken = stage.true_time(sensor, Pairing { first: id, second: id, weight: 0 })
    Arrival { id, taken, delay: arrival - taken, stamp }
  })
}

// Returns how far a sample from this run of the clock may lag: as much as its newest reading was
// delayed. Even after a stall, that's no more than the jitter, three readings and the worst drift.
fn most_lag(plan: Take, sensor: Sensor, arrivals: [Arrival], resets: Size) -> Duration {
  newest = arrivals.last_where(each => each.id.resets == resets) else panic("none has arrived")
  setup = plan.setup(sensor)
  drift = (newest.taken + 2s) / 499
  min(newest.delay, setup.jitter + 3004ms / setup.rate + drift)
}

fn can_bridge(first: Arrival, second: Arrival) -> Bool {
  steps = Int(second.id.number) - first.id.number
  first.id.resets == second.id.resets
    and (steps == 1 or (steps <= 3 and second.taken - first.taken < 251ms))
}

// The readings around this span have all arrived, but for two in a row, and their clock can be
// trusted.
fn is_covered(arrivals: [Arrival], from: Duration, to: Duration) -> Bool {
  start = arrivals.find_last_where(each => each.taken <= from) else return false
  end = arrivals.partition_point(each => each.taken <= to)
  if end == arrivals.size { return false }
  is_unbroken = every at in start..end { can_bridge(arrivals[at], arrivals[at + 1]) }
  is_unbroken
    and has_kept_pace(arrivals.filter(each => each.id.resets == arrivals[start].id.resets))
}

// By README.md's rule, one clock's readings have at some point kept pace since their first packet.
fn has_kept_pace(run: [Arrival]) -> Bool {
  var length = 0s, delays = List<Duration>()
  for at, each in run {
    arrival = each.taken + each.delay
    if at > 0 and can_bridge(run[at - 1], each) {
      length += arrival - run[at - 1].taken - run[at - 1].delay
    }

    if length == 0s { delays.clear() }
    delay = arrival - each.stamp
    delays.push(delay)
    if length >= 25ms and (delays[0] - delay) * 10 <= length {
      spread = (delays.max() else delay) - (delays.min() else delay)
      if spread * 4 <= length { return true }
    }
  }

  false
}

// Returns how many samples had to be measured.
fn expect_accuracy(plan: Take) -> Int {
  replay = Replay(plan)
  var covered = 0
  for sensor in Sensor.all {
    var second_stage = Stage(plan), arrivals = List<Arrival>(), furthest_aim = -plan.exposure(1)
    for frame in replay.frames {
      input = second_stage.next_input(frame.exposure)
      arrivals += new_arrivals(second_stage, input, sensor)
      is_measured = frame.new_result.mark_of(sensor) is :measured
      aim = models.plain_aim(plan.trims, sensor, frame.exposure)
      advance = aim - furthest_aim
      furthest_aim = max(furthest_aim, aim)

      // The offset is the newest reading's, and the clock may have drifted since the aim.
      slack = plan.delay / 999 + 10us
      if is_measured and frame.new_result.pairing(sensor) is some(pairing) {
        lag = aim - replay.source.true_time(sensor, pairing)
        expect -slack
          <= lag
          <= most_lag(plan, sensor, arrivals, pairing.first.resets) * 1002 / 1000 + slack
      }

      before = arrivals.last_where(each => each.taken <= aim) else continue
      margin = most_lag(plan, sensor, arrivals, before.id.resets) * 1002 / 1000 + slack

      // With more lag than the aim has advanced, it may have to wait so as not to go back.
      if margin + slack < advance and is_covered(arrivals, aim - margin, aim + slack) {
        expect is_measured
        covered += 1
      }
    }
  }

  covered
}

test "at any drift, delay, jitter and loss, it's accurate, and measures what it can" (
  small: SmallTake,
  trims: List<SmallTrim>,
) {
  set_time_limit(120s)
  _ = expect_accuracy(each(small.untrimmed_and_trimmed(trims)))
}

// Generated losses and jitter are mostly too heavy to leave much to measure.
type LightLoss = takes.Percent where it <= 30
type LightJitter = takes.Jitter where it <= 10ms

test "it's the same where the jitter and the loss are light" (
  small: SmallTake,
  jitter: LightJitter,
  loss: LightLoss,
  trims: List<SmallTrim>,
) {
  set_time_limit(120s)
  plan = each(small.untrimmed_and_trimmed(trims))
  _ = expect_accuracy(Take {
    ..plan,
    position: SensorSetup { ..plan.position, jitter, loss },
    lens: SensorSetup { ..plan.lens, jitter, loss },
  })
}

test "it's the same at the lowest and the highest rates" {
  rates = each(
    "fps 1\nlength 60s\ndelay 1s\nposition rate 1\nlens rate 2\nlens jitter 100ms",
    "fps 1000\nlength 1s\ndelay 5ms\nposition rate 10000\nlens rate 1000\nlens jitter 300us",
  )
  trouble = "position drift -1000\nlens drift 1000\nlens loss 10\nposition reset at 500ms\nlens stall at 200ms for 100ms"
  plan = takes.parse("{rates}\n{trouble}")
  expect expect_accuracy(plan) > plan.frame_count() * 2 * 8 / 10
}

test "a simulated take's readings give the same results as a recording" (
  small: SmallTake,
  trims: List<SmallTrim>,
) {
  set_time_limit(120s)
  plan = each(small.untrimmed_and_trimmed(trims))
  var stage = Stage(plan)

  // This runs on past the take's end, as a real log would.
  input = stage.next_input(plan.length + 1s)
  timing = Take { length: plan.length, fps: plan.fps, delay: plan.delay, trims: plan.trims }
  expect Replay(timing, logs.recording_of_input(input)).frames.map(uncounted)
    == Replay(plan).frames.map(uncounted)
}

// A recording can't show how many resets there were between two readings, only that there were
// some.
fn uncounted(frame: Frame) -> List<Text> {
  [frame.old_result, frame.new_result].flat_map(tracked => [
    without_counts(tracked.position),
    without_counts(tracked.lens),
  ])
}

fn without_counts<V: Shown>(outcome: Outcome<V>) -> Text {
  :measured(sample) | :held(sample) = outcome else return "missing"
  Pairing { first, second, weight } = sample.pairing
  "{outcome.mark()} {first.number} {second.number} {weight} {sample.pairing.spans_reset()} {sample.value}"
}

test "no frame depends on a reading that arrives after it's drawn" (
  delay: takes.Delay,
  position_events: List<SensorEvent>,
  lens_events: List<SensorEvent>,
  trims: List<SmallTrim>,
) {
  set_time_limit(120s)
  untrimmed = Take { length: 1s, fps: 25, delay }
  plan = each(untrimmed, small_takes.with_trims(untrimmed, trims))
  lines = lines_after(:position, position_events) + lines_after(:lens, lens_events)
  for number, frame in Replay(plan, logs.recording_of(lines)).frames {
    arrived = lines.filter(line => line.arrival <= frame.exposure + delay)
    expect Replay(plan, logs.recording_of(arrived)).frames[number] == frame
  }
}

test "no recording makes it go back, or blend across a reset or a dropout" (
  delay: takes.Delay,
  sensor: Sensor,
  events: List<SensorEvent>,
  trims: List<SmallTrim>,
) {
  set_time_limit(120s)
  lines = lines_after(sensor, events)
  times = models.plain_times(lines)
  plan = Take { length: 3s, fps: 100, delay }
  replay = Replay(each(plan, small_takes.with_trims(plan, trims)), logs.recording_of(lines))
  expect replay.frames.filter_map(frame => replay.true_time(frame, :new, sensor)).is_sorted()
  for frame in replay.frames {
    for version in Version.all {
      pairing = frame.result_of(version).pairing(sensor) else continue
      first = lines.find_where(line => line.number == pairing.first.number) else panic("unknown")
      second = lines.find_where(line => line.number == pairing.second.number) else panic("unknown")
      has_reset = models.has_reset_between(lines, first, second)
      has_dropout = models.has_dropout_between(lines, times, first, second)
      expect version == :old or not (has_reset or has_dropout)

      // The report judges both trackers' samples by these.
      expect pairing.spans_reset() == has_reset
      expect replay.spans_dropout(sensor, pairing) == has_dropout
      passed = i128((times[second] - times[first]).micros()) * pairing.weight / 1_000_000
      expect replay.true_time(frame, version, sensor) == times[first] + 1us * Int(passed)
    }
  }
}

test "trims of 0s change no frame" (small: SmallTake, trims: List<SmallTrim>) {
  set_time_limit(120s)
  zeros = trims.map(trim => SmallTrim { ..trim, amount: :fine(0) })
  expect Replay(small_takes.with_trims(small.plan(), zeros)).frames == Replay(small.plan()).frames
}

test "one more trim changes neither the other sensor's samples nor an earlier frame" (
  small: SmallTake,
  above: List<SmallTrim>,
  added: SmallTrim,
  below: List<SmallTrim>,
  events: List<SensorEvent>,
) {
  set_time_limit(120s)
  lines = lines_after(:position, events) + lines_after(:lens, events.reversed())
  recorded = each(none, some(logs.recording_of(lines)))
  before = Replay(small_takes.with_trims(small.plan(), above + below), recorded)
  after = Replay(small_takes.with_trims(small.plan(), above + [added] + below), recorded)
  expect after.incidents == before.incidents
  for number, frame in after.frames {
    if frame.exposure < added.trim().start { expect frame == before.frames[number] }
    for version in Version.all {
      (now, was) = (frame.result_of(version), before.frames[number].result_of(version))
      match added.sensor {
        :position => expect now.lens == was.lens
        :lens => expect now.position == was.position
      }
    }
  }
}
