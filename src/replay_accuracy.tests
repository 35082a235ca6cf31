// These judge the new tracker by what really happened on the simulated stage.
import ./camera { Pairing, Sensor }
import ./helpers/models
import ./helpers/small_takes { SmallIncident, SmallTake, SmallTrim }
import ./replay { Replay }
import ./stage { Stage }
import ./takes { Incident, SensorSetup, Take }

test "the backdrop follows the camera through ten minutes of the worst drift" {
  replay = Replay(Take {
    length: 10m,
    position: SensorSetup { rate: 250, drift_ppm: 1000, jitter: 1ms },
    lens: SensorSetup { rate: 100, drift_ppm: -1000, jitter: 1ms },
  })

  expect replay.frames.size == 14_400
  for frame in replay.frames {
    pose = stage.true_pose(frame.exposure)
    lens = stage.true_lens(frame.exposure)
    expect frame.new_result.position is :measured(sample) and (sample.value.x - pose.x).abs() < 1.0
    expect frame.new_result.lens is :measured(sample)
      and (sample.value.focus - lens.focus).abs() < 1.0
  }
}

test "a reset inside back-to-back stalls gives no late sample that's called measured" {
  stalls = "lens stall at 0s for 100ms\nlens stall at 100ms for 370ms"
  replay = Replay(takes.parse("seed 0\nfps 60\nlens jitter 2ms\nlens reset at 0s\n{stalls}"))
  for frame in replay.frames.filter(each => each.new_result.lens is :measured(_)) {
    expect replay.timing_error(frame, :new, :lens) is some(error) and error.abs() <= 2100us
  }
}

test "a fast sensor's burst lags by no more than drift could explain" {
  // No prompt reading follows the three seconds of stale ones.
  trouble = "lens stall at 0s for 3s\nlens dropout at 2.8s for 1s"
  replay = Replay(takes.parse("length 3s\ndelay 500ms\nlens rate 10000\n{trouble}"))
  frame = replay.frames[65]
  expect frame.new_result.lens is :measured(_)
  expect replay.timing_error(frame, :new, :lens) is some(error) and error.abs() <= 3ms
}

test "no frame is measured in a slow sensor's long dropout" {
  replay = Replay(takes.parse("delay 1s\nlens rate 1\nlens dropout at 3s for 2s"))
  for frame in replay.frames.filter(each => 3s <= each.exposure < 5s) {
    expect frame.new_result.mark_of(:lens) == :missing
  }
}

test "the new tracker is accurate whenever it says measured, and says so away from trouble" (
  seed: Int,
  drift_ppm: takes.Drift,
  small_incidents: List<SmallIncident>,
) {
  set_time_limit(120s)
  plan = Take {
    length: 5s,
    fps: 60,
    seed,
    position: SensorSetup { rate: 250, drift_ppm, jitter: 2ms },
    lens: SensorSetup { rate: 100, drift_ppm: -drift_ppm, jitter: 2ms },
    incidents: small_incidents.map(each => each.incident()),
  }

  replay = Replay(plan)
  for frame in replay.frames {
    for sensor in Sensor.all {
      incidents = plan.incidents.filter(each => each.sensor == sensor)
      mark = frame.new_result.mark_of(sensor)
      is_near_trouble =
        incidents.any(each => each.start - 15ms < frame.exposure < each.end() + 15ms)
      expect mark == :measured or is_near_trouble or is_settling(incidents, frame.exposure)

      shown = replay.true_time(frame, :new, sensor) else continue
      hold = if mark == :held { 250ms } else { 0s }

      // A burst has no prompt reading, so the offset may have risen as far as drift could take it.
      is_from_burst =
        incidents.any(each => each.fault is :stall(_) and each.start <= shown < each.end())
      drift = if is_from_burst { (frame.exposure + plan.delay) / 800 } else { 0s }
      expect -100us <= frame.exposure - shown <= 2100us + hold + hold / 999 + drift
    }
  }
}

test "at any drift, delay, jitter and loss, the new tracker is accurate and measures what it can" (
  small: SmallTake,
  trims: List<SmallTrim>,
) {
  set_time_limit(120s)
  _ = expect_accuracy(each(small.untrimmed_and_trimmed(trims)))
}

// Generated losses and jitter are mostly too heavy to leave much to measure.
type LightLoss = takes.Percent where it <= 30
type LightJitter = takes.Jitter where it <= 10ms

test "with light jitter and loss, the new tracker is accurate and measures what it can" (
  small: SmallTake,
  jitter: LightJitter,
  loss: LightLoss,
  trims: List<SmallTrim>,
) {
  set_time_limit(120s)
  plan = each(small.untrimmed_and_trimmed(trims))
  _ = expect_accuracy(Take {
    ..plan,
    position: SensorSetup { ..plan.position, jitter, loss },
    lens: SensorSetup { ..plan.lens, jitter, loss },
  })
}

test "at the lowest and highest rates, the new tracker is accurate and measures what it can" {
  rates = each(
    "fps 1\nlength 60s\ndelay 1s\nposition rate 1\nlens rate 2\nlens jitter 100ms",
    "fps 1000\nlength 1s\ndelay 5ms\nposition rate 10000\nlens rate 1000\nlens jitter 300us",
  )
  trouble = "position drift -1000\nlens drift 1000\nlens loss 10\nposition reset at 500ms\nlens stall at 200ms for 100ms"
  plan = takes.parse("{rates}\n{trouble}")
  expect expect_accuracy(plan) > plan.frame_count() * 2 * 8 / 10
}

test "a gap of just 250 ms is bridged, however its stamps are rounded" {
  // At these rates, that's one lost reading, or two.
  lens = "lens rate {each(8, 12)}\nlens drift {each(-777, 0, 777)}\nlens loss 20"
  plan = takes.parse("length 30s\ndelay 1s\nposition loss 100\n{lens}")
  expect expect_accuracy(plan) > plan.frame_count() * 7 / 10
}

// The rest of this file is a plain model of what the new tracker has to measure, and how well.

// Returns how many samples had to be measured.
fn expect_accuracy(plan: Take) -> Int {
  replay = Replay(plan)
  var covered = 0
  for sensor in Sensor.all {
    var second_stage = Stage(plan), arrivals = List<Arrival>(), furthest_aim = -plan.exposure(1)
    for frame in replay.frames {
      input = second_stage.next_input(frame.exposure)
      arrivals += new_arrivals(second_stage, input, sensor)
      is_measured = frame.new_result.mark_of(sensor) is :measured
      aim = models.plain_aim(plan.trims, sensor, frame.exposure)
      advance = aim - furthest_aim
      furthest_aim = max(furthest_aim, aim)

      // The offset is the newest reading's, and the clock may have drifted since the aim.
      slack = plan.delay / 999 + 10us
      if is_measured and frame.new_result.pairing(sensor) is some(pairing) {
        lag = aim - replay.source.true_time(sensor, pairing)
        expect -slack
          <= lag
          <= most_lag(plan, sensor, arrivals, pairing.first.resets) * 1002 / 1000 + slack
      }

      before = arrivals.last_where(each => each.taken <= aim) else continue
      margin = most_lag(plan, sensor, arrivals, before.id.resets) * 1002 / 1000 + slack

      // With more lag than the aim has advanced, it may have to wait so as not to go back.
      if margin + slack < advance and is_covered(arrivals, aim - margin, aim + slack) {
        expect is_measured
        covered += 1
      }
    }
  }

  covered
}

// A reading that has arrived, with the moment that it was really taken.
data Arrival { id: camera.ReadingId, taken: Duration, delay: Duration, stamp: Duration }

fn new_arrivals(stage: Stage, input: camera.FrameInput, sensor: Sensor) -> List<Arrival> {
  readings = match sensor {
    :position => input.positions.map(reading => (reading.id, reading.arrival, reading.stamp))
    :lens => input.lenses.map(reading => (reading.id, reading.arrival, reading.stamp))
  }

  readings.map(((id, arrival, stamp)) => {
    taken = stage.true_time(sensor, Pairing { first: id, second: id, weight: 0 })
    Arrival { id, taken, delay: arrival - taken, stamp }
  })
}

// Returns how far a sample from this run of the clock may lag: as much as its newest reading was
// delayed. Even after a stall, that's no more than the jitter, three readings and the worst drift.
fn most_lag(plan: Take, sensor: Sensor, arrivals: [Arrival], resets: Size) -> Duration {
  newest = arrivals.last_where(each => each.id.resets == resets) else panic("none has arrived")
  setup = plan.setup(sensor)
  drift = (newest.taken + 2s) / 499
  min(newest.delay, setup.jitter + 3004ms / setup.rate + drift)
}

// The readings around this span have all arrived, but for two in a row, and their clock can be
// trusted.
fn is_covered(arrivals: [Arrival], from: Duration, to: Duration) -> Bool {
  start = arrivals.find_last_where(each => each.taken <= from) else return false
  end = arrivals.partition_point(each => each.taken <= to)
  if end == arrivals.size { return false }
  is_unbroken = every at in start..end { can_bridge(arrivals[at], arrivals[at + 1]) }
  is_unbroken
    and has_kept_pace(arrivals.filter(each => each.id.resets == arrivals[start].id.resets))
}

fn can_bridge(first: Arrival, second: Arrival) -> Bool {
  steps = Int(second.id.number) - first.id.number
  first.id.resets == second.id.resets
    and (steps == 1 or (steps <= 3 and second.taken - first.taken < 251ms))
}

// By README.md's rule, one clock's readings have at some point kept pace since their first packet.
fn has_kept_pace(run: [Arrival]) -> Bool {
  var length = 0s, delays = List<Duration>()
  for at, each in run {
    arrival = each.taken + each.delay
    if at > 0 and can_bridge(run[at - 1], each) {
      length += arrival - run[at - 1].taken - run[at - 1].delay
    }

    if length == 0s { delays.clear() }
    delay = arrival - each.stamp
    delays.push(delay)
    if length >= 25ms and (delays[0] - delay) * 10 <= length {
      spread = (delays.max() else delay) - (delays.min() else delay)
      if spread * 4 <= length { return true }
    }
  }

  false
}

// If a reset's clock meets a stall before it's in use, it may be unused for half a second after the
// trouble ends.
fn is_settling(incidents: [Incident], time: Duration) -> Bool {
  incidents.filter(each => each.fault is :reset_to_zero | :reset_by(_)).any(reset => {
    var until = reset.start + 45ms, has_stalled = false
    for other in incidents.sorted_by(each => each.start) {
      if other.start > until or other.end() <= max(reset.start, other.start) { continue }
      if other.fault is :stall(_) { has_stalled = true }
      until = max(until, other.end() + if has_stalled { 500ms } else { 45ms })
    }

    has_stalled and reset.start < time < until
  })
}
