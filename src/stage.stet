// Simulates a take: the camera's move, and each sensor's clock and cable.
import math { tau }
import random
import ./camera { FrameInput, Lens, Pairing, Pose, Reading, ReadingId, Sensor, full_weight }
import ./takes { PlannedIncident, SensorSetup, Take }

// The sensors are running before the first frame, which is exposed at 0s.
const warm_up = 2s

const million = 1_000_000

// When a sensor takes its readings. They're paced by its own clock, so they drift with it.
type Schedule { start: Duration, rate: takes.Rate, drift_ppm: takes.Drift }

// Converts a `Pairing.progress` to the true time on the stage's clock.
fn Schedule.stage_time(self, progress: Size) -> Duration {
  claim result == @start + 1us * (progress * 1_000_000 / (@rate * (1_000_000 + @drift_ppm)))

  micros = progress.mul_div(million, @rate * (million + @drift_ppm), :floor)
    else panic("drift changes a time by only a thousandth")
  @start + 1us * micros
}

// Returns how much time the sensor's clock has counted since its first reading.
fn Schedule.counted_by(self, stage_time: Duration) -> Duration {
  (stage_time - @start) * (million + @drift_ppm) / million
}

type SimulatedSensor<V> {
  setup: SensorSetup,
  schedule: Schedule,
  rng: random.Rng,
  upcoming: Deque<PlannedIncident>,
  upcoming_stalls: Deque<PlannedIncident>,
  clock_shift: Duration,  // what its clock shows, less what it has counted
  next_id: ReadingId = ReadingId { number: 0, resets: 0 },
  silent_until: Duration = -warm_up,
  last_arrival: Duration = -warm_up,
  in_flight: Deque<Reading<V>>,
  sent: ProofOnly<List<Reading<V>>> = proof_only([]),  // every reading that wasn't lost
  delivered: ProofOnly<List<Reading<V>>> = proof_only([]),
}
  // The cable neither drops a reading nor repeats one, and keeps them in order.
  claim identical(@sent, @delivered + @in_flight.items())
  claim every reading in @sent {
    reading.id.number < @next_id.number and reading.arrival <= @last_arrival
  }
  claim every later in 0..@sent.size {
    every earlier in 0..later {
      @sent[earlier].id.number < @sent[later].id.number
        and @sent[earlier].arrival <= @sent[later].arrival
    }
  }

fn SimulatedSensor.new<V>(plan: Take, sensor: Sensor) -> SimulatedSensor<V> {
  setup = plan.setup(sensor)
  var rng = random.stream(plan.seed, Int(sensor))
  start = 1us * rng.below(million / setup.rate) - warm_up
  clock_shift = 1m + 1us * rng.below(8h.micros())
  incidents = plan.incidents
    .filter(incident => incident.sensor == sensor)
    .sorted_by(incident => incident.start)
  SimulatedSensor {
    setup,
    schedule: Schedule { start, rate: setup.rate, drift_ppm: setup.drift_ppm },
    rng,
    upcoming: Deque.of(incidents),
    upcoming_stalls: Deque.of(incidents.filter(incident => incident.fault is :stall(_))),
    clock_shift,
    in_flight: Deque(),
  }
}

// Returns the readings that have arrived by `now`, and that weren't returned before.
fn SimulatedSensor.deliver(
  edit self,
  now: Duration,
  measure: fn(Duration) -> V,
) -> List<Reading<V>> {
  claim every reading in result { reading.arrival <= now }
  claim identical(@delivered, old @delivered + result)
  claim @is_caught_up(now)

  while @next_reading_time() <= now { @send_reading(measure) }

  var arrived = List<Reading<V>>()
  while @in_flight.first() is some(next) and next.arrival <= now {
    @delivered = proof_only(@delivered + [next])
    arrived.push(@in_flight.remove(0))
  }

  arrived
}

// Each reading that hasn't been delivered arrives after `now`, or is only taken after it.
spec fn SimulatedSensor.is_caught_up(self, now: Duration) -> Bool {
  @next_reading_time() > now and every reading in @sent[@delivered.size..] { reading.arrival > now }
}

fn SimulatedSensor.next_reading_time(self) -> Duration {
  @schedule.stage_time(Int(@next_id.number) * full_weight)
}

fn SimulatedSensor.send_reading(edit self, measure: fn(Duration) -> V) {
  claim @next_id.number == old @next_id.number + 1
  claim identical(@delivered, old @delivered)
  claim identical(@sent, old @sent)
    or (@sent.last() is some(reading)
      and identical(@sent, old @sent + [reading])
      and reading.id.number == old @next_id.number
      and reading.arrival >= (old self).next_reading_time())

  // Only the take's losses and dropouts keep a reading from being sent.
  claim @sent.size > old @sent.size
    or @setup.loss > 0
    or (old self).next_reading_time() < @silent_until

  taken = @next_reading_time()
  while @upcoming.first() is some(next) and next.start <= taken { @suffer(@upcoming.remove(0)) }
  id = @next_id
  @next_id.number += 1

  // These are drawn even for a lost reading, so that adding an incident changes nothing else.
  delay = 1us * @rng.between(0, @setup.jitter.micros())
  is_lost = takes.Thousandths.units(@rng.below(100_000)) < @setup.loss
  if is_lost or taken < @silent_until { return }

  stamp = @schedule.counted_by(taken) + @clock_shift
  arrival = @cross_cable(taken + delay)
  reading = Reading { id, stamp, arrival, value: measure(taken) }
  @sent = proof_only(@sent + [reading])
  @in_flight.push_back(reading)
}

// Returns when a reading arrives. A cable keeps its readings in order, and passes none in a stall.
fn SimulatedSensor.cross_cable(edit self, due: Duration) -> Duration {
  @last_arrival = max(@last_arrival, due)
  while @upcoming_stalls.first() is some(next) and next.start <= @last_arrival {
    @last_arrival = max(@last_arrival, @upcoming_stalls.remove(0).end())
  }

  @last_arrival
}

fn SimulatedSensor.suffer(edit self, incident: PlannedIncident) {
  match incident.fault {
    :dropout(_) => @silent_until = max(@silent_until, incident.end())
    :stall(_) => {}  // This is the cable's, and the sensor doesn't notice.
    :reset_to_zero => @reset_clock(-@schedule.counted_by(incident.start))
    :reset_by(jump) => @reset_clock(@clock_shift + jump)
    :recorded_reset => panic("a planned incident is never a recorded reset")
  }
}

fn SimulatedSensor.reset_clock(edit self, shift: Duration) {
  @clock_shift = shift
  @next_id.resets += 1
}

// Every take has the same move: a crane swings while the lens zooms and pulls focus.
pub fn true_pose(time: Duration) -> Pose {
  pan = 170.0 + 40.0 * wave(time, 7s)
  Pose {
    x: 2000.0 * wave(time, 11s),
    y: 800.0 * wave(time, 5s),
    z: 1700.0 + 400.0 * wave(time, 13s),
    pan: if pan > 180.0 { pan - 360.0 } else { pan },
    tilt: 12.0 * wave(time, 9s),
    roll: 2.0 * wave(time, 3s),
  }
}

pub fn true_lens(time: Duration) -> Lens {
  Lens { focal_length: 50.0 + 25.0 * wave(time, 17s), focus: 3000.0 + 1500.0 * wave(time, 6s) }
}

fn wave(time: Duration, period: Duration) -> F64 {
  (tau * time.float_seconds() / period.float_seconds()).sin()
}

pub type Stage {
  pub readonly delay: Duration,
  position: SimulatedSensor<Pose>,
  lens: SimulatedSensor<Lens>,
}

pub fn Stage.new(plan: Take) -> Stage {
  claim every sensor: Sensor { result.rate(sensor) == plan.setup(sensor).rate }

  Stage {
    delay: plan.delay,
    position: SimulatedSensor(plan, :position),
    lens: SimulatedSensor(plan, :lens),
  }
}

// Runs the stage until the frame that's exposed at this time is drawn.
pub fn Stage.next_input(edit self, exposure: Duration) -> FrameInput {
  claim every reading in result.positions { reading.arrival <= exposure + @delay }
  claim every reading in result.lenses { reading.arrival <= exposure + @delay }

  // The frame is given all that has arrived since the last one, even at the very moment of drawing.
  claim identical(@position.delivered, old @position.delivered + result.positions)
  claim identical(@lens.delivered, old @lens.delivered + result.lenses)
  claim @position.is_caught_up(exposure + @delay) and @lens.is_caught_up(exposure + @delay)
  claim result.exposure == exposure and @delay == old @delay
  claim every sensor: Sensor { @rate(sensor) == (old self).rate(sensor) }

  FrameInput {
    exposure,
    positions: @position.deliver(exposure + @delay, true_pose),
    lenses: @lens.deliver(exposure + @delay, true_lens),
  }
}

// Returns the moment that a sample really shows, which no tracker can know.
pub fn Stage.true_time(self, sensor: Sensor, pairing: Pairing) -> Duration {
  match sensor {
    :position => @position.schedule.stage_time(pairing.progress())
    :lens => @lens.schedule.stage_time(pairing.progress())
  }
}

// Returns the time between a sample's two readings, by their sensor's own clock.
pub fn Stage.gap(self, sensor: Sensor, pairing: Pairing) -> Duration {
  1s * (Int(pairing.second.number) - pairing.first.number) / @rate(sensor)
}

pub fn Stage.rate(self, sensor: Sensor) -> takes.Rate {
  match sensor {
    :position => @position.schedule.rate
    :lens => @lens.schedule.rate
  }
}

pub proof fn true_time_keeps_order(stage: Stage, sensor: Sensor, first: Pairing, second: Pairing) {
  claim if first.progress() <= second.progress() {
    stage.true_time(sensor, first) <= stage.true_time(sensor, second)
  }

  schedule = if sensor is :position { stage.position.schedule } else { stage.lens.schedule }
  pace = schedule.rate * (1_000_000 + schedule.drift_ppm)
  division_keeps_order(first.progress() * 1_000_000, second.progress() * 1_000_000, pace)
}

proof fn division_keeps_order(low: Int, high: Int, divisor: Int) {
  claim if 0 <= low <= high and divisor > 0 { low / divisor <= high / divisor }
}
