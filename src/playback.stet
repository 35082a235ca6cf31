// Plays a recording in place of the simulated sensors.
import ./camera { FrameInput, Lens, Pairing, Pose, Reading, Sensor }
import ./hindsight { Timeline }
import ./incidents
import ./recording { Recording }
import ./takes { Incident }

pub type RecordedSensor<V> { pub readonly timeline: Timeline<V>, pub readonly delivered: Size = 0 }
  claim @delivered <= @timeline.log.readings.size

// Returns the readings that have arrived by `now`, and that weren't returned before.
fn RecordedSensor.deliver<V: Copy>(edit self, now: Duration) -> List<Reading<V>> {
  claim @has_delivered(result, old self, now)

  from = @delivered
  while @timeline.log.readings.get(@delivered) is some(next) and next.arrival <= now {
    @delivered += 1
  }

  copy @timeline.log.readings[from..@delivered]
}

// These are the log's next readings. They've arrived by `now`, and none of the rest has.
pub spec fn RecordedSensor.has_delivered(
  self,
  given: [Reading<V>],
  before: RecordedSensor<V>,
  now: Duration,
) -> Bool {
  readings = @timeline.log.readings
  identical(@timeline, before.timeline)
    and before.delivered <= @delivered <= readings.size
    and identical(given, readings[before.delivered..@delivered])
    and (every reading in given { reading.arrival <= now })
    and every left in @delivered..readings.size { readings[left].arrival > now }
}

pub type Playback {
  pub readonly delay: Duration,
  pub readonly position: RecordedSensor<Pose>,
  pub readonly lens: RecordedSensor<Lens>,
}

pub fn Playback.new(take recorded: Recording, delay: Duration) -> Playback {
  Playback {
    delay,
    position: RecordedSensor { timeline: Timeline(recorded.positions) },
    lens: RecordedSensor { timeline: Timeline(recorded.lenses) },
  }
}

// Plays the recording until the frame that's exposed at this time is drawn.
pub fn Playback.next_input(edit self, exposure: Duration) -> FrameInput {
  claim @position.has_delivered(result.positions, old @position, exposure + @delay)
  claim @lens.has_delivered(result.lenses, old @lens, exposure + @delay)
  claim result.exposure == exposure and @delay == old @delay

  FrameInput {
    exposure,
    positions: @position.deliver(exposure + @delay),
    lenses: @lens.deliver(exposure + @delay),
  }
}

// Returns hindsight's estimate of the moment that a sample really shows.
pub fn Playback.true_time(self, sensor: Sensor, pairing: Pairing) -> Duration {
  match sensor {
    :position => @position.timeline.true_time(pairing)
    :lens => @lens.timeline.true_time(pairing)
  }
}

pub spec fn Playback.skips_none(self, sensor: Sensor, pairing: Pairing) -> Bool {
  match sensor {
    :position => camera.skips_none(@position.timeline.log.readings, pairing)
    :lens => camera.skips_none(@lens.timeline.log.readings, pairing)
  }
}

pub fn Playback.gap(self, sensor: Sensor, pairing: Pairing) -> Duration {
  match sensor {
    :position => @position.timeline.gap(pairing.first, pairing.second)
    :lens => @lens.timeline.gap(pairing.first, pairing.second)
  }
}

pub fn Playback.incidents(self, length: takes.Length) -> List<Incident> {
  incidents.find(@position.timeline, @lens.timeline, length)
}
