// Where a take's readings come from, and what's known of when they were taken. No other module
// asks whether that's the simulation or a recording.
import ./camera { FrameInput, Lens, Pairing, Pose, Reading, Sensor }
import ./hindsight
import ./playback { Playback }
import ./recording { Recording }
import ./stage { Stage }
import ./takes { Incident, Take }

pub type Source = simulated(Stage) | recorded(Playback)

pub fn Source.new(plan: Take, take recorded: Recording?) -> Source {
  match take recorded {
    some(readings) => :recorded(Playback(readings, plan.delay))
    none => :simulated(Stage(plan))
  }
}

// Returns what has arrived when the frame that's exposed at this time is drawn.
pub fn Source.next_input(edit self, exposure: Duration) -> FrameInput {
  claim has_arrived(result, @delay())
    and result.exposure == exposure
    and @delay() == (old self).delay()

  // It's just what the stage or the recording gave.
  claim before Stage.next_input(_, asked) { asked == exposure }
  claim before Playback.next_input(_, asked) { asked == exposure }
  claim Stage.next_input.calls.size + Playback.next_input.calls.size == 1
  claim if old self is :simulated(_) {
    last Stage.next_input returned given and identical(given, result)
  } else {
    last Playback.next_input returned given and identical(given, result)
  }

  match edit self {
    :simulated(stage) => stage.next_input(exposure)
    :recorded(playback) => playback.next_input(exposure)
  }
}

// Returns the moment that a sample really shows. For a recording, hindsight stands in for that.
pub fn Source.true_time(self, sensor: Sensor, pairing: Pairing) -> Duration {
  match self {
    :simulated(stage) => stage.true_time(sensor, pairing)
    :recorded(playback) => playback.true_time(sensor, pairing)
  }
}

// Returns the time between a sample's two readings, for the rule on dropouts.
pub fn Source.gap(self, sensor: Sensor, pairing: Pairing) -> Duration {
  match self {
    :simulated(stage) => stage.gap(sensor, pairing)
    :recorded(playback) => playback.gap(sensor, pairing)
  }
}

// Returns the take's own incidents, or those that are found in the recording.
pub fn Source.incidents(self, plan: Take) -> List<Incident> {
  match self {
    :simulated(_) => plan.incidents
    :recorded(playback) => playback.incidents(plan.length)
  }
}

// The rest of this file is what claims and proofs need to say of either kind of source.

pub spec fn Source.delay(self) -> Duration {
  match self {
    :simulated(stage) => stage.delay
    :recorded(playback) => playback.delay
  }
}

pub spec fn has_arrived(input: FrameInput, delay: Duration) -> Bool {
  (every reading in input.positions { reading.arrival <= input.exposure + delay })
    and every reading in input.lenses { reading.arrival <= input.exposure + delay }
}

// It plays just this recording, or the simulation if there's none.
pub spec fn Source.plays(self, recorded: Recording?) -> Bool {
  given = recorded else return self is :simulated(_)
  self is :recorded(playback)
    and identical(playback.position.timeline.log, given.positions)
    and identical(playback.lens.timeline.log, given.lenses)
}

// Any simulated sensors are read at the take's rates.
pub spec fn Source.has_rates_of(self, plan: Take) -> Bool {
  if self is :simulated(stage) {
    stage.rate(:position) == plan.position.rate and stage.rate(:lens) == plan.lens.rate
  }
}

// The sample's two readings are at most 250 whole milliseconds apart.
pub spec fn Source.has_short_gap(self, plan: Take, sensor: Sensor, pairing: Pairing) -> Bool {
  rate = if sensor is :position { plan.position.rate } else { plan.lens.rate }
  match self {
    :simulated(_) => (pairing.second.number - pairing.first.number) * 1000 < 251 * rate
    :recorded(playback) => playback.gap(sensor, pairing) < 251ms
  }
}

// If there's a recording, these are all the readings that have been played from it.
pub spec fn Source.has_played(self, positions: [Reading<Pose>], lenses: [Reading<Lens>]) -> Bool {
  if self is :recorded(playback) {
    identical(positions, playback.position.timeline.log.readings[..playback.position.delivered])
      and identical(lenses, playback.lens.timeline.log.readings[..playback.lens.delivered])
  }
}

// If there's a recording, it has no reading between the sample's two.
pub spec fn Source.skips_none(self, sensor: Sensor, pairing: Pairing) -> Bool {
  if self is :recorded(playback) { playback.skips_none(sensor, pairing) }
}

// Of two such samples, the one with more progress never shows an earlier moment.
pub proof fn true_time_keeps_order(
  source: Source,
  sensor: Sensor,
  first: Pairing,
  second: Pairing,
) {
  require source.skips_none(sensor, first), source.skips_none(sensor, second)
  claim if first.progress() <= second.progress()
      and source.true_time(sensor, first) returns from
      and source.true_time(sensor, second) returns to {
    from <= to
  }

  match source {
    :simulated(simulation) => stage.true_time_keeps_order(simulation, sensor, first, second)
    :recorded(playback) => match sensor {
      :position => hindsight.true_time_keeps_order(playback.position.timeline, first, second)
      :lens => hindsight.true_time_keeps_order(playback.lens.timeline, first, second)
    }
  }
}
