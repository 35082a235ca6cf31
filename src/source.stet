// Where a take's readings come from, and what's known of when they were taken.
import ./camera { FrameInput, Pairing, Sensor }
import ./playback { Playback }
import ./recording { Recording }
import ./stage { Stage }
import ./takes { Take }

pub type Source = simulated(Stage) | recorded(Playback)

pub fn Source.new(plan: Take, take recorded: Recording?) -> Source {
  match take recorded {
    some(readings) => :recorded(Playback(readings, plan.delay))
    none => :simulated(Stage(plan))
  }
}

pub spec fn Source.delay(self) -> Duration {
  match self {
    :simulated(stage) => stage.delay
    :recorded(playback) => playback.delay
  }
}

pub spec fn has_arrived(input: FrameInput, delay: Duration) -> Bool {
  (every reading in input.positions { reading.arrival <= input.exposure + delay })
    and every reading in input.lenses { reading.arrival <= input.exposure + delay }
}

// Returns what has arrived when the frame that's exposed at this time is drawn.
pub fn Source.next_input(edit self, exposure: Duration) -> FrameInput {
  claim has_arrived(result, @delay())
    and result.exposure == exposure
    and @delay() == (old self).delay()

  // It's just what the stage or the recording gave.
  claim before Stage.next_input(_, asked) { asked == exposure }
  claim before Playback.next_input(_, asked) { asked == exposure }
  claim Stage.next_input.calls.size + Playback.next_input.calls.size == 1
  claim if old self is :simulated(_) {
    last Stage.next_input returned given and identical(given, result)
  } else {
    last Playback.next_input returned given and identical(given, result)
  }

  match edit self {
    :simulated(stage) => stage.next_input(exposure)
    :recorded(playback) => playback.next_input(exposure)
  }
}

// Returns the moment that a sample really shows. For a recording, hindsight stands in for that.
pub fn Source.true_time(self, sensor: Sensor, pairing: Pairing) -> Duration {
  match self {
    :simulated(stage) => stage.true_time(sensor, pairing)
    :recorded(playback) => playback.true_time(sensor, pairing)
  }
}
