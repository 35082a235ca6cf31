// Where a take's readings come from, and what's known of when they were taken.
import ./camera { FrameInput, Pairing, Sensor }
import ./playback { Playback }
import ./recording { Recording }
import ./stage { Stage }
import ./takes { Take }

pub type Source = simulated(Stage) | recorded(Playback)

pub fn Source.new(plan: Take, take recorded: Recording?) -> Source {
  match take recorded {
    some(readings) => :recorded(Playback(readings, plan.delay))
    none => :simulated(Stage(plan))
  }
}

pub spec fn Source.delay(self) -> Duration {
  match self {
    :simulated(stage) => stage.delay
    :recorded(playback) => playback.delay
  }
}

// Returns what has arrived when the frame that's exposed at this time is drawn.
pub fn Source.next_input(edit self, exposure: Duration) -> FrameInput {
  match edit self {
    :simulated(stage) => stage.next_input(exposure)
    :recorded(playback) => playback.next_input(exposure)
  }
}

// Returns the moment that a sample really shows. For a recording, hindsight stands in for that.
pub fn Source.true_time(self, sensor: Sensor, pairing: Pairing) -> Duration {
  match self {
    :simulated(stage) => stage.true_time(sensor, pairing)
    :recorded(playback) => playback.time_of(sensor, pairing)
  }
}
