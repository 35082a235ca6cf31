// Incidents for generated takes. Those are short and their times coarse, so incidents often meet.
import ./camera { Sensor }
import ./takes { PlannedIncident, SensorSetup, Take }

pub type Tenths = Int where 0 <= it < 30
pub type Hundredths = Int where 1 <= it <= 150
pub type Trouble = dropout(Hundredths) | stall(Hundredths) | reset_to_zero | reset_by(takes.Jump)
pub data Mishap { sensor: Sensor, tenths: Tenths, trouble: Trouble }

pub fn Mishap.incident(self) -> PlannedIncident {
  fault: takes.Fault = match @trouble {
    :dropout(length) => :dropout(10ms * length)
    :stall(length) => :stall(10ms * length)
    :reset_to_zero => :reset_to_zero
    :reset_by(jump) => :reset_by(jump)
  }

  takes.Incident { sensor: @sensor, start: 100ms * @tenths, fault }
}

pub type SlowRate = Int where 1 <= it <= 300
pub data Rig { rate: SlowRate, drift_ppm: takes.Drift, jitter: takes.Jitter, loss: takes.Percent }

// A take with any drift, jitter, loss and delay, whose rates are low enough to play it quickly.
pub data SmallTake {
  seed: Int,
  delay: takes.Delay,
  position: Rig,
  lens: Rig,
  mishaps: List<Mishap>,
}

pub fn SmallTake.plan(self) -> Take {
  Take {
    length: 4s,
    fps: 25,
    delay: @delay,
    seed: @seed,
    position: @position.setup(),
    lens: @lens.setup(),
    incidents: @mishaps.map(mishap => mishap.incident()),
  }
}

fn Rig.setup(self) -> SensorSetup {
  SensorSetup { rate: @rate, drift_ppm: @drift_ppm, jitter: @jitter, loss: @loss }
}
