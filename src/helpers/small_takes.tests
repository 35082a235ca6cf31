// Takes for tests to generate, with their incidents and trims. They're short and their times are
// coarse, so incidents often meet, and trims often tie or fall on an exposure.
import ../camera { Sensor }
import ../takes { Incident, PlannedIncident, SensorSetup, Take, Trim }

// A take with any drift, jitter, loss and delay, whose rates are low enough to play it quickly.
pub data SmallTake {
  seed: Int,
  delay: takes.Delay,
  position: SmallSetup,
  lens: SmallSetup,
  incidents: List<SmallIncident>,
}

pub fn SmallTake.plan(self) -> Take {
  Take {
    length: 4s,
    fps: 25,
    delay: @delay,
    seed: @seed,
    position: @position.setup(),
    lens: @lens.setup(),
    incidents: @incidents.map(each => each.incident()),
  }
}

// Trims leave fewer frames measured, so a test tries each take without them too.
pub fn SmallTake.untrimmed_and_trimmed(self, trims: [SmallTrim]) -> List<Take> {
  [@plan(), with_trims(@plan(), trims)]
}

pub type SlowRate = Int where 1 <= it <= 300

pub data SmallSetup {
  rate: SlowRate,
  drift_ppm: takes.Drift,
  jitter: takes.Jitter,
  loss: takes.Percent,
}

fn SmallSetup.setup(self) -> SensorSetup {
  SensorSetup { rate: @rate, drift_ppm: @drift_ppm, jitter: @jitter, loss: @loss }
}

// These two are in tenths and hundredths of a second.
pub type StartTenths = Int where 0 <= it < 30
pub type LengthHundredths = Int where 1 <= it <= 150

pub type SmallFault =
  | dropout(LengthHundredths)
  | stall(LengthHundredths)
  | reset_to_zero
  | reset_by(takes.Jump)

pub data SmallIncident { sensor: Sensor, start: StartTenths, fault: SmallFault }

pub fn SmallIncident.incident(self) -> PlannedIncident {
  fault: takes.Fault = match @fault {
    :dropout(length) => :dropout(10ms * length)
    :stall(length) => :stall(10ms * length)
    :reset_to_zero => :reset_to_zero
    :reset_by(jump) => :reset_by(jump)
  }

  Incident { sensor: @sensor, start: 100ms * @start, fault }
}

// Most trims of up to a second are more than a take's delay, and leave nothing to measure.
pub type FineMillis = Int where 0 <= it <= 60
pub type SmallAmount = fine(FineMillis) | coarse(takes.TrimAmount)
pub data SmallTrim { sensor: Sensor, start: StartTenths, amount: SmallAmount }

pub fn SmallTrim.trim(self) -> Trim {
  amount: takes.TrimAmount = match @amount {
    :fine(millis) => 1ms * millis
    :coarse(any_amount) => any_amount
  }

  Trim { sensor: @sensor, start: 100ms * @start, amount }
}

pub fn with_trims(plan: Take, trims: [SmallTrim]) -> Take {
  Take { ..plan, trims: trims.map(each => each.trim()) }
}
