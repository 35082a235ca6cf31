// Trims for generated takes. Their times are coarse, so two often tie, or fall on an exposure.
import ./camera { Sensor }
import ./mishaps { SmallTake, Tenths }
import ./takes { Take, Trim }

// Most trims of up to a second are more than a take's delay, and leave nothing to measure.
pub type FineMillis = Int where 0 <= it <= 60
pub type Amount = fine(FineMillis) | coarse(takes.TrimAmount)
pub data Dial { sensor: Sensor, tenths: Tenths, amount: Amount }

pub fn Dial.trim(self) -> Trim {
  amount: takes.TrimAmount = match @amount {
    :fine(millis) => 1ms * millis
    :coarse(any_amount) => any_amount
  }

  Trim { sensor: @sensor, start: 100ms * @tenths, amount }
}

pub fn trimmed(plan: Take, turns: [Dial]) -> Take {
  Take { ..plan, trims: turns.map(dial => dial.trim()) }
}

// Trims leave fewer frames measured, so a test tries each take without them too.
pub fn without_and_with(small: SmallTake, turns: [Dial]) -> List<Take> {
  [small.plan(), trimmed(small.plan(), turns)]
}

// A plain model of README.md's rules for an aim.
pub fn plain_aim(trims: [Trim], sensor: Sensor, exposure: Duration) -> Duration {
  var since = 0s, aim = exposure
  for trim in trims {
    if trim.sensor == sensor and since <= trim.start <= exposure {
      since = trim.start
      aim = exposure + trim.amount
    }
  }

  aim
}
