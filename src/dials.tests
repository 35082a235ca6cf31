// Trims for generated takes. Their times are coarse, so two often tie, or fall on an exposure.
import ./camera { Sensor }
import ./mishaps { Tenths }
import ./takes { Trim }

// Most trims of up to a second are more than a take's delay, and leave nothing to measure.
pub type FineMillis = Int where 0 <= it <= 60
pub type Amount = fine(FineMillis) | coarse(takes.Delay)
pub data Dial { sensor: Sensor, tenths: Tenths, amount: Amount }

pub fn Dial.trim(self) -> Trim {
  amount: takes.Delay = match @amount {
    :fine(millis) => 1ms * millis
    :coarse(delay) => delay
  }

  Trim { sensor: @sensor, start: 100ms * @tenths, amount }
}

// A plain model of README.md's rules for an aim.
pub fn plain_aim(trims: [Trim], sensor: Sensor, exposure: Duration) -> Duration {
  var since = 0s, aim = exposure
  for trim in trims {
    if trim.sensor == sensor and since <= trim.start <= exposure {
      since = trim.start
      aim = exposure + trim.amount
    }
  }

  aim
}
