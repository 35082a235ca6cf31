// Estimates when a recording's readings were taken, from all of them. It only judges the trackers,
// and they never see it.
import ./camera { Reading }
import ./recording { Log }

// Returns each reading's time by the stage's clock.
pub fn times<V>(log: Log<V>) -> List<Duration> {
  lowered(latest_possible(log).map(nanos => 1us * nanos.floor_div(1000)))
}

// No reading was taken after it arrived. So each one limits the others between the same resets, by
// the difference of their stamps and a thousandth of that for drift. Returns each reading's lowest
// limit, in nanoseconds so that the thousandths are exact.
fn latest_possible<V>(log: Log<V>) -> List<Int> {
  readings = log.readings
  var limits = readings.map(reading => reading.arrival.micros() * 1000)

  // Limits add up along a run, so it's enough to pass each to its neighbor, once in each direction.
  for at in 1..readings.size {
    if elapsed(readings[at - 1], readings[at]) is some(micros) {
      limits[at] = min(limits[at], limits[at - 1] + micros * 1001)
    }
  }

  for at in reverse 1..readings.size {
    if elapsed(readings[at - 1], readings[at]) is some(micros) {
      limits[at - 1] = min(limits[at - 1], limits[at] - micros * 999)
    }
  }

  limits
}

// Returns the microseconds between two stamps, or none if there's a reset between them.
fn elapsed<V>(first: Reading<V>, second: Reading<V>) -> Int? {
  if first.id.resets == second.id.resets {
    second.stamp.micros() - first.stamp.micros()
  } else {
    none
  }
}

// A reading can't have been taken after the next one, even across a reset.
fn lowered(take estimates: List<Duration>) -> List<Duration> {
  for at in reverse 1..estimates.size { estimates[at - 1] = min(estimates[at - 1], estimates[at]) }
  estimates
}
