// Estimates when a recording's readings were taken, from all of them. It only judges the trackers,
// and they never see it.
import ./camera { Pairing, Reading, ReadingId, full_weight }
import ./recording { Log }

// One sensor's readings, with each one's time by the stage's clock.
pub type Timeline<V> { pub readonly log: Log<V>, pub readonly times: List<Duration> }
  claim @times.size == @log.readings.size and @times.is_sorted()

pub fn Timeline.new<V>(take log: Log<V>) -> Timeline<V> {
  times = lowered(latest_possible(log).map(nanos => 1us * nanos.floor_div(1000)))
  Timeline { log, times }
}

// Returns the moment that a sample shows, which is between its readings' times by its weight.
pub fn Timeline.time_of(self, pairing: Pairing) -> Duration {
  from = @times[@index_of(pairing.first)]
  to = @times[@index_of(pairing.second)]
  passed = (to - from).micros().mul_div(pairing.weight, full_weight, :floor)
    else panic("a weight is at most the whole")
  from + 1us * passed
}

// Returns the time between two readings, for the rule on dropouts.
pub fn Timeline.gap(self, first: ReadingId, second: ReadingId) -> Duration {
  (from, to) = (@index_of(first), @index_of(second))
  if first.resets != second.resets { return @times[to] - @times[from] }
  @log.readings[to].stamp - @log.readings[from].stamp
}

fn Timeline.index_of(self, id: ReadingId) -> Size {
  at = @log.readings.partition_point(reading => reading.id.number < id.number)
  if @log.readings.get(at)?.id != id {
    panic("a tracker names only the readings that it was given")
  }

  at
}

// No reading was taken after it arrived. So each one limits the others between the same resets, by
// the difference of their stamps and a thousandth of that for drift. Returns each reading's lowest
// limit, in nanoseconds so that the thousandths are exact.
fn latest_possible<V>(log: Log<V>) -> List<Int> {
  readings = log.readings
  var limits = readings.map(reading => reading.arrival.micros() * 1000)

  // Limits add up along a run, so it's enough to pass each to its neighbor, once in each direction.
  for at in 1..readings.size {
    if elapsed(readings[at - 1], readings[at]) is some(micros) {
      limits[at] = min(limits[at], limits[at - 1] + micros * 1001)
    }
  }

  for at in reverse 1..readings.size {
    if elapsed(readings[at - 1], readings[at]) is some(micros) {
      limits[at - 1] = min(limits[at - 1], limits[at] - micros * 999)
    }
  }

  limits
}

// Returns the microseconds between two stamps, or none if there's a reset between them.
fn elapsed<V>(first: Reading<V>, second: Reading<V>) -> Int? {
  if first.id.resets == second.id.resets {
    second.stamp.micros() - first.stamp.micros()
  } else {
    none
  }
}

// A reading can't have been taken after the next one, even across a reset.
fn lowered(take estimates: List<Duration>) -> List<Duration> {
  for at in reverse 1..estimates.size { estimates[at - 1] = min(estimates[at - 1], estimates[at]) }
  estimates
}
