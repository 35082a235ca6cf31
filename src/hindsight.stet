// Estimates when a recording's readings were taken, from all of them. It only judges the trackers,
// and they never see it.
import ./camera { Pairing, Reading, ReadingId, Weight, full_weight, skips_none }
import ./recording { Log }

// One sensor's readings, with each one's time by the stage's clock.
pub type Timeline<V> { pub readonly log: Log<V>, pub readonly times: List<Duration> }
  claim @times.size == @log.readings.size and @times.is_sorted()

pub fn Timeline.new<V>(take log: Log<V>) -> Timeline<V> {
  claim identical(result.log, old log)

  // No time is later than a reading between the same resets allows, or than the next one's.
  claim every at, reading in result.log.readings {
    every other in result.log.readings {
      if other.id.resets == reading.id.resets {
        result.times[at].micros() <= limit_from(other, reading)
      }
    }
  }

  // Nor is it any earlier than it has to be.
  claim every at, reading in result.log.readings {
    result.times.get(at + 1) == result.times[at] or any other in result.log.readings {
      other.id.resets == reading.id.resets
        and result.times[at].micros() == limit_from(other, reading)
    }
  }

  times = lowered(latest_possible(log).map(nanos => 1us * nanos.floor_div(1000)))
  Timeline { log, times }
}

// This is README.md's `arrival + d + |d|/1000`, rounded down to a microsecond.
spec fn limit_from<V>(other: Reading<V>, reading: Reading<V>) -> Int {
  d = reading.stamp.micros() - other.stamp.micros()
  other.arrival.micros() + d + d.abs() / 1000
}

// Estimates the moment that a sample really shows. It's between its readings' times, by its weight.
pub fn Timeline.true_time(self, pairing: Pairing) -> Duration {
  claim any first in 0..@times.size {
    any second in 0..@times.size {
      @is_at(pairing, first, second)
        and result.micros() == @time_between(first, second, pairing.weight)
    }
  }

  from = @times[@index_of(pairing.first)].micros()
  to = @times[@index_of(pairing.second)].micros()
  passed = (to - from).mul_div(pairing.weight, full_weight, :floor)
    else panic("a weight is at most the whole")
  1us * (from + passed)
}

// Returns the time between two readings, for the rule on dropouts.
pub fn Timeline.gap(self, first: ReadingId, second: ReadingId) -> Duration {
  (from, to) = (@index_of(first), @index_of(second))
  if first.resets != second.resets { return @times[to] - @times[from] }
  @log.readings[to].stamp - @log.readings[from].stamp
}

fn Timeline.index_of(self, id: ReadingId) -> Size {
  claim result < @log.readings.size and @log.readings[result].id == id

  at = @log.readings.partition_point(reading => reading.id.number < id.number)
  if @log.readings.get(at)?.id != id {
    panic("a tracker names only the readings that it was given")
  }

  at
}

// No reading was taken after it arrived. So each one limits the others between the same resets, by
// the difference of their stamps and a thousandth of that for drift. Returns each reading's lowest
// limit, in nanoseconds so that the thousandths are exact.
fn latest_possible<V>(log: Log<V>) -> List<Int> {
  claim result.size == log.readings.size
  claim every at in 0..result.size {
    is_within(result[at], log.readings, at, 0, result.size)
      and reaches_a_limit(result[at], log.readings, at)
  }

  readings = log.readings
  var limits = readings.map(reading => reading.arrival.micros() * 1000)

  // Limits add up along a run, so it's enough to pass each to its neighbor, once in each direction.
  for at in 1..readings.size {
    invariant every done in 0..min(at, readings.size) {
      is_within(limits[done], readings, done, 0, done + 1)
    }

    invariant every left in at..readings.size {
      limits[left] == readings[left].arrival.micros() * 1000
    }

    if elapsed(readings[at - 1], readings[at]) is some(micros) {
      limits[at] = min(limits[at], limits[at - 1] + micros * 1001)
    }
  }

  for at in reverse 1..readings.size {
    invariant every each in 0..readings.size {
      is_within(
        limits[each],
        readings,
        each,
        0,
        if each >= at - 1 { readings.size } else { each + 1 },
      )
    }

    invariant every each in 0..readings.size { reaches_a_limit(limits[each], readings, each) }

    if elapsed(readings[at - 1], readings[at]) is some(micros) {
      limits[at - 1] = min(limits[at - 1], limits[at] - micros * 999)
    }
  }

  limits
}

// This is `limit_from` in nanoseconds, before it's rounded.
spec fn exact_limit<V>(other: Reading<V>, reading: Reading<V>) -> Int {
  d = reading.stamp.micros() - other.stamp.micros()
  1000 * (other.arrival.micros() + d) + d.abs()
}

// It's within the limits that this range of readings set on the one at `at`.
spec fn is_within<V>(nanos: Int, readings: [Reading<V>], at: Int, from: Int, to: Int) -> Bool {
  0 <= at < readings.size and 0 <= from and to <= readings.size and every other in from..to {
    if readings[other].id.resets == readings[at].id.resets {
      nanos <= exact_limit(readings[other], readings[at])
    }
  }
}

spec fn reaches_a_limit<V>(nanos: Int, readings: [Reading<V>], at: Int) -> Bool {
  0 <= at < readings.size and any other in 0..readings.size {
    readings[other].id.resets == readings[at].id.resets
      and nanos >= exact_limit(readings[other], readings[at])
  }
}

// Returns the microseconds between two stamps, or none if there's a reset between them.
fn elapsed<V>(first: Reading<V>, second: Reading<V>) -> Int? {
  if first.id.resets == second.id.resets {
    second.stamp.micros() - first.stamp.micros()
  } else {
    none
  }
}

// A reading can't have been taken after the next one, even across a reset.
fn lowered(take estimates: List<Duration>) -> List<Duration> {
  claim result.size == (old estimates).size and result.is_sorted()
  claim every at, time in result {
    time <= (old estimates)[at] and (time == (old estimates)[at] or result.get(at + 1) == time)
  }

  for at in reverse 1..estimates.size {
    invariant every done in max(at - 1, 0)..estimates.size {
      estimates[done]
        == min((old estimates)[done], estimates.get(done + 1) else (old estimates)[done])
    }

    estimates[at - 1] = min(estimates[at - 1], estimates[at])
  }

  estimates
}

// The rest of this file proves what a sample's time is, and that it keeps the samples' order.

// The pairing's two readings have these indexes.
spec fn Timeline.is_at(self, pairing: Pairing, first: Int, second: Int) -> Bool {
  @log.readings.get(first)?.id == pairing.first and @log.readings.get(second)?.id == pairing.second
}

spec fn Timeline.time_between(self, first: Int, second: Int, weight: Int) -> Int {
  from = @times.get(first) else return 0
  to = @times.get(second) else return 0
  between(from.micros(), to.micros(), weight)
}

spec fn between(from: Int, to: Int, weight: Int) -> Int {
  from + ((to - from) * weight).floor_div(1_000_000)
}

// Among samples of neighboring readings, a later one never shows an earlier moment.
pub proof fn true_time_keeps_order<V>(timeline: Timeline<V>, earlier: Pairing, later: Pairing) {
  require skips_none(timeline.log.readings, earlier), skips_none(timeline.log.readings, later)
  claim if earlier.progress() <= later.progress()
      and timeline.true_time(earlier) returns from
      and timeline.true_time(later) returns to {
    from <= to
  }

  prove every a: Size, b: Size, c: Size, d: Size {
    if timeline.is_at(earlier, a, b)
        and timeline.is_at(later, c, d)
        and earlier.progress() <= later.progress() {
      timeline.time_between(a, b, earlier.weight) <= timeline.time_between(c, d, later.weight)
    }
  } by {
    neighbors_keep_order(timeline, earlier, a, b, later, c, d)
  }
}

proof fn neighbors_keep_order<V>(
  timeline: Timeline<V>,
  earlier: Pairing,
  a: Size,
  b: Size,
  later: Pairing,
  c: Size,
  d: Size,
) {
  require skips_none(timeline.log.readings, earlier), skips_none(timeline.log.readings, later)
  require timeline.is_at(earlier, a, b), timeline.is_at(later, c, d)
  require earlier.progress() <= later.progress()
  claim timeline.time_between(a, b, earlier.weight) <= timeline.time_between(c, d, later.weight)

  // Each sample is of one reading or two neighbors, and lies between them.
  prove a <= b <= a + 1 and c <= d <= c + 1

  progress_is_between(earlier)
  progress_is_between(later)  // The prover can do without this, but the argument needs both.

  // Samples that overlap have the same two readings. The rest follow from the times being in order.
  if c < b and a < d {
    prove a == c and b == d and earlier.first.number < earlier.second.number
    prove earlier.weight <= later.weight
  }
}

proof fn progress_is_between(pairing: Pairing) {
  require pairing.first.number <= pairing.second.number

  spec first = pairing.first.number * 1_000_000
  spec second = pairing.second.number * 1_000_000
  claim first <= pairing.progress() <= second
  claim if first < second and pairing.weight > 0 { first < pairing.progress() }
  claim if first < second and pairing.weight < 1_000_000 { pairing.progress() < second }
}
