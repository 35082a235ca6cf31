// The replacement timing buffer. It keeps one sensor's readings, and picks those for each frame.
import ./camera {
  Outcome, Pairing, Reading, ReadingId, Sample, Weight, full_weight, max_lost_readings,
}
import ./clock_offset { ClockOffset }

// How old a reading may be, and still be held.
const hold_limit = 250ms

// The readings between two resets of the sensor's clock. Frames are drawn late, so a run is still
// needed, with its own offset, after the next has begun.
type Run<V> { resets: Size, clock: ClockOffset, readings: List<Reading<V>> }
  claim every reading in @readings { reading.id.resets == @resets }

pub type TimingBuffer<V> {
  runs: List<Run<V>>,
  pub readonly latest: Sample<V>?,  // the last sample that it gave
  pub readonly received: ProofOnly<List<Reading<V>>> = proof_only([]),
}
  claim if @latest is some(sample) { may_blend(sample.pairing) }
  claim every run in @runs {
    every reading in run.readings { is_among(@received, reading.id, reading.value) }
  }

pub spec fn is_among<V>(readings: [Reading<V>], id: ReadingId, value: V) -> Bool {
  any reading in readings { reading.id == id and identical(reading.value, value) }
}

// Nothing is made up for a held frame. It repeats the last sample, or shows one reading just as it
// was received.
pub spec fn may_hold<V>(sample: Sample<V>, latest: Sample<V>?, received: [Reading<V>]) -> Bool {
  is_repeat = latest is some(last) and identical(sample, last)
  id = sample.pairing.first
  is_repeat or (sample.pairing.second == id and is_among(received, id, sample.value))
}

// Both readings are from one side of any reset, and there's no dropout between them.
pub spec fn may_blend(pairing: Pairing) -> Bool {
  pairing.first.resets == pairing.second.resets
    and pairing.first.number <= pairing.second.number <= pairing.first.number + 3
}

pub fn TimingBuffer.new<V>() -> TimingBuffer<V> { TimingBuffer { runs: [], latest: none } }

// The latest sample time that has been chosen.
pub spec fn TimingBuffer.reached(self) -> Int {
  if @latest is some(sample) { sample.pairing.sample_time() } else { 0 }
}

// Readings have to be given in the order that they were taken.
pub fn TimingBuffer.receive(edit self, take reading: Reading<V>) {
  claim identical(@latest, old @latest)
  claim identical(@received, old @received + [reading])

  @received = proof_only(@received + [reading])
  if edit @runs.last() is some(run) and run.is_continued_by(reading) {
    follows_dropout = not are_neighbors(run.readings[run.readings.size - 1], reading)
    run.clock.observe(reading.stamp, reading.arrival, follows_dropout)
    run.readings.push(reading)
  } else {
    // A run that ends before it's locked can never be used.
    if @runs.last() is some(ended) and not ended.clock.is_locked { _ = @runs.pop() }
    clock = ClockOffset(reading.stamp, reading.arrival)
    @runs.push(Run { resets: reading.id.resets, clock, readings: [reading] })
  }
}

// A stamp that doesn't advance shows a reset, even if the sensor didn't count it.
fn Run.is_continued_by(self, reading: Reading<V>) -> Bool {
  reading.id.resets == @resets and @readings.last() is some(last) and reading.stamp > last.stamp
}

pub fn TimingBuffer.choose<V: Copy + Owned>(
  edit self,
  exposure: Duration,
  blend: fn(V, V, Weight) -> V,
) -> Outcome<V> {
  claim @reached() >= old @reached()
  claim if result.pairing() is some(pairing) {
    may_blend(pairing) and pairing.sample_time() == @reached()
  }

  claim identical(@received, old @received)
  claim if result is :held(sample) { may_hold(sample, old @latest, @received) }
  claim match result {
    :measured(sample) | :held(sample) => @latest is some(latest) and identical(latest, sample)
    :missing => identical(@latest, old @latest)
  }

  outcome = @select(exposure, blend) else return @repeat_latest()
  :measured(sample) | :held(sample) = outcome else return :missing
  if @latest is some(latest) and sample.pairing.sample_time() < latest.pairing.sample_time() {
    return @repeat_latest()
  }

  @latest = sample
  outcome
}

// If a corrected offset would take the camera back in time, it waits where it is.
fn TimingBuffer.repeat_latest<V: Copy>(self) -> Outcome<V> {
  if @latest is some(sample) { :held(sample) } else { :missing }
}

// Drops the readings that this frame has passed, and samples the oldest that are left. Returns none
// if no usable reading is as old as the frame.
fn TimingBuffer.select<V: Copy + Owned>(
  edit self,
  exposure: Duration,
  blend: fn(V, V, Weight) -> V,
) -> Outcome<V>? {
  @runs.remove_range(0, try @runs.find_last_where(run => run.has_begun_by(exposure)))
  edit run = @runs[0]
  target = run.clock.stamp_at(exposure)
  run.readings.remove_range(0, run.readings.partition_point(each => each.stamp <= target) - 1)

  first = run.readings[0]
  if run.readings.get(1) is some(second) and are_neighbors(first, second) {
    return :measured(blended(first, second, target, blend))
  }

  if target - first.stamp > hold_limit { return :missing }
  pairing = Pairing { first: first.id, second: first.id, weight: 0 }
  :held(Sample { pairing, value: first.value })
}

fn Run.has_begun_by(self, exposure: Duration) -> Bool {
  @clock.is_locked and @readings[0].stamp <= @clock.stamp_at(exposure)
}

fn are_neighbors<V>(first: Reading<V>, second: Reading<V>) -> Bool {
  lost = Int(second.id.number) - first.id.number - 1
  0 <= lost <= max_lost_readings
}

fn blended<V>(
  first: Reading<V>,
  second: Reading<V>,
  target: Duration,
  blend: fn(V, V, Weight) -> V,
) -> Sample<V> {
  require first.stamp <= target < second.stamp
  proved require first.id.resets == second.id.resets

  weight: Weight = (target - first.stamp) * full_weight / (second.stamp - first.stamp)
  Sample {
    pairing: Pairing { first: first.id, second: second.id, weight },
    value: blend(first.value, second.value, weight),
  }
}
