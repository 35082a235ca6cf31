// The replacement timing buffer. It keeps one sensor's readings, and picks those for each frame.
import ./camera {
  Outcome, Pairing, Reading, ReadingId, Sample, Weight, follows, full_weight, is_dropout,
  skips_none,
}
import ./clock_lock { ClockLock, Observation }
import ./clock_offset { ClockOffset }

// How old a reading may be, and still be held.
const hold_limit = 250ms

// The readings between two resets of the sensor's clock. Frames are drawn late, so a run is still
// needed, with its own offset, after the next has begun.
type Run<V> { resets: Size, clock: ClockOffset, lock: ClockLock, readings: List<Reading<V>> }
  claim every reading in @readings { reading.id.resets == @resets }
  claim every later in 0..@readings.size {
    every earlier in 0..later { @readings[earlier].stamp < @readings[later].stamp }
  }
  claim @readings.last() is some(last) and @clock.last_stamp == last.stamp

pub type TimingBuffer<V> {
  runs: List<Run<V>>,
  pub readonly latest: Sample<V>?,  // the last sample that it gave
  pub readonly received: ProofOnly<List<Reading<V>>> = proof_only([]),
}
  claim if @latest is some(sample) { may_blend(sample.pairing) }
  claim every run in @runs {
    every reading in run.readings { is_among(@received, reading.id, reading.value) }
  }
  claim if @latest is some(sample) { skips_none(@received, sample.pairing) }
  claim every run in @runs {
    every at in 1..run.readings.size {
      follows(@received, run.readings[at - 1].id, run.readings[at].id)
    }
  }
  claim if @runs.last() is some(run) { run.readings.last()?.id == @received.last()?.id }

pub spec fn is_among<V>(readings: [Reading<V>], id: ReadingId, value: V) -> Bool {
  any reading in readings { reading.id == id and identical(reading.value, value) }
}

// Nothing is made up for a held frame. It repeats the last sample, or shows one reading just as it
// was received.
pub spec fn may_hold<V>(sample: Sample<V>, latest: Sample<V>?, received: [Reading<V>]) -> Bool {
  is_repeat = latest is some(last) and identical(sample, last)
  id = sample.pairing.first
  is_repeat or (sample.pairing.second == id and is_among(received, id, sample.value))
}

// Both readings are from one side of any reset, with at most two lost between them.
pub spec fn may_blend(pairing: Pairing) -> Bool {
  pairing.first.resets == pairing.second.resets
    and pairing.first.number <= pairing.second.number <= pairing.first.number + 3
}

pub fn TimingBuffer.new<V>() -> TimingBuffer<V> { TimingBuffer { runs: [], latest: none } }

// The progress of the latest sample that has been chosen.
pub spec fn TimingBuffer.reached(self) -> Int {
  if @latest is some(sample) { sample.pairing.progress() } else { 0 }
}

// Readings have to be given in the order that they were taken.
pub fn TimingBuffer.receive(edit self, take reading: Reading<V>) {
  claim identical(@latest, old @latest)
  claim identical(@received, old @received + [reading])

  claim keeps(old @runs, reading, @runs)

  @received = proof_only(@received + [reading])
  if edit @runs.last() is some(run) and run.is_continued_by(reading) {
    follows_dropout = not are_neighbors(run.readings[run.readings.size - 1], reading)
    run.clock.observe(reading.stamp, reading.arrival)
    run.lock.observe(Observation {
      stamp: reading.stamp,
      arrival: reading.arrival,
      follows_dropout,
    })

    run.readings.push(reading)
  } else {
    // A run that ends before it's locked can never be used.
    if @runs.last() is some(ended) and not ended.lock.is_locked { _ = @runs.pop() }
    clock = ClockOffset(reading.stamp, reading.arrival)
    lock = ClockLock(Observation { stamp: reading.stamp, arrival: reading.arrival })
    @runs.push(Run { resets: reading.id.resets, clock, lock, readings: [reading] })
  }
}

// A stamp that doesn't advance shows a reset, even if the sensor didn't count it.
fn Run.is_continued_by(self, reading: Reading<V>) -> Bool {
  reading.id.resets == @resets and @readings.last() is some(last) and reading.stamp > last.stamp
}

// Samples the sensor at a frame's aim, and drops the readings that its exposure has passed. Those
// between the two are kept, since a later frame needs them if the trim is lowered.
pub fn TimingBuffer.choose<V: Copy + Owned>(
  edit self,
  exposure: Duration,
  aim: Duration,
  blend: fn(V, V, Weight) -> V,
) -> Outcome<V> {
  claim @reached() >= old @reached()
  claim if result.pairing() is some(pairing) {
    may_blend(pairing) and pairing.progress() == @reached() and skips_none(@received, pairing)
  }

  claim identical(@received, old @received)
  claim if result is :held(sample) { may_hold(sample, old @latest, @received) }
  claim match result {
    :measured(sample) | :held(sample) => @latest is some(latest) and identical(latest, sample)
    :missing => identical(@latest, old @latest)
  }

  // A measured sample has a reading on each side of the aim, by a clock that's locked.
  claim if result is :measured(sample) {
    any run in old @runs {
      any at in 1..run.readings.size {
        run.lock.is_locked
          and run.readings[at - 1].id == sample.pairing.first
          and run.readings[at].id == sample.pairing.second
          and run.readings[at - 1].stamp <= run.clock.stamp_at(aim) < run.readings[at].stamp
      }
    }
  }

  // If a reading was lost between the two, the gap that's made up is no longer than a hold.
  claim if result is :measured(sample)
      and sample.pairing.second.number > sample.pairing.first.number + 1 {
    any run in old @runs {
      any at in 1..run.readings.size {
        run.readings[at - 1].id == sample.pairing.first
          and run.readings[at].id == sample.pairing.second
          and run.readings[at].stamp - run.readings[at - 1].stamp < 251ms
      }
    }
  }

  // The frame gets the best that the readings at its aim allow.
  claim every index, run in old @runs {
    every at in 0..run.readings.size {
      if is_run_for(old @runs, index, aim) and run.is_last_before(at, aim) {
        is_best(result, run.readings[at..], run.clock.stamp_at(aim), old @reached())
      }
    }
  }

  // Whatever the aim, only the readings before those at the exposure are dropped.
  claim every index, run in old @runs {
    every at in 0..run.readings.size {
      if is_run_for(old @runs, index, exposure) and run.is_last_before(at, exposure) {
        @runs.first() is some(kept)
          and identical(kept.readings, run.readings[at..])
          and kept.clock == run.clock
          and identical(kept.lock, run.lock)
          and identical(@runs[1..], (old @runs)[index + 1..])
      }
    }
  }

  claim if not (old @runs).any(run => run.reaches_back_to(exposure)) { identical(@runs, old @runs) }

  selected = @select(aim, blend)
  @drop_passed(exposure)

  outcome = selected else return @repeat_latest()
  :measured(sample) | :held(sample) = outcome else return :missing
  if @latest is some(latest) and sample.pairing.progress() < latest.pairing.progress() {
    return @repeat_latest()
  }

  @latest = sample
  outcome
}

// If a corrected offset or a lowered trim would take the camera back in time, it waits where it is.
fn TimingBuffer.repeat_latest<V: Copy>(self) -> Outcome<V> {
  if @latest is some(sample) { :held(sample) } else { :missing }
}

// Returns none if no usable reading is as old as the aim.
fn TimingBuffer.select<V: Copy + Owned>(
  self,
  aim: Duration,
  blend: fn(V, V, Weight) -> V,
) -> Outcome<V>? {
  run = try @runs.last_where(each => each.has_begun_by(aim))
  target = run.clock.stamp_at(aim)
  at = run.find_reading_at(aim)

  first = run.readings[at]
  if run.readings.get(at + 1) is some(second) and are_neighbors(first, second) {
    return :measured(blended(first, second, target, blend))
  }

  if target - first.stamp > hold_limit { return :missing }
  pairing = Pairing { first: first.id, second: first.id, weight: 0 }
  :held(Sample { pairing, value: first.value })
}

fn TimingBuffer.drop_passed(edit self, exposure: Duration) {
  current = @runs.find_last_where(run => run.has_begun_by(exposure)) else return
  @runs.remove_range(0, current)
  edit run = @runs[0]
  run.readings.remove_range(0, run.find_reading_at(exposure))
}

fn Run.has_begun_by(self, time: Duration) -> Bool {
  @lock.is_locked and @readings[0].stamp <= @clock.stamp_at(time)
}

// Finds the last reading that wasn't taken after this time, by which the run has to have begun.
fn Run.find_reading_at(self, time: Duration) -> Int {
  target = @clock.stamp_at(time)
  @readings.partition_point(each => each.stamp <= target) - 1
}

fn are_neighbors<V>(first: Reading<V>, second: Reading<V>) -> Bool {
  lost = Int(second.id.number) - first.id.number - 1
  lost >= 0 and not is_dropout(lost, second.stamp - first.stamp)
}

fn blended<V>(
  first: Reading<V>,
  second: Reading<V>,
  target: Duration,
  blend: fn(V, V, Weight) -> V,
) -> Sample<V> {
  require first.stamp <= target < second.stamp
  proved require first.id.resets == second.id.resets

  // An uncounted jump can put years between two stamps, which is too much to multiply a Duration.
  (passed, gap) = (target - first.stamp, second.stamp - first.stamp)
  weight: Weight = full_weight.mul_div(passed.micros(), gap.micros(), :floor)
    else panic("the target is between the stamps")
  Sample {
    pairing: Pairing { first: first.id, second: second.id, weight },
    value: blend(first.value, second.value, weight),
  }
}

// The rest of this file says what the code above has to do. It has its own conditions and
// numbers, so that one slip can't change both.

// The reading joins the last run or starts a new one, and no run that a frame could use is lost.
spec fn keeps<V>(before: [Run<V>], reading: Reading<V>, after: [Run<V>]) -> Bool {
  run = after.last() else return false
  others = after[..after.size - 1]
  observation = Observation { stamp: reading.stamp, arrival: reading.arrival }
  is_fresh =
    identical(run.readings, [reading]) and run.lock.seen == [observation] and not run.lock.is_locked
  previous = before.last() else return is_fresh and others.is_empty()
  last = previous.readings.last() else return false
  older = before[..before.size - 1]
  if reading.id.resets != last.id.resets or reading.stamp <= last.stamp {
    return is_fresh and identical(others, if previous.lock.is_locked { before } else { older })
  }

  identical(others, older)
    and identical(run.readings, previous.readings + [reading])
    and if previous.lock.is_locked {
      run.lock.is_locked
    } else {
      run.lock.seen
        == previous.lock.seen
          + [Observation { ..observation, follows_dropout: not is_bridged(last, reading) }]
    }
}

spec fn is_bridged<V>(first: Reading<V>, second: Reading<V>) -> Bool {
  steps = second.id.number - first.id.number
  steps == 1 or (2 <= steps <= 3 and second.stamp - first.stamp < 251ms)
}

// A time belongs to the newest run whose clock is locked, and that has a reading as old as it.
spec fn is_run_for<V>(runs: [Run<V>], index: Int, time: Duration) -> Bool {
  0 <= index < runs.size
    and runs[index].reaches_back_to(time)
    and every newer in index + 1..runs.size { not runs[newer].reaches_back_to(time) }
}

spec fn Run.reaches_back_to(self, time: Duration) -> Bool {
  @lock.is_locked and @readings.any(reading => reading.stamp <= @clock.stamp_at(time))
}

// By the run's clock, this is its last reading that wasn't taken after the time.
spec fn Run.is_last_before(self, at: Int, time: Duration) -> Bool {
  target = @clock.stamp_at(time)
  0 <= at < @readings.size
    and @readings[at].stamp <= target
    and (at + 1 == @readings.size or target < @readings[at + 1].stamp)
}

// The target is after the first of these readings, and before any second. They're blended if they
// can be, or else the first is held for up to 250 ms. But the sample time never goes back.
spec fn is_best<V>(
  outcome: Outcome<V>,
  readings: [Reading<V>],
  target: Duration,
  reached: Int,
) -> Bool {
  first = readings.first() else return false
  start = first.id.number * 1_000_000
  if readings.get(1) is some(second) and is_bridged(first, second) and first.stamp < second.stamp {
    weight = (target - first.stamp).micros() * 1_000_000 / (second.stamp - first.stamp).micros()
    if start + (second.id.number - first.id.number) * weight < reached {
      outcome is :held(sample) and sample.pairing.progress() == reached
    } else {
      outcome is :measured(sample)
        and sample.pairing.first == first.id
        and sample.pairing.second == second.id
        and sample.pairing.weight == weight
    }
  } else if target - first.stamp <= 250ms {
    outcome is :held(sample) and sample.pairing.progress() == max(start, reached)
  } else {
    outcome is :missing
  }
}
