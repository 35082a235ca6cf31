// Decides when a sensor's clock can be used, from one reset of that clock to the next.
//
// The readings of a backlog are all stale, so they can't vouch for the offset. What gives them away
// is that each is less delayed than the last. The delay falls within a packet too, but it's back
// where it was with the next. So the readings are judged over a stretch that holds several packets.

type Micros = Int

// In a shorter stretch, 2 ms of jitter or arrivals that are rounded to 10 ms could hide a backlog.
const shortest_stretch = 25ms.micros()

// Over a stretch, the delay may fall by a tenth of its length. That leaves room for 2 ms of jitter
// in the shortest stretch. The price is that a backlog which gains no more than a tenth gets by.
const length_per_fall = 10

// The delays may vary by a quarter of its length. They vary by the wait for a packet, so this makes
// a stretch hold about four packets, and those 100 ms apart still lock within half a second. It
// can also catch a backlog that gains and then stalls, so that its first and last delays match.
const length_per_spread = 4

// After a bad start, the readings have to keep pace for this long. Among the many short stretches
// of an uneven backlog, one would pass by chance.
const retry_stretch = 300ms.micros()

// A stretch whose delays differ by more than this would take over half a second to keep pace.
const widest_retry = 500ms.micros() / length_per_spread

// All that the lock needs to know of a reading.
pub data Observation { stamp: Duration, arrival: Duration, follows_dropout: Bool = false }

// This includes the clock's offset, so only the difference of two means anything.
fn Observation.delay(self) -> Micros { @arrival.micros() - @stamp.micros() }

pub type ClockLock {
  pub readonly is_locked: Bool = false,
  whole: Stretch,                                   // since the end of the first packet
  retry: Stretch,                                   // since the last sign of a backlog
  pub readonly seen: ProofOnly<List<Observation>>,  // up to the reading that locked it
}
  claim @seen.size >= 1

  // It locks as soon as the readings have kept pace since the first packet.
  claim @is_locked or not is_on_pace(since_first_packet(@seen))

  // Otherwise it takes 300 ms of readings that keep pace.
  claim if @is_locked {
    is_on_pace(since_first_packet(@seen)) or any from in 0..@seen.size {
      is_on_pace(@seen[from..]) and watched(@seen[from..]) >= 300_000
    }
  }

  claim @whole.seen == since_first_packet(@seen) and watched(@whole.seen) == watched(@seen)
  claim @retry.seen.size <= @seen.size and @retry.seen == @seen[@seen.size - @retry.seen.size..]

pub fn ClockLock.new(first: Observation) -> ClockLock {
  claim result.seen == [first] and not result.is_locked

  ClockLock { whole: Stretch(first), retry: Stretch(first), seen: proof_only([first]) }
}

pub fn ClockLock.observe(edit self, observation: Observation) {
  claim if old @is_locked { identical(self, old self) } else { @seen == old @seen + [observation] }

  if @is_locked { return }
  @seen = proof_only(@seen + [observation])

  // While its length is zero, it's still in the first packet. Each reading there has waited less
  // than the one before, which would look like a backlog. So it starts again, until it begins with
  // the packet's last reading.
  @whole.add(observation)
  if @whole.length == 0 { @whole = Stretch(observation) }

  // A stall or a backlog can count against `whole` long after it's over, so this one leaves it
  // behind.
  @retry.add(observation)
  if @retry.is_catching_up() or @retry.spread() > widest_retry { @retry = Stretch(observation) }

  @is_locked = @whole.keeps_pace() or (@retry.length >= retry_stretch and @retry.keeps_pace())
}

// Some readings in a row.
type Stretch {
  first: Observation,
  last: Observation,
  // From the first arrival to the last, less any dropouts. Two stale bursts with a dropout between
  // them could otherwise vouch for each other.
  length: Micros = 0,
  least_delay: Micros,
  most_delay: Micros,
  seen: ProofOnly<List<Observation>>,
}
  claim @seen.first() == @first and @seen.last() == @last
  claim @length == watched(@seen)
  claim every observation in @seen { @least_delay <= lateness(observation) <= @most_delay }
  claim any observation in @seen { lateness(observation) == @least_delay }
  claim any observation in @seen { lateness(observation) == @most_delay }

fn Stretch.new(first: Observation) -> Stretch {
  claim result.seen == [first]

  delay = first.delay()
  Stretch { first, last: first, least_delay: delay, most_delay: delay, seen: proof_only([first]) }
}

fn Stretch.add(edit self, observation: Observation) {
  claim @seen == old @seen + [observation]

  if not observation.follows_dropout {
    @length += observation.arrival.micros() - @last.arrival.micros()
  }

  @last = observation
  @least_delay = min(@least_delay, observation.delay())
  @most_delay = max(@most_delay, observation.delay())
  @seen = proof_only(@seen + [observation])
}

fn Stretch.keeps_pace(self) -> Bool {
  claim result == is_on_pace(@seen)

  @length >= shortest_stretch and not @is_catching_up() and @spread() <= @length / length_per_spread
}

fn Stretch.is_catching_up(self) -> Bool {
  @first.delay() - @last.delay() > @length / length_per_fall
}

fn Stretch.spread(self) -> Micros { @most_delay - @least_delay }

// The rest of this file says when a clock may lock, by all its readings and in microseconds.

// This is README.md's rule for keeping pace.
spec fn is_on_pace(observations: [Observation]) -> Bool {
  first = observations.first() else return false
  last = observations.last() else return false
  time = watched(observations)
  time >= 25_000 and 10 * (lateness(first) - lateness(last)) <= time and every one in observations {
    every other in observations { 4 * (lateness(one) - lateness(other)) <= time }
  }
}

spec fn lateness(observation: Observation) -> Int {
  observation.arrival.micros() - observation.stamp.micros()
}

// Adds up the waits between arrivals, apart from those for dropouts.
spec fn watched(observations: [Observation]) -> Int {
  if observations.size < 2 { return 0 }
  (previous, last) = (observations[observations.size - 2], observations[observations.size - 1])
  wait = if last.follows_dropout { 0 } else { last.arrival.micros() - previous.arrival.micros() }
  watched(observations[..observations.size - 1]) + wait
}

// It begins with the last reading by which no time had been watched.
spec fn since_first_packet(observations: [Observation]) -> [Observation] {
  last = observations.last() else return []
  if watched(observations) == 0 {
    [last]
  } else {
    since_first_packet(observations[..observations.size - 1]) + [last]
  }
}
