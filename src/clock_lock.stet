// Decides when a sensor's clock can be used, from one reset of that clock to the next.
//
// The readings of a backlog are all stale, so they can't vouch for the offset. What gives them away
// is that each is less delayed than the last. The delay falls within a packet too, but it's back
// where it was with the next. So the readings are judged over a stretch that holds several packets.

// A shorter stretch couldn't tell a backlog from a little jitter.
const shortest_stretch = 25ms

pub data Timing { stamp: Duration, arrival: Duration, follows_dropout: Bool = false }

// This includes the clock's offset, so only the difference of two means anything.
fn Timing.delay(self) -> Duration { @arrival - @stamp }

pub type ClockLock {
  pub readonly is_locked: Bool = false,
  whole: Stretch,  // since the end of the first packet
}

pub fn ClockLock.new(first: Timing) -> ClockLock { ClockLock { whole: Stretch(first) } }

pub fn ClockLock.observe(edit self, timing: Timing) {
  if @is_locked { return }

  elapsed = timing.stamp - @whole.last.stamp
  is_on_pace = (timing.delay() - @whole.last.delay()).abs() <= elapsed / 2

  @whole.add(timing)
  if @whole.length == 0s { @whole = Stretch(timing) }

  @is_locked = @whole.keeps_pace() or (is_on_pace and not timing.follows_dropout)
}

// Some readings in a row.
type Stretch {
  first: Timing,
  last: Timing,
  // From the first arrival to the last, less any dropouts. Two stale bursts with a dropout between
  // them could otherwise vouch for each other.
  length: Duration = 0s,
  least_delay: Duration,
  most_delay: Duration,
}

fn Stretch.new(first: Timing) -> Stretch {
  Stretch { first, last: first, least_delay: first.delay(), most_delay: first.delay() }
}

fn Stretch.add(edit self, timing: Timing) {
  if not timing.follows_dropout { @length += timing.arrival - @last.arrival }
  @last = timing
  @least_delay = min(@least_delay, timing.delay())
  @most_delay = max(@most_delay, timing.delay())
}

fn Stretch.keeps_pace(self) -> Bool {
  @length >= shortest_stretch and not @is_catching_up() and @spread() <= @length / 4
}

fn Stretch.is_catching_up(self) -> Bool { @first.delay() - @last.delay() > @length / 10 }

fn Stretch.spread(self) -> Duration { @most_delay - @least_delay }
