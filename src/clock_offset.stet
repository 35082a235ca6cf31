// Tracks how far a sensor's clock is behind the stage's, from one reset of that clock to the next.
//
// A reading's arrival minus its stamp is the true offset plus a delay, and a delay is never
// negative. So the best estimate is the lowest of those, where an average would follow every late
// reading. To follow drift, the estimate may also rise, but only as fast as a clock can fall
// behind.

pub const max_drift_ppm = 1000

// The slowest clock loses a microsecond for each this many that it counts.
const counted_per_lost = 1_000_000 / max_drift_ppm - 1

type Carry = Int where 0 <= it <= counted_per_lost

// Times are rounded, so the first rise from a reading's own offset gets an extra microsecond.
const round_up = counted_per_lost

pub type ClockOffset {
  pub readonly offset: Duration,
  pub readonly last_stamp: Duration,
  // The counted microseconds that haven't yet let the offset rise. Rounding up at every reading
  // would let a fast sensor's offset rise far faster than any drift.
  carry: Carry = round_up,
}

pub fn ClockOffset.new(stamp: Duration, arrival: Duration) -> ClockOffset {
  ClockOffset { offset: arrival - stamp, last_stamp: stamp }
}

pub fn ClockOffset.observe(edit self, stamp: Duration, arrival: Duration) {
  // A reading is never thought to have been taken after it arrived.
  claim @offset <= arrival - stamp

  // However late a reading is, it raises the estimate by no more than drift could explain.
  claim @offset <= old @offset + (stamp - old @last_stamp) / 999 + 1us

  // Short of the reading's own offset, it rises by just that, and no rounding is gained or lost.
  claim @offset == arrival - stamp or any rise: Int {
    @offset == old @offset + 1us * rise
      and rise * 999 + @carry == (stamp - old @last_stamp).micros() + old @carry
  }

  counted = (stamp - @last_stamp).micros() + @carry
  highest_possible = @offset + 1us * counted.floor_div(counted_per_lost)
  @offset = min(arrival - stamp, highest_possible)
  @carry = if @offset == arrival - stamp { round_up } else { counted.floor_mod(counted_per_lost) }
  @last_stamp = stamp
}

// Returns what the sensor's clock showed at this time on the stage's.
pub fn ClockOffset.stamp_at(self, stage_time: Duration) -> Duration { stage_time - @offset }
