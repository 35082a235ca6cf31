// Tracks how far a sensor's clock is behind the stage's, from one reset of that clock to the next.
//
// A reading's arrival minus its stamp is the true offset plus a delay, and a delay is never
// negative. So the best estimate is the lowest of those, where an average would follow every late
// reading. To follow drift, the estimate may also rise, but only as fast as a clock can fall
// behind.

pub const max_drift_ppm = 1000

// The slowest clock loses a microsecond for each this many that it counts.
const counted_per_lost = 1_000_000 / max_drift_ppm - 1

pub type ClockOffset {
  pub readonly offset: Duration,
  // Readings that come in one burst may all be equally stale, so they can't vouch for the offset.
  // It's locked once two neighbors have arrived at about the pace that they were taken.
  pub readonly is_locked: Bool,
  pub readonly last_stamp: Duration,
  pub readonly last_arrival: Duration,
}

pub fn ClockOffset.new(stamp: Duration, arrival: Duration) -> ClockOffset {
  ClockOffset {
    offset: arrival - stamp,
    is_locked: false,
    last_stamp: stamp,
    last_arrival: arrival,
  }
}

pub fn ClockOffset.observe(
  edit self,
  stamp: Duration,
  arrival: Duration,
  follows_dropout: Bool = false,
) {
  // A reading is never thought to have been taken after it arrived.
  claim @offset <= arrival - stamp

  // However late a reading is, it raises the estimate by no more than drift could explain.
  claim @offset <= old @offset + (stamp - old @last_stamp) / 999 + 1us

  // It's as high as those two limits allow, so it can't fall behind a slow clock.
  claim @offset == arrival - stamp or @offset == old @offset + (stamp - old @last_stamp) / 999 + 1us

  elapsed = stamp - @last_stamp
  highest_possible = @offset + elapsed / counted_per_lost + 1us  // The division rounds down.
  @offset = min(arrival - stamp, highest_possible)

  is_on_pace = (arrival - @last_arrival - elapsed).abs() <= elapsed / 2
  if is_on_pace and not follows_dropout { @is_locked = true }
  @last_stamp = stamp
  @last_arrival = arrival
}

// Returns what the sensor's clock showed at this time on the stage's.
pub fn ClockOffset.stamp_at(self, stage_time: Duration) -> Duration { stage_time - @offset }
