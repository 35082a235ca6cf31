// What the sensors report, and what a tracker makes of it. Both trackers use these types.

// Where the camera is, in millimeters, and where it points, in degrees from -180 to 180.
pub data Pose { x: F64, y: F64, z: F64, pan: F64, tilt: F64, roll: F64 }

// The focal length and the distance in focus, in millimeters.
pub data Lens { focal_length: F64, focus: F64 }

// A blend's weight is in millionths. 0 gives the first reading, and full_weight the second.
pub const full_weight = 1_000_000
pub type Weight = Int where 0 <= it <= full_weight

// A sensor numbers its readings in the order that it takes them, so lost ones leave a gap. It also
// says how many times its clock has been reset.
pub data ReadingId { number: u32, resets: Size }

// `stamp` is when it was taken, by the sensor's clock. `arrival` is by the stage's clock.
pub data Reading<V> { id: ReadingId, stamp: Duration, arrival: Duration, value: V }

// What a tracker is given for one frame: when it was exposed, by the stage's clock, and the
// readings that have arrived since the frame before it was drawn.
pub data FrameInput {
  exposure: Duration,
  positions: List<Reading<Pose>>,
  lenses: List<Reading<Lens>>,
}

// The readings behind a sample. One that's used alone is both the first and the second.
pub data Pairing { first: ReadingId, second: ReadingId, weight: Weight }

// Returns how far through its sensor's readings a sample is, in millionths of a reading: halfway
// from number 7 to number 8 is 7_500_000. Unlike a stamp, it orders samples across a reset, so the
// rule that the chosen sample time never moves backward goes by it.
pub fn Pairing.progress(self) -> Int {
  claim result == @first.number * 1_000_000 + (@second.number - @first.number) * @weight

  Int(@first.number) * (full_weight - @weight) + Int(@second.number) * @weight
}

pub fn Pairing.spans_reset(self) -> Bool { @first.resets != @second.resets }

// The sample is of one reading, or of two that came one after the other.
pub spec fn skips_none<V>(readings: [Reading<V>], pairing: Pairing) -> Bool {
  pairing.first == pairing.second or follows(readings, pairing.first, pairing.second)
}

pub spec fn follows<V>(readings: [Reading<V>], first: ReadingId, second: ReadingId) -> Bool {
  any at in 1..readings.size { readings[at - 1].id == first and readings[at].id == second }
}

// A blend may bridge this many lost readings, in a gap that's this long. Any more is a dropout.
const max_lost_readings = 2
const max_gap = 250ms

// `gap` is the time between the two readings on either side of the lost ones.
pub fn is_dropout(lost: Int, gap: Duration) -> Bool {
  // Stamps are rounded, so a microsecond mustn't decide.
  lost > max_lost_readings or (lost > 0 and gap.ms() > max_gap.ms())
}

pub data Sample<V> { pairing: Pairing, value: V }
pub type Outcome<V> = measured(Sample<V>) | held(Sample<V>) | missing

pub fn Outcome.pairing(self) -> Pairing? {
  match self {
    :measured(sample) | :held(sample) => sample.pairing
    :missing => none
  }
}

pub data FrameResult { position: Outcome<Pose>, lens: Outcome<Lens> }
pub type Sensor = position | lens

// The moment at which a frame samples each sensor: its exposure plus that sensor's trim.
pub data Aims { position: Duration, lens: Duration }

pub fn Aims.of(self, sensor: Sensor) -> Duration {
  // The claims about trims and sync see an aim through this, so it mustn't swap them.
  claim result == if sensor is :position { @position } else { @lens }

  match sensor {
    :position => @position
    :lens => @lens
  }
}

pub fn FrameResult.pairing(self, sensor: Sensor) -> Pairing? {
  // The claims about a whole take see a frame through this, so it mustn't hide or swap a sample.
  claim if sensor is :position {
    has_pairing(@position, result)
  } else {
    has_pairing(@lens, result)
  }

  match sensor {
    :position => @position.pairing()
    :lens => @lens.pairing()
  }
}

spec fn has_pairing<V>(outcome: Outcome<V>, pairing: Pairing?) -> Bool {
  if outcome is :measured(sample) | :held(sample) {
    pairing == sample.pairing
  } else {
    pairing is none
  }
}

pub type Mark = measured | held | missing

pub fn Outcome.mark(self) -> Mark {
  match self {
    :measured(_) => :measured
    :held(_) => :held
    :missing => :missing
  }
}

pub fn FrameResult.mark_of(self, sensor: Sensor) -> Mark {
  claim (result is :measured)
    == if sensor is :position { @position is :measured(_) } else { @lens is :measured(_) }
  claim (result is :missing) == (@pairing(sensor) is none)

  match sensor {
    :position => @position.mark()
    :lens => @lens.mark()
  }
}

// A frame is only as good as the worse of its two sensors.
pub fn FrameResult.mark(self) -> Mark {
  claim (result is :measured) == (@position is :measured(_) and @lens is :measured(_))
  claim (result is :missing) == (@position is :missing or @lens is :missing)

  worse(@position.mark(), @lens.mark())
}

table worse(first: Mark, second: Mark) -> Mark {
  :measured | :measured => :measured
  :missing  | _         => :missing
  _         | :missing  => :missing
  _         | _         => :held
}
