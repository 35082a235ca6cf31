// A stage's recorded readings, and how they're read from a file. README.md has the format.
import ./camera { Lens, Pose, Reading, ReadingId }

type Seconds = Decimal(6)

const max_stamp = 4_000_000_000s
const max_arrival = 172_800s

// One sensor's readings, in the order that it took them.
//
// A reading's `resets` counts the resets that the recording shows before it, whether or not the
// sensor counted them. So the trackers and the report all see the same ones.
pub type Log<V> {
  pub readonly readings: List<Reading<V>> = [],
  reported_resets: u32 = 0,  // the last line's RESETS
}
  claim is_in_order(@readings)

pub spec fn is_in_order<V>(readings: [Reading<V>]) -> Bool {
  every later in 0..readings.size {
    every earlier in 0..later {
      readings[earlier].id.number < readings[later].id.number
        and readings[earlier].arrival <= readings[later].arrival
        and readings[earlier].id.resets <= readings[later].id.resets
        and (readings[earlier].id.resets < readings[later].id.resets
          or readings[earlier].stamp < readings[later].stamp)
    }
  }
}

pub type Recording {
  pub readonly positions: Log<Pose> = Log {},
  pub readonly lenses: Log<Lens> = Log {},
  line_count: Size = 0,
}

pub table Problem  | message: LogLine {
  unknown_sensor   | "expected a line that begins with position or lens"
  position_fields  | "expected position,NUMBER,RESETS,STAMP,ARRIVAL,X,Y,Z,PAN,TILT,ROLL"
  lens_fields      | "expected lens,NUMBER,RESETS,STAMP,ARRIVAL,FOCAL_LENGTH,FOCUS"
  bad_number       | "expected NUMBER to be whole, from 0 to 4294967295"
  bad_resets       | "expected RESETS to be whole, from 0 to 4294967295"
  bad_stamp        | "expected STAMP in seconds, within 4000000000 of zero, with up to six decimals"
  bad_arrival      | "expected ARRIVAL in seconds, within 172800 of zero, with up to six decimals"
  bad_place        | "expected X, Y and Z in millimeters, within 1000000 of zero"
  bad_angle        | "expected PAN, TILT and ROLL in degrees, from -180 to 180"
  bad_focal_length | "expected FOCAL_LENGTH from 1 to 1000000"
  bad_focus        | "expected FOCUS from 1 to 1000000, or inf"
  number_not_risen | "NUMBER must be above that of this sensor's previous reading"
  resets_fell      | "RESETS can't be below that of this sensor's previous reading"
  arrival_fell     | "ARRIVAL can't be before that of this sensor's previous reading"
}

pub data BadLine { number: Int, problem: Problem }

pub fn Recording.new() -> Recording { Recording {} }

// Adds what the file has before its next LF or CR LF. That's several lines if it has a lone CR.
pub fn Recording.add_lines(edit self, text: Str) {
  for line in text.split('\r') {
    @line_count += 1
    (content, _comment) = line.cut('#')
    if content.trim().is_empty() { continue }
    @add_reading(content.split(',').map(field => field.trim())) catch problem {
      fail BadLine { number: @line_count, problem }
    }
  }
}

fn Recording.add_reading(edit self, fields: [Str]) {
  match fields {
    ["position", number, resets, stamp, arrival, x, y, z, pan, tilt, roll] => {
      shared_fields = read_shared_fields(number, resets, stamp, arrival)
      @positions.add(shared_fields, Pose {
        x: read_place(x),
        y: read_place(y),
        z: read_place(z),
        pan: read_angle(pan),
        tilt: read_angle(tilt),
        roll: read_angle(roll),
      })
    }
    ["lens", number, resets, stamp, arrival, focal_length, focus] => {
      shared_fields = read_shared_fields(number, resets, stamp, arrival)
      @lenses.add(shared_fields, Lens {
        focal_length: read_lens_value(focal_length) else fail Problem.bad_focal_length,
        focus: read_focus(focus) else fail Problem.bad_focus,
      })
    }
    ["position", ..] => fail Problem.position_fields
    ["lens", ..] => fail Problem.lens_fields
    else => fail Problem.unknown_sensor
  }
}

// The fields that both sensors' lines have, as they're written.
data SharedFields { number: u32, resets: u32, stamp: Duration, arrival: Duration }

fn Log.add(edit self, fields: SharedFields, take value: V) {
  // A reading is refused just when it's out of order.
  claim fails
    == ((old @readings).last() is some(last)
      and (fields.number <= last.id.number
        or fields.resets < old @reported_resets
        or fields.arrival < last.arrival))

  // It's kept as it's written, and the readings before it are left as they were.
  claim if succeeds {
    @reported_resets == fields.resets
      and @readings.last() is some(added)
      and identical(@readings, old @readings + [added])
      and (added.id.number, added.stamp, added.arrival)
        == (fields.number, fields.stamp, fields.arrival)
      and identical(added.value, old value)
  }

  // There's a reset just where RESETS rises or STAMP doesn't.
  claim if succeeds and (old @readings).last() is some(last) and @readings.last() is some(added) {
    (added.id.resets != last.id.resets)
      == (fields.resets > old @reported_resets or fields.stamp <= last.stamp)
  }

  var id = ReadingId { number: fields.number, resets: 0 }
  if @readings.last() is some(previous) {
    if fields.number <= previous.id.number { fail Problem.number_not_risen }
    if fields.resets < @reported_resets { fail Problem.resets_fell }
    if fields.arrival < previous.arrival { fail Problem.arrival_fell }
    is_reset = fields.resets > @reported_resets or fields.stamp <= previous.stamp
    id.resets = if is_reset { previous.id.resets + 1 } else { previous.id.resets }
  }

  @reported_resets = fields.resets
  @readings.push(Reading { id, stamp: fields.stamp, arrival: fields.arrival, value })
}

fn read_shared_fields(number: Str, resets: Str, stamp: Str, arrival: Str) -> SharedFields {
  SharedFields {
    number: read_count(number) else fail Problem.bad_number,
    resets: read_count(resets) else fail Problem.bad_resets,
    stamp: read_time(stamp, max_stamp) else fail Problem.bad_stamp,
    arrival: read_time(arrival, max_arrival) else fail Problem.bad_arrival,
  }
}

fn read_count(field: Str) -> u32? { u32.of(try field.to_int()) }

fn read_time(field: Str, limit: Duration) -> Duration? {
  seconds = try Seconds.read(field)
  time = try Duration.checked_from_micros(seconds.units)
  if time.abs() <= limit { time } else { none }
}

fn read_place(field: Str) -> F64 { read_between(field, -1e6, 1e6) else fail Problem.bad_place }

fn read_angle(field: Str) -> F64 {
  read_between(field, -180.0, 180.0) else fail Problem.bad_angle
}

fn read_lens_value(field: Str) -> F64? { read_between(field, 1.0, 1e6) }

fn read_focus(field: Str) -> F64? {
  if field == "inf" { F64.infinity() } else { read_lens_value(field) }
}

fn read_between(field: Str, low: F64, high: F64) -> F64? {
  value = try field.to_float()
  if low <= value <= high { value } else { none }
}
