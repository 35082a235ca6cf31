// A take's description, and how it's read from a file. README.md has the format.
import time
import ./camera { Sensor }
import ./clock_offset { max_drift_ppm }

// These ranges are far beyond any real take's, and keep a reading's number within its 32 bits.
pub type Length = Duration where 0s < it <= 24h
pub type Start = Duration where 0s <= it <= 24h
pub type Jump = Duration where -24h <= it <= 24h
pub type Delay = Duration where 0s <= it <= 1s
pub type Jitter = Duration where 0s <= it <= 1s
pub type TrimAmount = Duration where 0s <= it <= 1s
pub type Thousandths = Decimal(3)
pub type FrameRate = Thousandths where 1 <= it <= 1000
pub type Rate = Int where 1 <= it <= 10_000
pub type Drift = Int where -max_drift_ppm <= it <= max_drift_ppm
pub type Percent = Thousandths where 0 <= it <= 100

pub data Take {
  length: Length = 10s,
  fps: FrameRate = 24,
  delay: Delay = 40ms,  // from a frame's exposure until it's drawn
  seed: Int = 1,
  position: SensorSetup = SensorSetup { rate: 250 },
  lens: SensorSetup = SensorSetup { rate: 100 },
  incidents: List<PlannedIncident> = [],
  trims: List<Trim> = [],  // in the order of their lines
}

// From `start` on, the sensor is sampled this long after each frame's exposure.
pub data Trim { sensor: Sensor, start: Start, amount: TrimAmount }

// How long an incident lasts. A take's description gives a Length, but one that's found in a
// recording may take no time, or run until the latest arrival.
pub type Span = Duration where 0s <= it <= 48h

pub data SensorSetup { rate: Rate, drift_ppm: Drift = 0, jitter: Jitter = 0s, loss: Percent = 0 }
pub data Incident { sensor: Sensor, start: Start, fault: Fault }

pub type Fault =
  | dropout(Span)
  | stall(Span)
  | reset_to_zero
  | reset_by(Jump)
  | recorded_reset  // A recording doesn't say how far its clock jumped.

// An incident that the simulation can act out.
pub type PlannedIncident = Incident where it.fault is not :recorded_reset

pub fn Take.setup(self, sensor: Sensor) -> SensorSetup {
  match sensor {
    :position => @position
    :lens => @lens
  }
}

pub fn Take.exposure(self, frame: Size) -> Duration {
  // It's the frame's number divided by the frame rate, rounded down to a microsecond.
  claim if frame <= 24 * 3600 * 1000 {
    result.micros() * @fps.units <= frame * 1_000_000_000 < (result.micros() + 1) * @fps.units
  }

  1000s * frame / @fps.units
}

// Counts the frames that are exposed before the take ends.
pub fn Take.frame_count(self) -> Size {
  claim result >= 1 and @exposure(result - 1) < @length <= @exposure(result)

  (@length.micros() * @fps.units).ceil_div(1000s.micros())
}

pub fn Incident.end(self) -> Duration {
  match @fault {
    :dropout(length) | :stall(length) => @start + length
    :reset_to_zero | :reset_by(_) | :recorded_reset => @start
  }
}

// An incident is shown as it's written in a file.
pub Incident is Shown {
  fn text(self) -> Text {
    match @fault {
      :dropout(length) => "{@sensor.name} dropout at {@start} for {length}"
      :stall(length) => "{@sensor.name} stall at {@start} for {length}"
      :reset_to_zero | :recorded_reset => "{@sensor.name} reset at {@start}"
      :reset_by(jump) => "{@sensor.name} reset at {@start} by {jump}"
    }
  }
}

pub table Problem | message: LogLine {
  unknown_line    | "this isn't a setting or an incident"
  bad_length      | "expected a length such as 300ms, above 0s and up to 24h"
  bad_start       | "expected a time such as 2.5s, from 0s to 24h"
  bad_jump        | "expected a time such as -80ms, from -24h to 24h"
  bad_delay       | "expected a time such as 2ms, from 0s to 1s"
  bad_jitter      | "expected a time such as 2ms, from 0s to 1s"
  bad_trim        | "expected a time such as 2ms, from 0s to 1s"
  bad_fps         | "expected a frame rate from 1 to 1000, with up to three decimals"
  bad_seed        | "expected a whole number that fits in 64 bits"
  bad_rate        | "expected a whole number of readings a second, from 1 to 10000"
  bad_drift       | "expected a whole number of parts per million, from -1000 to 1000"
  bad_loss        | "expected a percentage from 0 to 100, with up to three decimals"
  late_incident   | "this incident starts after the take has ended"
  late_trim       | "this trim starts after the take has ended"
  only_simulated  | "with --readings, a take may give only length, fps, delay and trims"
}

pub data BadLine { number: Int, problem: Problem }

// When a line's incident or trim starts, and the mistake that it is if the take has ended by then.
data Timed { start: Start, if_late: Problem }

// A take that's played from a recording says nothing about the sensors but their trims.
pub fn parse(text: Str, is_recorded: Bool = false) -> Take {
  var plan = Take {}, timed_lines = List<(Int, Timed)>()
  for index, line in split_lines(text) {
    number = index + 1
    timed = plan.apply(words_of(line), is_recorded) catch problem {
      fail BadLine { number, problem }
    }

    if timed is some(each) { timed_lines.push((number, each)) }
  }

  // This is checked last, because the length may be given after the incidents and the trims.
  for (number, timed) in timed_lines {
    if timed.start >= plan.length { fail BadLine { number, problem: timed.if_late } }
  }

  plan
}

// A line ends in LF, CR LF or CR.
fn split_lines(text: Str) -> List<Str> { text.lines().flat_map(line => line.split('\r').list()) }

fn words_of(line: Str) -> List<Str> {
  (content, _comment) = line.cut('#')
  content.words().list()
}

// Returns the line's time, if it's an incident or a trim.
fn Take.apply(edit self, words: [Str], is_recorded: Bool) -> Timed? {
  match words {
    [] => {}
    ["length", ..] => @length = read_length(only_value(words)) else fail Problem.bad_length
    ["fps", ..] => @fps = read_fps(only_value(words)) else fail Problem.bad_fps
    ["delay", ..] => @delay = read_delay(only_value(words)) else fail Problem.bad_delay
    [sensor, "trim", amount] => return @add_trim(sensor, "0s", amount)
    [sensor, "trim", "at", start, "to", amount] => return @add_trim(sensor, start, amount)

    // The rest are only for the simulation. A malformed trim is refused as it would be there.
    _ if is_recorded and words is not [_, "trim", ..] => fail Problem.only_simulated
    ["seed", word] => @seed = word.to_int() else fail Problem.bad_seed
    ["position", name, word] => @position.set(name, word)
    ["lens", name, word] => @lens.set(name, word)
    [sensor, kind, "at", start, ..] => return @add_incident(sensor, start, kind, words[4..])
    else => fail Problem.unknown_line
  }

  none
}

fn only_value(words: [Str]) -> Str {
  [_name, value] = words else fail Problem.unknown_line
  value
}

fn Take.add_trim(edit self, sensor: Str, start: Str, amount: Str) -> Timed {
  trim = Trim {
    sensor: Sensor.from_name(sensor) else fail Problem.unknown_line,
    start: read_start(start) else fail Problem.bad_start,
    amount: read_trim_amount(amount) else fail Problem.bad_trim,
  }

  @trims.push(trim)
  Timed { start: trim.start, if_late: :late_trim }
}

fn Take.add_incident(edit self, sensor: Str, start: Str, kind: Str, details: [Str]) -> Timed {
  incident = Incident {
    sensor: Sensor.from_name(sensor) else fail Problem.unknown_line,
    start: read_start(start) else fail Problem.bad_start,
    fault: read_fault(kind, details),
  }

  @incidents.push(incident)
  Timed { start: incident.start, if_late: :late_incident }
}

fn SensorSetup.set(edit self, name: Str, word: Str) {
  match name {
    "rate" => @rate = read_rate(word) else fail Problem.bad_rate
    "drift" => @drift_ppm = read_drift(word) else fail Problem.bad_drift
    "jitter" => @jitter = read_jitter(word) else fail Problem.bad_jitter
    "loss" => @loss = read_percent(word) else fail Problem.bad_loss
    else => fail Problem.unknown_line
  }
}

fn read_fault(kind: Str, details: [Str]) -> Fault {
  match (kind, details) {
    ("dropout", ["for", word]) => :dropout(read_length(word) else fail Problem.bad_length)
    ("stall", ["for", word]) => :stall(read_length(word) else fail Problem.bad_length)
    ("reset", []) => :reset_to_zero
    ("reset", ["by", word]) => :reset_by(read_jump(word) else fail Problem.bad_jump)
    else => fail Problem.unknown_line
  }
}

fn read_length(word: Str) -> Length? { Length.of(try time.parse_duration(word)) }
fn read_start(word: Str) -> Start? { Start.of(try time.parse_duration(word)) }
fn read_jump(word: Str) -> Jump? { Jump.of(try time.parse_duration(word)) }
fn read_delay(word: Str) -> Delay? { Delay.of(try time.parse_duration(word)) }
fn read_jitter(word: Str) -> Jitter? { Jitter.of(try time.parse_duration(word)) }
fn read_trim_amount(word: Str) -> TrimAmount? { TrimAmount.of(try time.parse_duration(word)) }
fn read_rate(word: Str) -> Rate? { Rate.of(try word.to_int()) }
fn read_drift(word: Str) -> Drift? { Drift.of(try word.to_int()) }
fn read_fps(word: Str) -> FrameRate? { FrameRate.of(try Thousandths.read(word)) }
fn read_percent(word: Str) -> Percent? { Percent.of(try Thousandths.read(word)) }
