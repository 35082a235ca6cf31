// A sound sensor, and cables that send its readings in packets or build up a backlog of them.
import ../camera { Sensor }
import ../takes
import ./logs { Line }

// Its clock starts again from zero at any `reset`, and it counts that.
pub data SoundSensor {
  sensor: Sensor = :lens,
  start: Duration,
  interval: Duration,
  count: Size,
  reset: Duration? = none,
  drift_ppm: Int = 0,
}

pub fn SoundSensor.times(self) -> List<Duration> {
  List.filled_by(@count, number => @start + @interval * number)
}

pub fn SoundSensor.lines(self, arrivals: [Duration]) -> List<Line> {
  var lines = List<Line>()
  for number, taken in @times() {
    (resets, counted) = if @reset is some(reset) and taken >= reset {
      (1, taken - reset)
    } else {
      (0, taken + 100s)
    }

    stamp = counted + counted * @drift_ppm / 1_000_000
    lines.push(Line { sensor: @sensor, number, resets, stamp, arrival: arrivals[number] })
  }

  lines
}

pub type IntervalMillis = Int where 2 <= it <= 100
pub type HeadStartMicros = Int where 0 <= it < 100_000
pub type ResetMillis = Int where 0 <= it <= 1000

// Any sound lens that's read at least ten times a second. Its log begins just before the take.
pub data AnyLens {
  interval: IntervalMillis,
  head_start: HeadStartMicros,
  drift_ppm: takes.Drift,
  reset: ResetMillis?,
}

pub fn AnyLens.lasting(self, length: Duration) -> SoundSensor {
  SoundSensor {
    start: -1us * @head_start,
    interval: 1ms * @interval,
    count: length.ms() / @interval,
    reset: @reset.map(millis => 1ms * millis),
    drift_ppm: @drift_ppm,
  }
}

// Each reading waits for the next packet. One of them is sent at `phase`.
pub fn in_packets(due: [Duration], period: Duration, phase: Duration = 0s) -> List<Duration> {
  due.map(time => phase + period * (time - phase).micros().ceil_div(period.micros()))
}

// A cable that passes nothing in a stall, and otherwise at most one reading in each `gap`.
pub fn drained(due: [Duration], gap: Duration, stalls: [(Duration, Duration)]) -> List<Duration> {
  var arrivals = List<Duration>()
  for time in due {
    var arrival = if arrivals.last() is some(last) { max(time, last + gap) } else { time }
    for (start, end) in stalls {
      if start <= arrival < end { arrival = end }
    }

    arrivals.push(arrival)
  }

  arrivals
}
