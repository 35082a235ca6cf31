// Recordings of a sound sensor whose cable sends packets or has a backlog, and tests on them.
import ./camera { Sensor }
import ./logs { Line }
import ./replay { Replay }
import ./takes { Take }

// Its clock starts again from zero at `reset`, and it counts that.
pub data SoundSensor {
  sensor: Sensor = :lens,
  start: Duration,
  interval: Duration,
  count: Size,
  reset: Duration = 24h,
  drift_ppm: Int = 0,
}

pub fn SoundSensor.times(self) -> List<Duration> {
  List.filled_by(@count, number => @start + @interval * number)
}

pub fn SoundSensor.lines(self, arrivals: [Duration]) -> List<Line> {
  var lines = List<Line>()
  for number, taken in @times() {
    (resets, counted) = if taken < @reset { (0, taken + 100s) } else { (1, taken - @reset) }
    stamp = (counted + counted * @drift_ppm / 1_000_000).micros()
    lines.push(Line { sensor: @sensor, number, resets, stamp, arrival: arrivals[number].micros() })
  }

  lines
}

// Each reading waits for the next packet. One of them is sent at `phase`.
pub fn in_packets(due: [Duration], period: Duration, phase: Duration = 0s) -> List<Duration> {
  due.map(time => phase + period * (time - phase).micros().ceil_div(period.micros()))
}

// A cable that passes nothing in a stall, and otherwise at most one reading in each `gap`.
pub fn drained(due: [Duration], gap: Duration, stalls: [(Duration, Duration)]) -> List<Duration> {
  var arrivals = List<Duration>()
  for time in due {
    var arrival = if arrivals.last() is some(last) { max(time, last + gap) } else { time }
    for (start, end) in stalls {
      if start <= arrival < end { arrival = end }
    }

    arrivals.push(arrival)
  }

  arrivals
}

type Millis = Int where 2 <= it <= 100
type Micros = Int where 0 <= it < 100_000
type Period = Int where 1000 <= it <= 100_000
type LongPeriod = Int where 100 <= it <= 700
type ResetMillis = Int where 0 <= it <= 1000

// Any sound lens that's read at least ten times a second. Its log begins just before the take.
data AnyLens { millis: Millis, phase: Micros, drift_ppm: takes.Drift, reset: ResetMillis? }

fn AnyLens.lasting(self, length: Duration) -> SoundSensor {
  SoundSensor {
    start: -1us * @phase,
    interval: 1ms * @millis,
    count: length.ms() / @millis,
    reset: @reset.map(millis => 1ms * millis) else 24h,
    drift_ppm: @drift_ppm,
  }
}

// Each clock has to be in use this long after its first packet. The frames are drawn late enough
// for all their readings to have come.
fn expect_used(any_lens: AnyLens, period: Duration, wait: Duration) {
  plan = Take { length: 1500ms + wait, fps: 100, delay: period + 101ms }
  lens = any_lens.lasting(plan.length + 1s)
  arrivals = in_packets(lens.times(), period)
  first_after_reset = arrivals.get(lens.times().count(taken => taken < lens.reset)) else 24h
  for frame in Replay(plan, logs.recording_of(lens.lines(arrivals))).frames {
    is_before_reset = frame.exposure < lens.reset - lens.interval - 1ms
    first_packet = if is_before_reset { arrivals[0] } else { first_after_reset }
    if frame.exposure + plan.delay >= first_packet + wait {
      expect frame.new_result.lens is :measured(_)
    }
  }
}

test "with packets up to 100 ms apart, a clock is used within half a second" (
  lens: AnyLens,
  micros: Period,
) {
  set_time_limit(120s)
  expect_used(lens, each(1us * micros, 100ms), wait: 500ms)
}

test "with packets further apart, it's used by the sixth" (lens: AnyLens, millis: LongPeriod) {
  set_time_limit(120s)
  expect_used(lens, 1ms * millis, wait: 5ms * millis)
}

test "after a reset in a backlog, it holds, is missing, and measures once it has caught up" {
  lens = SoundSensor { start: -1s, interval: 10ms, count: 2200, reset: 5s }
  arrivals = drained(lens.times(), 6ms, [(5s, 7s)])
  replay = Replay(Take { length: 20s }, logs.recording_of(lens.lines(arrivals)))
  for frame in replay.frames {
    mark = frame.new_result.mark_of(:lens)
    if 4990ms <= frame.exposure <= 5240ms {
      expect mark == :held
    } else if 5240ms < frame.exposure < 9960ms {
      expect mark == :missing
    } else if frame.exposure < 4990ms or frame.exposure >= 10460ms {
      expect mark == :measured and replay.timing_error(frame, :stet, :lens) == 0s
    }
  }
}
