// Recordings of a sound sensor whose cable sends packets or has a backlog, and tests on them.
import ./camera { Sensor }
import ./helpers/logs { Line }
import ./replay { Replay }
import ./takes { Take }

// Its clock starts again from zero at `reset`, and it counts that.
pub data SoundSensor {
  sensor: Sensor = :lens,
  start: Duration,
  interval: Duration,
  count: Size,
  reset: Duration = 24h,
  drift_ppm: Int = 0,
}

pub fn SoundSensor.times(self) -> List<Duration> {
  List.filled_by(@count, number => @start + @interval * number)
}

pub fn SoundSensor.lines(self, arrivals: [Duration]) -> List<Line> {
  var lines = List<Line>()
  for number, taken in @times() {
    (resets, counted) = if taken < @reset { (0, taken + 100s) } else { (1, taken - @reset) }
    stamp = counted + counted * @drift_ppm / 1_000_000
    lines.push(Line { sensor: @sensor, number, resets, stamp, arrival: arrivals[number] })
  }

  lines
}

// Each reading waits for the next packet. One of them is sent at `phase`.
pub fn in_packets(due: [Duration], period: Duration, phase: Duration = 0s) -> List<Duration> {
  due.map(time => phase + period * (time - phase).micros().ceil_div(period.micros()))
}

// A cable that passes nothing in a stall, and otherwise at most one reading in each `gap`.
pub fn drained(due: [Duration], gap: Duration, stalls: [(Duration, Duration)]) -> List<Duration> {
  var arrivals = List<Duration>()
  for time in due {
    var arrival = if arrivals.last() is some(last) { max(time, last + gap) } else { time }
    for (start, end) in stalls {
      if start <= arrival < end { arrival = end }
    }

    arrivals.push(arrival)
  }

  arrivals
}

type Millis = Int where 2 <= it <= 100
type Micros = Int where 0 <= it < 100_000
type Period = Int where 1000 <= it <= 100_000
type LongPeriod = Int where 100 <= it <= 700
type ResetMillis = Int where 0 <= it <= 1000

// Any sound lens that's read at least ten times a second. Its log begins just before the take.
data AnyLens { millis: Millis, phase: Micros, drift_ppm: takes.Drift, reset: ResetMillis? }

fn AnyLens.lasting(self, length: Duration) -> SoundSensor {
  SoundSensor {
    start: -1us * @phase,
    interval: 1ms * @millis,
    count: length.ms() / @millis,
    reset: @reset.map(millis => 1ms * millis) else 24h,
    drift_ppm: @drift_ppm,
  }
}

// Each clock has to be in use this long after its first packet. The frames are drawn late enough
// for all their readings to have come.
fn expect_used(any_lens: AnyLens, period: Duration, wait: Duration) {
  plan = Take { length: 1500ms + wait, fps: 100, delay: period + 101ms }
  lens = any_lens.lasting(plan.length + 1s)
  arrivals = in_packets(lens.times(), period)
  first_after_reset = arrivals.get(lens.times().count(taken => taken < lens.reset)) else 24h
  for frame in Replay(plan, logs.recording_of(lens.lines(arrivals))).frames {
    is_before_reset = frame.exposure < lens.reset - lens.interval - 1ms
    first_packet = if is_before_reset { arrivals[0] } else { first_after_reset }
    if frame.exposure + plan.delay >= first_packet + wait {
      expect frame.new_result.lens is :measured(_)
    }
  }
}

test "with packets up to 100 ms apart, a clock is used within half a second" (
  lens: AnyLens,
  micros: Period,
) {
  set_time_limit(120s)
  period = each(1us * micros, 100ms)

  // If some collections are empty, it gains on the others like a backlog, until the next that is.
  skips_some = 1ms * lens.millis > period
  expect_used(lens, period, wait: if skips_some { max(500ms, period * 11) } else { 500ms })
}

test "a sensor that's a little slower than its collector is used after an empty collection" {
  expect_used(AnyLens { millis: 62, phase: 0, drift_ppm: 0, reset: 1 }, 55800us, wait: 558ms)
}

test "with packets further apart, it's used by the sixth" (lens: AnyLens, millis: LongPeriod) {
  set_time_limit(120s)
  expect_used(lens, 1ms * millis, wait: 5ms * millis)
}

test "after a reset in a backlog, it holds, is missing, and measures once it has caught up" {
  lens = SoundSensor { start: -1s, interval: 10ms, count: 2200, reset: 5s }
  arrivals = drained(lens.times(), 6ms, [(5s, 7s)])
  replay = Replay(Take { length: 20s }, logs.recording_of(lens.lines(arrivals)))
  for frame in replay.frames {
    mark = frame.new_result.mark_of(:lens)
    if 4990ms <= frame.exposure <= 5240ms {
      expect mark == :held
    } else if 5240ms < frame.exposure < 9960ms {
      expect mark == :missing
    } else if frame.exposure < 4990ms or frame.exposure >= 10460ms {
      expect mark == :measured and replay.timing_error(frame, :new, :lens) == 0s
    }
  }
}

test "nor is that backlog measured if its arrivals are logged to a hundredth of a second" {
  lens = SoundSensor { start: -1s, interval: 10ms, count: 1300, reset: 5s }
  due = drained(lens.times(), 6ms, [(5s, 7s + 1ms * each(0..10))])
  expect_no_stale_frame(lens, in_packets(due, 10ms), catch_up_time(lens.times(), due))
}

test "a backlog that ends in packets is used within half a second of the one that catches up" {
  lens = SoundSensor { start: 0s, interval: 1ms * each(4, 10, 22), count: 500 }
  due = drained(lens.times(), lens.interval * 19 / 100, [(0s, 333ms)])
  expect_no_stale_frame(lens, in_packets(due, 99ms), caught_up: 495ms, most_lag: lens.interval)
}

type StallMillis = Int where 100 <= it <= 600

// The time between two arrivals in a backlog, as a percentage of that between two readings.
type Pace = Int where 0 <= it <= 90
type QuickPace = Int where 0 <= it <= 60

// Whenever the lens is measured, it lags by no more than drift explains, or this much more. It's
// measured once it has waited this long after its last late reading, or after its reset.
fn expect_no_stale_frame(
  lens: SoundSensor,
  arrivals: [Duration],
  caught_up: Duration,
  most_lag: Duration = 0s,
  wait: Duration = 500ms,
) {
  settled = if lens.reset < 24h { max(caught_up, lens.reset + lens.interval) } else { caught_up }
  plan = Take { length: settled + wait + 100ms, fps: 100, delay: 250ms }
  for frame in Replay(plan, logs.recording_of(lens.lines(arrivals))).frames {
    drawn = frame.exposure + plan.delay
    if frame.new_result.lens is :measured(sample) {
      shown = lens.start + lens.interval * sample.pairing.progress() / 1_000_000
      expect frame.exposure - shown <= most_lag + (drawn - lens.start) / 499 + 10us
    } else {
      expect drawn < settled + wait
    }
  }
}

// Returns when the first reading arrives that's no longer in the backlog.
fn catch_up_time(due: [Duration], arrivals: [Duration]) -> Duration {
  last_late =
    List.filled_by(due.size, at => arrivals[at] > due[at]).find_last_where(is_late => is_late)
  arrivals[(last_late else -1) + 1]
}

// The log may begin in the stall, and the reset may come before it, in it or in the backlog.
test "no frame is measured from a backlog that gains over a tenth, and it's soon used again" (
  any_lens: AnyLens,
  start: ResetMillis,
  millis: StallMillis,
  pace: Pace,
) {
  set_time_limit(120s)
  from = 1ms * start - 200ms
  lens = any_lens.lasting(3s + 1ms * millis * 100 / (100 - pace))
  arrivals = drained(lens.times(), lens.interval * pace / 100, [(from, from + 1ms * millis)])
  expect_no_stale_frame(lens, arrivals, catch_up_time(lens.times(), arrivals))
}

test "nor if a quick one stalls again, or comes in packets of two readings or more" (
  any_lens: AnyLens,
  start: ResetMillis,
  millis: StallMillis,
  pace: QuickPace,
  resumed: ResetMillis,
  paused: ResetMillis,
  packet: Millis,
) {
  set_time_limit(120s)
  from = 1ms * start - 200ms
  again = from + 1ms * (millis + resumed)
  lens = any_lens.lasting(8s)
  stalls = [(from, from + 1ms * millis), (again, again + 1ms * paused)]
  stall_count = each(1, 2)
  due = drained(lens.times(), lens.interval * pace / 100, stalls[..stall_count])
  caught_up = catch_up_time(lens.times(), due)

  // A brief stall can cancel the gain of a few readings, which is beyond README.md's limit.
  is_brief = stall_count == 2 and 1ms * paused < lens.interval * 3
  excused = if is_brief { 1ms * (millis + paused) } else { 0s }
  expect_no_stale_frame(lens, due, caught_up, most_lag: excused)

  // The least delayed reading of a packet may still have waited for one interval. While that wait
  // shrinks, the packets look like a backlog.
  period = max(1ms * packet, lens.interval * 2)
  if period <= 100ms {
    expect_no_stale_frame(
      lens,
      in_packets(due, period),
      caught_up + period,
      most_lag: excused + lens.interval,
      wait: max(500ms, 400ms + lens.interval * 10),
    )
  }
}
