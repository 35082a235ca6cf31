// These test that the new tracker measures no frame from a backlog, and soon recovers from one.
import ./helpers/cables { AnyLens, SoundSensor, drained, in_packets }
import ./helpers/logs
import ./replay { Replay }
import ./takes { Take }

// Whenever the lens is measured, it lags by no more than drift explains, or this much more. It's
// measured once it has waited this long after its last late reading, or after its reset.
fn expect_no_stale_frame(
  lens: SoundSensor,
  arrivals: [Duration],
  caught_up: Duration,
  most_lag: Duration = 0s,
  wait: Duration = 500ms,
) {
  settled = if lens.reset is some(reset) {
    max(caught_up, reset + lens.interval)
  } else {
    caught_up
  }

  plan = Take { length: settled + wait + 100ms, fps: 100, delay: 250ms }
  for frame in Replay(plan, logs.recording_of(lens.lines(arrivals))).frames {
    drawn = frame.exposure + plan.delay
    if frame.new_result.lens is :measured(sample) {
      shown = lens.start + lens.interval * sample.pairing.progress() / 1_000_000
      expect frame.exposure - shown <= most_lag + (drawn - lens.start) / 499 + 10us
    } else {
      expect drawn < settled + wait
    }
  }
}

// Returns when the first reading arrives that's no longer in the backlog.
fn catch_up_time(due: [Duration], arrivals: [Duration]) -> Duration {
  last_late =
    List.filled_by(due.size, at => arrivals[at] > due[at]).find_last_where(is_late => is_late)
  arrivals[(last_late else -1) + 1]
}

test "a lens that's reset in a backlog is held, then missing, and measured once it has caught up" {
  lens = SoundSensor { start: -1s, interval: 10ms, count: 2200, reset: 5s }
  arrivals = drained(lens.times(), 6ms, [(5s, 7s)])
  replay = Replay(Take { length: 20s }, logs.recording_of(lens.lines(arrivals)))
  for frame in replay.frames {
    mark = frame.new_result.mark_of(:lens)
    if 4990ms <= frame.exposure <= 5240ms {
      expect mark == :held
    } else if 5240ms < frame.exposure < 9960ms {
      expect mark == :missing
    } else if frame.exposure < 4990ms or frame.exposure >= 10460ms {
      expect mark == :measured and replay.timing_error(frame, :new, :lens) == 0s
    }
  }
}

test "no frame is measured from a backlog whose arrivals are logged to a hundredth of a second" {
  lens = SoundSensor { start: -1s, interval: 10ms, count: 1300, reset: 5s }
  due = drained(lens.times(), 6ms, [(5s, 7s + 1ms * each(0..10))])
  expect_no_stale_frame(lens, in_packets(due, 10ms), catch_up_time(lens.times(), due))
}

test "a backlog that ends in packets is used within half a second of the one that catches up" {
  lens = SoundSensor { start: 0s, interval: 1ms * each(4, 10, 22), count: 500 }
  due = drained(lens.times(), lens.interval * 19 / 100, [(0s, 333ms)])
  expect_no_stale_frame(lens, in_packets(due, 99ms), caught_up: 495ms, most_lag: lens.interval)
}

// A stall may start before the take does. The cable may then run for a while, and stall again.
type StallStartMillis = Int where -200 <= it <= 800
type StallMillis = Int where 100 <= it <= 600
type RunningMillis = Int where 0 <= it <= 1000
type SecondStallMillis = Int where 0 <= it <= 1000
type PacketMillis = Int where 2 <= it <= 100

// The time between two arrivals in a backlog, as a percentage of that between two readings.
type Pace = Int where 0 <= it <= 90
type QuickPace = Int where 0 <= it <= 60

// The log may begin in the stall, and the reset may come before it, in it or in the backlog.
test "no frame is measured from a backlog that gains over a tenth, and the lens is soon used again" (
  any_lens: AnyLens,
  start: StallStartMillis,
  millis: StallMillis,
  pace: Pace,
) {
  set_time_limit(120s)
  from = 1ms * start
  lens = any_lens.lasting(3s + 1ms * millis * 100 / (100 - pace))
  arrivals = drained(lens.times(), lens.interval * pace / 100, [(from, from + 1ms * millis)])
  expect_no_stale_frame(lens, arrivals, catch_up_time(lens.times(), arrivals))
}

test "no frame is measured from a quick backlog that stalls again, or comes in packets" (
  any_lens: AnyLens,
  start: StallStartMillis,
  millis: StallMillis,
  pace: QuickPace,
  resumed: RunningMillis,
  paused: SecondStallMillis,
  packet: PacketMillis,
) {
  set_time_limit(120s)
  from = 1ms * start
  again = from + 1ms * (millis + resumed)
  lens = any_lens.lasting(8s)
  stalls = [(from, from + 1ms * millis), (again, again + 1ms * paused)]
  stall_count = each(1, 2)
  due = drained(lens.times(), lens.interval * pace / 100, stalls[..stall_count])
  caught_up = catch_up_time(lens.times(), due)

  // A brief stall can cancel the gain of a few readings, which is beyond README.md's limit.
  is_brief = stall_count == 2 and 1ms * paused < lens.interval * 3
  excused = if is_brief { 1ms * (millis + paused) } else { 0s }
  expect_no_stale_frame(lens, due, caught_up, most_lag: excused)

  // The least delayed reading of a packet may still have waited for one interval. While that wait
  // shrinks, the packets look like a backlog.
  period = max(1ms * packet, lens.interval * 2)
  if period <= 100ms {
    expect_no_stale_frame(
      lens,
      in_packets(due, period),
      caught_up + period,
      most_lag: excused + lens.interval,
      wait: max(500ms, 400ms + lens.interval * 10),
    )
  }
}
