// These test how soon the new tracker uses a sound sensor whose readings come in packets.
import ./helpers/cables { AnyLens, in_packets }
import ./helpers/logs
import ./replay { Replay }
import ./takes { Take }

// Each clock has to be in use this long after its first packet. The frames are drawn late enough
// for all their readings to have come.
fn expect_used(any_lens: AnyLens, period: Duration, wait: Duration) {
  plan = Take { length: 1500ms + wait, fps: 100, delay: period + 101ms }
  lens = any_lens.lasting(plan.length + 1s)
  times = lens.times()
  arrivals = in_packets(times, period)
  for frame in Replay(plan, logs.recording_of(lens.lines(arrivals))).frames {
    first_packet = if lens.reset is some(reset) and frame.exposure >= reset - lens.interval - 1ms {
      arrivals[times.count(taken => taken < reset)]
    } else {
      arrivals[0]
    }

    if frame.exposure + plan.delay >= first_packet + wait {
      expect frame.new_result.lens is :measured(_)
    }
  }
}

type ShortPeriodMicros = Int where 1000 <= it <= 100_000
type LongPeriodMillis = Int where 100 <= it <= 700

test "with packets up to 100 ms apart, a clock is used within half a second" (
  lens: AnyLens,
  micros: ShortPeriodMicros,
) {
  set_time_limit(120s)
  period = each(1us * micros, 100ms)

  // If some collections are empty, it gains on the others like a backlog, until the next that is.
  skips_some = 1ms * lens.interval > period
  expect_used(lens, period, wait: if skips_some { max(500ms, period * 11) } else { 500ms })
}

test "a sensor that's a little slower than its collector is used after an empty collection" {
  expect_used(AnyLens { interval: 62, head_start: 0, drift_ppm: 0, reset: 1 }, 55800us, wait: 558ms)
}

test "with packets further apart, a clock is used by the sixth" (
  lens: AnyLens,
  millis: LongPeriodMillis,
) {
  set_time_limit(120s)
  expect_used(lens, 1ms * millis, wait: 5ms * millis)
}
