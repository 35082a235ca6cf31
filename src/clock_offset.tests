test "the least delayed reading sets the offset" {
  var clock = ClockOffset(1h, 3ms)
  clock.observe(1h + 10ms, 10ms)
  expect clock.stamp_at(5ms) == 1h + 5ms
}

test "a reading that's seconds late barely moves the offset" {
  var clock = ClockOffset(0s, 0s)
  clock.observe(10ms, 5s)
  expect clock.offset == 11us
}

test "a burst raises the offset by the same, however many readings it has" {
  interval = each(100us, 1ms, 10ms, 1s)
  var clock = ClockOffset(0s, 0s)
  for number in 1..=1s / interval { clock.observe(interval * number, 5s) }
  expect clock.offset == 1002us
}

test "after a burst, a reading on time sets the offset" {
  var clock = ClockOffset(0s, 1s)
  for number in 1..=100 { clock.observe(10ms * number, 1s) }
  clock.observe(1010ms, 1010ms)
  expect clock.offset == 0s
}

type Drift = Int where -1000 <= it <= 1000
data Step { wait_micros: u32, delay_micros: u16 }

test "at any drift, the offset errs by at most the last reading's delay" (
  ppm: Drift,
  steps: List<Step>,
) {
  var clock = ClockOffset(0s, 0s), now = 0s
  for step in steps {
    now += 1us * step.wait_micros
    stamp = now + now * ppm / 1_000_000
    delay = 1us * step.delay_micros
    clock.observe(stamp, now + delay)
    expect stamp - delay <= clock.stamp_at(now) <= stamp
  }
}
