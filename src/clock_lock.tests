// The first reading is taken at zero, and the rest 10 ms apart. Returns the arrival that locks it.
fn locking_arrival(arrivals: [Duration]) -> Duration? {
  var lock = ClockLock(Observation { stamp: 1h, arrival: arrivals[0] })
  for number in 1..arrivals.size {
    lock.observe(Observation { stamp: 1h + 10ms * number, arrival: arrivals[number] })
    if lock.is_locked { return arrivals[number] }
  }

  none
}

test "a burst doesn't lock a clock, and readings on time do" {
  arrivals = List.filled_by(200, number => max(1s, 10ms * number))
  expect locking_arrival(arrivals) == 1030ms
}

test "the pause between two bursts doesn't lock a clock" {
  expect locking_arrival([100ms, 470ms]) is none
}

test "packets lock a clock once they've lasted four times as long as a reading waits for one" {
  expect locking_arrival(List.filled_by(200, number => 20ms * (number / 2))) == 40ms
  expect locking_arrival(List.filled_by(200, number => 100ms * (number / 10))) == 400ms
}

test "a backlog is caught only if it gains more than a tenth" {
  expect locking_arrival(List.filled_by(200, number => 5s + 9090us * number)) is none
  expect locking_arrival(List.filled_by(200, number => 5s + 9091us * number)) == 5s + 9091us * 3
}

test "a moment on pace in a backlog doesn't lock a clock, and 300 ms does" {
  steps = each(3, 20, 30)
  arrivals = List.filled_by(200, number => 5s + 6ms * number + 4ms * (number - 50).clamp(0, steps))
  expect locking_arrival(arrivals) == if steps == 30 { some(5600ms) } else { none }
}

test "a backlog passes if a hiccup puts its first readings on pace" {
  expect locking_arrival([5s, 5006ms, 5018ms, 5028ms, 5034ms]) == 5028ms
}

test "the time in a dropout doesn't count toward a lock" {
  var lock = ClockLock(Observation { stamp: 0s, arrival: 5s })
  lock.observe(Observation { stamp: 10ms, arrival: 5010ms })
  lock.observe(Observation { stamp: 1s, arrival: 6s, follows_dropout: true })
  expect not lock.is_locked
  lock.observe(Observation { stamp: 1015ms, arrival: 6015ms })
  expect lock.is_locked
}

type Jitter = Int where 0 <= it <= 2000
type Drift = Int where -1000 <= it <= 1000

// No rule could lock before the second reading, and a frame at the default rate lasts 41.7 ms.
test "at the default rates and 2 ms of jitter, a clock locks within 30 ms of the second reading" (
  delays: [Jitter; 8],
  ppm: Drift,
) {
  interval = each(4ms, 10ms)
  observations = List.filled_by(8, number => Observation {
    stamp: interval * number,
    arrival: interval * number * (1_000_000 + ppm) / 1_000_000 + 1us * delays[number],
  })

  var lock = ClockLock(observations[0])
  for observation in observations[1..] {
    if observation.arrival <= observations[1].arrival + 30ms { lock.observe(observation) }
  }

  expect lock.is_locked
}
