// The first reading is taken at zero, and the rest 10 ms apart. Returns the arrival that locks it.
fn locking_arrival(arrivals: [Duration]) -> Duration? {
  var lock = ClockLock(Timing { stamp: 1h, arrival: arrivals[0] })
  for number in 1..arrivals.size {
    lock.observe(Timing { stamp: 1h + 10ms * number, arrival: arrivals[number] })
    if lock.is_locked { return arrivals[number] }
  }

  none
}

test "a burst doesn't lock it, and readings on time do" {
  arrivals = List.filled_by(200, number => max(1s, 10ms * number))
  expect locking_arrival(arrivals) == 1010ms
}

test "the pause between two bursts doesn't lock it" {
  expect locking_arrival([100ms, 470ms]) is none
}

test "packets lock it once they've lasted four times as long as a reading waits for one" {
  expect locking_arrival(List.filled_by(200, number => 20ms * (number / 2))) == 40ms
  expect locking_arrival(List.filled_by(200, number => 100ms * (number / 10))) == 400ms
}
