import ./helpers/small_takes { SlowRate, SmallIncident }

// Returns all the lens readings that arrive by the end of the take.
fn lens_readings(description: Str) -> List<Reading<Lens>> {
  plan = takes.parse(description)
  var stage = Stage(plan)
  stage.next_input(plan.length - plan.delay).lenses
}

test "a perfect sensor is read at its rate, from before the first frame" {
  readings = lens_readings("length 1s")
  expect readings.size == 300
  for number, reading in readings {
    expect reading.id == ReadingId { number: u32(number), resets: 0 }
    expect reading.stamp - readings[0].stamp == 10ms * number
    expect reading.arrival - readings[0].arrival == 10ms * number
    expect reading.value == true_lens(reading.arrival)
  }
}

test "a sample's true time lies between its readings" {
  var stage = Stage(Take {})
  [first, _, third, ..] = stage.next_input(0s).lenses[..] else panic("too few readings")
  pairing = Pairing { first: first.id, second: third.id, weight: 250_000 }
  expect stage.true_time(:lens, pairing) == first.arrival + 5ms
}

test "each sensor's clock has its own offset from the stage's" {
  var stage = Stage(Take { seed: each(0..10) })
  input = stage.next_input(0s)
  position_ahead = input.positions[0].stamp - input.positions[0].arrival
  lens_ahead = input.lenses[0].stamp - input.lenses[0].arrival
  expect position_ahead > 1m and lens_ahead > 1m
  expect (position_ahead - lens_ahead).abs() > 1s
}

test "a fast clock counts more than the stage's" {
  readings = lens_readings("lens drift 1000")
  expect readings[1001].arrival - readings[0].arrival == 10s
  expect readings[1001].stamp - readings[0].stamp == 10010ms
}

test "jitter delays readings, and keeps them in order" {
  prompt = lens_readings("")
  delayed = lens_readings("lens jitter 30ms")
  expect delayed.map(reading => reading.arrival).is_sorted()
  delays = List.filled_by(delayed.size, at => delayed[at].arrival - prompt[at].arrival)
  expect delays.all(delay => 0s <= delay <= 30ms) and delays.any(delay => delay > 29ms)
}

test "a seed repeats a take" {
  expect lens_readings("seed 5\nlens jitter 1ms") == lens_readings("seed 5\nlens jitter 1ms")
  expect lens_readings("seed 5\nlens jitter 1ms") != lens_readings("seed 6\nlens jitter 1ms")
}

expect lens_readings("lens loss 100").is_empty()
expect 850 < lens_readings("lens loss 25").size < 950

test "a dropout loses its readings, even around a shorter one" {
  readings = lens_readings("lens dropout at 2s for 1s\nlens dropout at 1s for 4s")
  expect readings == lens_readings("").filter(reading => not (1s <= reading.arrival < 5s))
}

expect lens_readings("position dropout at 1s for 4s") == lens_readings("")

test "a stall delivers its readings together at its end" {
  expected = lens_readings("").map(reading => if 1s <= reading.arrival < 3s {
    Reading { ..reading, arrival: 3s }
  } else {
    reading
  })

  expect lens_readings("lens stall at 1s for 2s") == expected
}

test "stalls that meet or overlap act as one" {
  expect lens_readings("lens stall at 2s for 1s\nlens stall at 1s for {each(1s, 1.5s)}")
    == lens_readings("lens stall at 1s for 2s")
}

test "a reset changes the stamps, and is counted" {
  before = lens_readings("")
  for at, reading in lens_readings("lens reset at 6s\nlens reset at 3s by -80ms") {
    expect (reading.id.resets, reading.stamp)
      == if reading.arrival < 3s {
        (0, before[at].stamp)
      } else if reading.arrival < 6s {
        (1, before[at].stamp - 80ms)
      } else {
        (2, reading.arrival - 6s)
      }
  }
}

test "a reading that arrives just as a frame is drawn goes to that frame, and to no other" {
  // The stall ends at 1.04s, when the frame that's exposed at 1s is drawn.
  var stage = Stage(takes.parse("lens stall at 1s for 40ms"))
  expect stage.next_input(1s - 1us).lenses.size == 300
  expect stage.next_input(1s).lenses.map(reading => reading.arrival) == [1040ms; 4]
  expect stage.next_input(1s).lenses.is_empty()
}

// A plain model of the incidents. Without them or jitter, a reading arrives as it's taken.
fn after_incidents(prompt: Reading<Lens>, incidents: [takes.Incident]) -> (ReadingId, Duration)? {
  taken = prompt.arrival
  if incidents.any(each => each.fault is :dropout(_) and each.start <= taken < each.end()) {
    return none
  }

  stalls = incidents.filter(each => each.fault is :stall(_))
  var arrival = taken
  while stalls.first_where(each => each.start <= arrival < each.end()) is some(stall) {
    arrival = stall.end()
  }

  resets =
    incidents.count(each => each.start <= taken and each.fault is :reset_to_zero | :reset_by(_))
  (ReadingId { number: prompt.id.number, resets }, arrival)
}

test "each frame gets the readings, and the counts of resets, that a plain model gives it" (
  seed: Int,
  delay: takes.Delay,
  rate: SlowRate,
  drift_ppm: takes.Drift,
  loss: takes.Percent,
  small_incidents: List<SmallIncident>,
) {
  calm = Take {
    length: 4s,
    fps: 25,
    delay,
    seed,
    position: SensorSetup { rate: 1 },
    lens: SensorSetup { rate, drift_ppm, loss },
  }

  plan = Take { ..calm, incidents: small_incidents.map(each => each.incident()) }
  incidents = plan.incidents.filter(each => each.sensor == :lens)
  var calm_stage = Stage(calm), stage = Stage(plan), last_drawn = -1h
  expected = calm_stage.next_input(plan.length).lenses
    .filter_map(reading => after_incidents(reading, incidents))
  for number in 0..plan.frame_count() {
    drawn = 40ms * number + delay
    expect stage.next_input(40ms * number).lenses.map(reading => (reading.id, reading.arrival))
      == expected.filter(((_, arrival)) => last_drawn < arrival <= drawn)
    last_drawn = drawn
  }
}
