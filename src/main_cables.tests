// These run the command on recordings whose readings come in packets or in a backlog.
import server/scenarios
import ./helpers/cables { SoundSensor }
import ./helpers/logs { Line, evenly_spaced }
import ./helpers/totals { Totals }
import ./main { expect_played }

test "a lens that sends two readings in each packet is used" with scenarios {
  lens = SoundSensor { start: -603ms, interval: 10ms, count: 106 }
  lines = evenly_spaced(:position, 0, 12, stamp: 99.95s, arrival: -50ms)
    + lens.lines(cables.in_packets(lens.times(), 20ms, phase: -593ms))
  totals = Totals { measured: (10, 10), in_sync: (0, 10), worst_error: ("5.8ms", "0.0ms") }
  stdout = """
    Frames that differ: 10 of 10

    {totals.printed()}
    """
  expect_played("--summary", "length 400ms\nfps 25\ndelay 40ms\n", logs.text_of(lines), stdout)
}

test "readings that are collected every 16 ms are used, after a reset too" with scenarios {
  position = SoundSensor {
    sensor: :position,
    start: -803ms,
    interval: 10ms,
    count: 681,
    reset: 200ms,
  }

  lens = SoundSensor { start: -150ms, interval: 200ms, count: 32 }
  lines = position.lines(cables.in_packets(position.times(), 16ms, phase: -803ms))
    + lens.lines(lens.times())
  totals = Totals { measured: (6, 6), in_sync: (0, 6), worst_error: ("7.9ms", "0.0ms") }
  stdout = """
    Frames that differ: 6 of 6

    Time to regain sync, to within 2ms    old      new
    position reset at 207.03ms          never  793.0ms

    {totals.printed()}
    """
  expect_played("--summary", "length 6s\nfps 1\ndelay 200ms\n", logs.text_of(lines), stdout)
}

test "no frame is measured from a backlog that follows a reset" with scenarios {
  lens = SoundSensor { start: -105ms, interval: 10ms, count: 291, reset: 200ms }
  lines = evenly_spaced(:position, 0, 53, stamp: 99.95s, arrival: -50ms)
    + lens.lines(cables.drained(lens.times(), 6ms, [(200ms, 1203ms)]))
  totals = Totals {
    measured: (21, 5),
    held: (13, 7),
    missing: (16, 38),
    in_sync: (5, 5),
    across_reset: (1, 0),
    across_dropout: (1, 0),
    worst_error: ("879.3ms", "0.0ms"),
  }

  stdout = """
    Frames that differ: 22 of 50

    Time to regain sync, to within 2ms    old    new
    lens reset at 207.5ms               never  never
    lens stall at 207.5ms for 2.3395s   never  never

    {totals.printed()}
    """
  expect_played("--summary", "length 2s\nfps 25\ndelay 40ms\n", logs.text_of(lines), stdout)
}

test "a slower lens is measured again once its backlog has drained" with scenarios {
  position = SoundSensor { sensor: :position, start: -170ms, interval: 100ms, count: 83 }
  lens = SoundSensor { start: -110ms, interval: 40ms, count: 203, reset: 300ms }
  lines = position.lines(position.times())
    + lens.lines(cables.drained(lens.times(), 24ms, [(300ms, 1198ms)]))
  totals = Totals {
    measured: (6, 6),
    held: (1, 0),
    missing: (1, 2),
    in_sync: (5, 6),
    worst_error: ("400.5ms", "0.0ms"),
  }

  stdout = """
    Frames that differ: 2 of 8

    Time to regain sync, to within 2ms    old       new
    lens reset at 332.2ms               never  2667.8ms
    lens stall at 332.2ms for 1.9938s   never   674.0ms

    {totals.printed()}
    """
  expect_played("--summary", "length 8s\nfps 1\ndelay 40ms\n", logs.text_of(lines), stdout)
}

test "a backlog that began before the take is listed from zero, and the lens recovers"
    with scenarios {
  after_reset = evenly_spaced(:lens, 3, 59, stamp: 810ms, arrival: -190ms, resets: 1)
  arrivals = cables.drained(after_reset.map(line => line.arrival), 20ms, [(-200ms, 200ms)])
  lines = evenly_spaced(:position, 0, 52, stamp: 100s, arrival: -50ms)
    + evenly_spaced(:lens, 0, 2, stamp: 99.69s, arrival: -310ms)
    + List.filled_by(arrivals.size, at => Line { ..after_reset[at], arrival: arrivals[at] })
  totals = Totals {
    measured: (27, 28),
    held: (7, 1),
    missing: (16, 21),
    in_sync: (25, 28),
    across_reset: (2, 0),
    across_dropout: (2, 0),
  }

  stdout = """
    Frames that differ: 9 of 50

    Time to regain sync, to within 2ms      old      new
    lens stall at 0s for 480ms          520.0ms  400.0ms

    {totals.printed()}
    """
  expect_played("--summary", "length 2s\nfps 25\ndelay 60ms\n", logs.text_of(lines), stdout)
}
