// These run the command on recordings: their values, their mistakes and their incidents.
import server/scenarios { CommandResult }
import ./helpers/logs { evenly_spaced }
import ./helpers/totals { Totals }
import ./main { camtrack, csv_header, expect_played }

test "a recording's values are blended, and an infinite focus is printed as inf" with scenarios {
  readings = [
    "# A pan through 180, and a pull to infinity.",
    "position,7,0,1800000000.00,-0.01,100,-20,1700,178,10,1",
    "lens, 0, 2, 5.00, -0.02, 40, 2000",
    "lens, 1, 2, 5.04, 0.02, 50, inf  # far away",
    "",
    "position,8,0,1800000000.04,0.03,140,-20,1700,-178,14,1",
    "lens,2,2,5.08,0.06,60,inf",
    "position,9,0,1800000000.08,0.07,180,-20,1700,-174,18,1",
    "",
  ].join(each("\r\n", "\n", "\r"))
  rows = """
    0,0.000000,old,measured,measured,7,8,0.250000,0.000000,110.000,-20.000,1700.000,179.000,11.000,1.000,measured,0,1,0.500000,0.000000,45.000,4000.000
    0,0.000000,new,measured,measured,7,8,0.250000,0.000000,110.000,-20.000,1700.000,179.000,11.000,1.000,measured,0,1,0.500000,0.000000,45.000,4000.000
    1,0.040000,old,measured,measured,8,9,0.250000,0.040000,150.000,-20.000,1700.000,-177.000,15.000,1.000,measured,1,2,0.500000,0.040000,55.000,inf
    1,0.040000,new,measured,measured,8,9,0.250000,0.040000,150.000,-20.000,1700.000,-177.000,15.000,1.000,measured,1,2,0.500000,0.040000,55.000,inf
    2,0.080000,old,held,held,9,9,0.000000,0.070000,180.000,-20.000,1700.000,-174.000,18.000,1.000,held,2,2,0.000000,0.060000,60.000,inf
    2,0.080000,new,held,held,9,9,0.000000,0.070000,180.000,-20.000,1700.000,-174.000,18.000,1.000,held,2,2,0.000000,0.060000,60.000,inf

    """
  expect_played("--csv", "length 120ms\nfps 25\ndelay 40ms\n", readings, "{csv_header}\n{rows}")
}

test "a reading after the take's end changes the times, and a sensor with none is missing"
    with scenarios {
  readings = """
    position,0,0,10,-0.01,100,0,1700,0,0,0
    position,1,0,10.04,0.03,200,0,1700,0,0,0
    position,2,0,10.08,0.07,300,0,1700,0,0,0
    position,50,0,12,1.98,900,0,1700,0,0,0

    """
  rows = """
    0,0.000000,old,missing,measured,0,1,0.250000,-0.008010,125.000,0.000,1700.000,0.000,0.000,0.000,missing,,,,,,
    0,0.000000,new,missing,measured,0,1,0.250000,-0.008010,125.000,0.000,1700.000,0.000,0.000,0.000,missing,,,,,,
    1,0.040000,old,missing,measured,1,2,0.250000,0.031950,225.000,0.000,1700.000,0.000,0.000,0.000,missing,,,,,,
    1,0.040000,new,missing,measured,1,2,0.250000,0.031950,225.000,0.000,1700.000,0.000,0.000,0.000,missing,,,,,,

    """
  expect_played("--csv", "length 80ms\nfps 25\ndelay 40ms\n", readings, "{csv_header}\n{rows}")
}

test "a bad line is refused by its file and its number, however late it is" with scenarios {
  readings = """
    # The last reading is long after the take, and repeats a number.
    lens,5,0,1,0,50,3000
    position,5,0,1,0,0,0,1700,0,0,0
    lens,5,0,61,60,50,3000

    """
  expect camtrack("--readings stage.csv", input: "length 1s\n", files: [("stage.csv", readings)])
    == CommandResult {
      exit_code: 1,
      stderr: "camtrack: stage.csv: line 4: NUMBER must be above that of this sensor's previous reading\n",
    }

  expect camtrack("--readings x")
    == CommandResult { exit_code: 2, stderr: "camtrack: \"x\": no such file or folder\n" }
}

test "a take that describes the sensors can't be played from a recording" with scenarios {
  plan = "length 1s\nlens rate 100\n"
  problem = "line 2: with --readings, a take may give only length, fps, delay and trims\n"
  files: List<(Str, [u8])> = [("day.take", plan), ("stage.csv", "lens,5,0,1,0,50,3000\n")]
  expect camtrack("--readings stage.csv", input: plan, files: files)
    == CommandResult { exit_code: 1, stderr: "camtrack: {problem}" }
  expect camtrack("day.take --readings stage.csv", files: files)
    == CommandResult { exit_code: 1, stderr: "camtrack: day.take: {problem}" }
}

test "a recording's counted reset is listed, and the old tracker blends across it" with scenarios {
  lines = evenly_spaced(:position, 0, 11, stamp: 100s, arrival: -10ms)
    + evenly_spaced(:lens, 0, 2, stamp: 7s, arrival: -20ms)
    + evenly_spaced(:lens, 3, 12, stamp: 7.24s, arrival: 100ms, resets: 1)
  totals = Totals {
    measured: (10, 9),
    held: (0, 1),
    in_sync: (2, 9),
    across_reset: (4, 0),
    worst_error: ("113.9ms", "0.0ms"),
  }

  stdout = """
    Frames that differ: 8 of 10

    frame    time       result    position   error  lens                 error
        2  0.080s  old  measured  2+3       +0.0ms  2+3 across reset   -14.9ms
                   new  held      2+3       +0.0ms  2 held             -20.0ms
        3  0.120s  old  measured  3+4       +0.0ms  2+3 across reset   -44.6ms
                   new  measured  3+4       +0.0ms  3+4                 +0.0ms
        4  0.160s  old  measured  4+5       +0.0ms  2+3 across reset   -74.4ms
                   new  measured  4+5       +0.0ms  4+5                 +0.0ms
        5  0.200s  old  measured  5+6       +0.0ms  2+3 across reset  -104.2ms
                   new  measured  5+6       +0.0ms  5+6                 +0.0ms
        6  0.240s  old  measured  6+7       +0.0ms  3+4               -113.9ms
                   new  measured  6+7       +0.0ms  6+7                 +0.0ms
        7  0.280s  old  measured  7+8       +0.0ms  4+5               -110.0ms
                   new  measured  7+8       +0.0ms  7+8                 +0.0ms
        8  0.320s  old  measured  8+9       +0.0ms  5+6               -106.2ms
                   new  measured  8+9       +0.0ms  8+9                 +0.0ms
        9  0.360s  old  measured  9+10      +0.0ms  6+7               -102.6ms
                   new  measured  9+10      +0.0ms  9+10                +0.0ms

    Time to regain sync, to within 2ms    old     new
    lens reset at 100ms                 never  20.0ms

    {totals.printed()}
    """
  expect_played("", "length 400ms\nfps 25\ndelay 40ms\n", logs.text_of(lines), stdout)
}

test "a stamp that goes back is a reset in the report too" with scenarios {
  lines = evenly_spaced(:position, 0, 11, stamp: 100s, arrival: -10ms)
    + evenly_spaced(:lens, 0, 2, stamp: 7s, arrival: -20ms)
    + evenly_spaced(:lens, 3, 12, stamp: 0s, arrival: 100ms)
  totals = Totals { measured: (2, 9), held: (8, 1), in_sync: (2, 9) }
  stdout = """
    Frames that differ: 7 of 10

    Time to regain sync, to within 2ms    old     new
    lens reset at 100ms                 never  20.0ms

    {totals.printed()}
    """
  expect_played("--summary", "length 400ms\nfps 25\ndelay 40ms\n", logs.text_of(lines), stdout)
}

test "two resets in one burst are lowered to the same time" with scenarios {
  lines = evenly_spaced(:position, 0, 15, stamp: 100s, arrival: -10ms)
    + evenly_spaced(:lens, 0, 3, stamp: 7s, arrival: -20ms)
    + evenly_spaced(:lens, 4, 5, stamp: 8.16s, arrival: 140ms, resets: 1, stalled_until: 300ms)
    + evenly_spaced(:lens, 6, 15, stamp: 9.24s, arrival: 220ms, resets: 2, stalled_until: 300ms)
  totals = Totals { measured: (3, 9), held: (11, 5), in_sync: (3, 9) }
  stdout = """
    Frames that differ: 6 of 14

    Time to regain sync, to within 2ms    old     new
    lens reset at 220.08ms              never  99.9ms
    lens reset at 220.08ms              never  99.9ms

    {totals.printed()}
    """
  expect_played("--summary", "length 560ms\nfps 25\ndelay 40ms\n", logs.text_of(lines), stdout)
}

test "a recording's dropout and stall each have a row" with scenarios {
  lines = evenly_spaced(:position, 0, 2, stamp: 100s, arrival: -20ms)
    + evenly_spaced(:position, 6, 8, stamp: 100.24s, arrival: 220ms)
    + evenly_spaced(:position, 11, 23, stamp: 100.44s, arrival: 420ms)
    + evenly_spaced(:lens, 0, 1, stamp: 7s, arrival: -20ms)
    + evenly_spaced(:lens, 2, 23, stamp: 7.08s, arrival: 60ms, stalled_until: 260ms)
  totals = Totals {
    measured: (15, 15),
    held: (7, 7),
    in_sync: (1, 15),
    across_dropout: (1, 0),
    worst_error: ("17.2ms", "0.0ms"),
  }

  stdout = """
    Frames that differ: 17 of 22

    Time to regain sync, to within 5ms      old      new
    position dropout at 60ms for 160ms  180.0ms  180.0ms
    lens stall at 60.04ms for 199.96ms    never   20.0ms

    {totals.printed()}
    """
  expect_played(
    "--summary --tolerance 5ms",
    "length 880ms\nfps 25\ndelay 40ms\n",
    logs.text_of(lines),
    stdout,
  )
}

test "a sensor that dies has a row, and so has a dropout that began before zero" with scenarios {
  lines = evenly_spaced(:position, 0, 2, stamp: 99.87s, arrival: -130ms)
    + evenly_spaced(:position, 8, 30, stamp: 100.19s, arrival: 190ms)
    + evenly_spaced(:lens, 0, 14, stamp: 99.94s, arrival: -60ms)
  totals = Totals {
    measured: (9, 8),
    held: (16, 11),
    missing: (0, 6),
    in_sync: (8, 8),
    across_dropout: (1, 0),
  }

  stdout = """
    Frames that differ: 7 of 25

    Time to regain sync, to within 2ms     old     new
    position dropout at 0s for 190ms    10.0ms  10.0ms
    lens dropout at 500ms for 500ms      never   never

    {totals.printed()}
    """
  expect_played("--summary", "length 1s\nfps 25\ndelay 40ms\n", logs.text_of(lines), stdout)
}

test "a sensor that starts late has a row, and so has one with no readings" with scenarios {
  lines = evenly_spaced(:position, 0, 12, stamp: 100.27s, arrival: 270ms)
  totals = Totals { missing: (25, 25) }
  stdout = """
    Frames that differ: 1 of 25

    Time to regain sync, to within 2ms     old     new
    position dropout at 0s for 270ms    10.0ms  10.0ms
    lens dropout at 0s for 1s            never   never

    {totals.printed()}
    """
  expect_played("--summary", "length 1s\nfps 25\ndelay 40ms\n", logs.text_of(lines), stdout)
}

test "a silence at either end of the take counts to the microsecond" with scenarios {
  lines = evenly_spaced(:position, 0, 10, stamp: 100s, arrival: 250ms, interval: 50ms)
    + evenly_spaced(:lens, 0, 10, stamp: 7s, arrival: 250.001ms, interval: 49ms)
  totals = Totals {
    measured: (12, 12),
    held: (8, 6),
    missing: (5, 7),
    in_sync: (12, 12),
    backward: (1, 0),
  }

  stdout = """
    Frames that differ: 2 of 25

    Time to regain sync, to within 2ms          old     new
    lens dropout at 0s for 250.001ms         30.0ms  30.0ms
    lens dropout at 740.001ms for 259.999ms   never   never

    {totals.printed()}
    """
  expect_played("--summary", "length 1s\nfps 25\ndelay 60ms\n", logs.text_of(lines), stdout)
}
