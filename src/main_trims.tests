// These run the command on takes that have trims.
import server/scenarios { CommandResult }
import ./helpers/totals { Totals }
import ./main { camtrack, csv_header, expect_played }

// Each position arrives 10 ms after it's taken, and each lens reading 35 ms after.
const late_readings = """
  position,0,0,99.92,-0.07,-80,0,1700,10,0,0
  position,1,0,99.96,-0.03,-40,0,1700,10,0,0
  position,2,0,100,0.01,0,0,1700,10,0,0
  position,3,0,100.04,0.05,40,0,1700,10,0,0
  position,4,0,100.08,0.09,80,0,1700,10,0,0
  position,5,0,100.12,0.13,120,0,1700,10,0,0
  position,6,0,100.16,0.17,160,0,1700,10,0,0
  position,7,0,100.2,0.21,200,0,1700,10,0,0
  position,8,0,100.24,0.25,240,0,1700,10,0,0
  position,9,0,100.28,0.29,280,0,1700,10,0,0
  lens,0,0,6.9,-0.065,40,3000
  lens,1,0,6.95,-0.015,45,3000
  lens,2,0,7,0.035,50,3000
  lens,3,0,7.05,0.085,55,3000
  lens,4,0,7.1,0.135,60,3000
  lens,5,0,7.15,0.185,65,3000
  lens,6,0,7.2,0.235,70,3000
  lens,7,0,7.25,0.285,75,3000
  lens,8,0,7.3,0.335,80,3000
  """

test "trims take out a recording's fixed delays" with scenarios {
  plan = "length 120ms\nfps 25\ndelay 100ms\nposition trim 10ms\nlens trim 35ms\n"
  rows = """
    0,0.000000,old,measured,measured,2,3,0.000000,0.010000,0.000,0.000,1700.000,10.000,0.000,0.000,measured,2,3,0.000000,0.035000,50.000,3000.000
    0,0.000000,new,measured,measured,2,3,0.000000,0.010000,0.000,0.000,1700.000,10.000,0.000,0.000,measured,2,3,0.000000,0.035000,50.000,3000.000
    1,0.040000,old,measured,measured,3,4,0.000000,0.050000,40.000,0.000,1700.000,10.000,0.000,0.000,measured,2,3,0.800000,0.075000,54.000,3000.000
    1,0.040000,new,measured,measured,3,4,0.000000,0.050000,40.000,0.000,1700.000,10.000,0.000,0.000,measured,2,3,0.800000,0.075000,54.000,3000.000
    2,0.080000,old,measured,measured,4,5,0.000000,0.090000,80.000,0.000,1700.000,10.000,0.000,0.000,measured,3,4,0.600000,0.115000,58.000,3000.000
    2,0.080000,new,measured,measured,4,5,0.000000,0.090000,80.000,0.000,1700.000,10.000,0.000,0.000,measured,3,4,0.600000,0.115000,58.000,3000.000

    """
  expect_played("--csv", plan, late_readings, "{csv_header}\n{rows}")
}

test "trims may come in any order, and of two for one time the later line counts" with scenarios {
  plan = """
    length 200ms
    fps 25
    delay 100ms
    lens trim at 120.001ms to 25ms
    lens trim at 80ms to 5ms
    lens trim at 0s to 15ms
    lens trim 10ms
    lens trim at 80ms to 35ms
    """
  rows = """
    0,0.000000,old,measured,measured,1,2,0.750000,0.000000,-10.000,0.000,1700.000,10.000,0.000,0.000,measured,1,2,0.500000,0.010000,47.500,3000.000
    0,0.000000,new,measured,measured,1,2,0.750000,0.000000,-10.000,0.000,1700.000,10.000,0.000,0.000,measured,1,2,0.500000,0.010000,47.500,3000.000
    1,0.040000,old,measured,measured,2,3,0.750000,0.040000,30.000,0.000,1700.000,10.000,0.000,0.000,measured,2,3,0.300000,0.050000,51.500,3000.000
    1,0.040000,new,measured,measured,2,3,0.750000,0.040000,30.000,0.000,1700.000,10.000,0.000,0.000,measured,2,3,0.300000,0.050000,51.500,3000.000
    2,0.080000,old,measured,measured,3,4,0.750000,0.080000,70.000,0.000,1700.000,10.000,0.000,0.000,measured,3,4,0.600000,0.115000,58.000,3000.000
    2,0.080000,new,measured,measured,3,4,0.750000,0.080000,70.000,0.000,1700.000,10.000,0.000,0.000,measured,3,4,0.600000,0.115000,58.000,3000.000
    3,0.120000,old,measured,measured,4,5,0.750000,0.120000,110.000,0.000,1700.000,10.000,0.000,0.000,measured,4,5,0.400000,0.155000,62.000,3000.000
    3,0.120000,new,measured,measured,4,5,0.750000,0.120000,110.000,0.000,1700.000,10.000,0.000,0.000,measured,4,5,0.400000,0.155000,62.000,3000.000
    4,0.160000,old,measured,measured,5,6,0.750000,0.160000,150.000,0.000,1700.000,10.000,0.000,0.000,measured,5,6,0.000000,0.185000,65.000,3000.000
    4,0.160000,new,measured,measured,5,6,0.750000,0.160000,150.000,0.000,1700.000,10.000,0.000,0.000,measured,5,6,0.000000,0.185000,65.000,3000.000

    """
  expect_played("--csv", plan, late_readings, "{csv_header}\n{rows}")
}

test "errors and sync are measured from the aim" with scenarios {
  plan = "length 200ms\nfps 25\ndelay 100ms\nposition trim 10ms\nlens trim 35ms\n"
  totals = Totals { measured: (5, 5), in_sync: (5, 5) }
  stdout = """
    Frames that differ: 0 of 5

    {totals.printed()}
    """
  expect_played("", plan, late_readings, stdout)
}

test "a trim gets no row, frames are listed by exposures, and recoveries go by aims"
    with scenarios {
  input = """
    length 1.5s
    fps 25
    delay 80ms
    lens trim 30ms
    position trim at 1s to 12ms
    lens reset at 500ms
    """
  totals = Totals {
    measured: (32, 38),
    held: (6, 0),
    in_sync: (30, 38),
    across_reset: (2, 0),
    across_dropout: (2, 0),
  }

  stdout = """
    Frames that differ: 8 of 38

    frame    time       result    position   error  lens                     error
       12  0.480s  old  held      619+620   +0.0ms  249 held               -17.3ms
                   new  measured  619+620   +0.0ms  250+251                 +0.0ms
       13  0.520s  old  held      629+630   +0.0ms  249 held               -57.3ms
                   new  measured  629+630   +0.0ms  254+255                 +0.0ms
       14  0.560s  old  held      639+640   +0.0ms  249 held               -97.3ms
                   new  measured  639+640   +0.0ms  258+259                 +0.0ms
       15  0.600s  old  held      649+650   +0.0ms  249 held              -137.3ms
                   new  measured  649+650   +0.0ms  262+263                 +0.0ms
       16  0.640s  old  held      659+660   +0.0ms  249 held              -177.3ms
                   new  measured  659+660   +0.0ms  266+267                 +0.0ms
       17  0.680s  old  held      669+670   +0.0ms  249 held              -217.3ms
                   new  measured  669+670   +0.0ms  270+271                 +0.0ms
       18  0.720s  old  measured  679+680   +0.0ms  249+279 across reset    -0.0ms
                   new  measured  679+680   +0.0ms  274+275                 +0.0ms
       19  0.760s  old  measured  689+690   +0.0ms  249+279 across reset    -0.0ms
                   new  measured  689+690   +0.0ms  278+279                 +0.0ms

    Time to regain sync, to within 2ms      old     new
    lens reset at 500ms                 330.0ms  10.0ms

    {totals.printed()}
    """
  expect camtrack("", input) == CommandResult { stdout }
}

test "a trim doesn't hide the time to regain sync" with scenarios {
  input = "delay 500ms\nlens reset at 5s\nlens trim 400ms\n"
  totals = Totals {
    measured: (235, 240),
    held: (5, 0),
    in_sync: (233, 240),
    across_reset: (2, 0),
    across_dropout: (2, 0),
  }

  stdout = """
    Frames that differ: 7 of 240

    Time to regain sync, to within 2ms      old     new
    lens reset at 5s                    316.7ms  25.0ms

    {totals.printed()}
    """
  expect camtrack("--summary", input) == CommandResult { stdout }
}

test "when a trim is lowered, the new tracker's held frames are listed" with scenarios {
  input = "length 800ms\nfps 25\ndelay 200ms\nlens trim 130ms\nlens trim at 400ms to 0s\n"
  totals = Totals { measured: (20, 17), held: (0, 3), in_sync: (20, 17), backward: (1, 0) }
  stdout = """
    Frames that differ: 3 of 20

    frame    time       result    position   error  lens            error
       10  0.400s  old  measured  599+600   +0.0ms  239+240        +0.0ms
                   new  held      599+600   +0.0ms  248+249 held  +90.0ms
       11  0.440s  old  measured  609+610   +0.0ms  243+244        +0.0ms
                   new  held      609+610   +0.0ms  248+249 held  +50.0ms
       12  0.480s  old  measured  619+620   +0.0ms  247+248        +0.0ms
                   new  held      619+620   +0.0ms  248+249 held  +10.0ms

    {totals.printed()}
    """
  expect camtrack("", input) == CommandResult { stdout }
}

test "too large a trim leaves a frame held or missing" with scenarios {
  input = "length 1s\nfps 25\ndelay 40ms\nlens trim at 400ms to 60ms\nlens trim at 800ms to 1s\n"
  totals = Totals { measured: (10, 10), held: (10, 10), missing: (5, 5), in_sync: (10, 10) }
  stdout = """
    Frames that differ: 0 of 25

    {totals.printed()}
    """
  expect camtrack("--summary", input) == CommandResult { stdout }
}

test "a bad trim is refused by its line" with scenarios {
  (input, problem) = each(
    ("length 2s\nlens trim -1ms\n", "line 2: expected a time such as 2ms, from 0s to 1s"),
    (
      "fps 25\nlength 2s\nposition trim at 1s to 1001ms\n",
      "line 3: expected a time such as 2ms, from 0s to 1s",
    ),
    ("lens trim at 2s to 20ms\nlength 2s\n", "line 1: this trim starts after the take has ended"),
  )
  expect camtrack("", input) == CommandResult { exit_code: 1, stderr: "camtrack: {problem}\n" }
}
