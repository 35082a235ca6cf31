// These tests run the real main, and the real Rust module, on a simulated machine.
import csv
import server/scenarios { CommandResult, run_command }
import ./helpers/cables { SoundSensor }
import ./helpers/logs { evenly_spaced }
import ./helpers/totals { Totals }

const short_take = "length 2s\nfps 10\nlens reset at 1s\n"
const short_take_file: List<(Str, [u8])> = [("short.take", short_take)]

// The old tracker throws away the first 290 ms of readings after the reset. This is the one report
// that has its totals written out.
const short_report = """
  Frames that differ: 2 of 20

  frame    time       result    position   error  lens         error
     11  1.100s  old  held      774+775   +0.0ms  299 held  -107.3ms
                 new  measured  774+775   +0.0ms  309+310     +0.0ms
     12  1.200s  old  held      799+800   +0.0ms  299 held  -207.3ms
                 new  measured  799+800   +0.0ms  319+320     +0.0ms

  Time to regain sync, to within 2ms      old      new
  lens reset at 1s                    300.0ms  100.0ms

  Frames                      old    new
  measured                     17     19
  held                          3      1
  missing                       0      0
  in sync                      17     19
  blended across a reset        0      0
  blended across a dropout      0      0
  moved backward                0      0
  worst measured error      0.0ms  0.0ms

  """

// Runs the command on a new machine that has these files.
pub fn camtrack(arguments: Str, input: Str = "", files: [(Str, [u8])] = []) -> CommandResult {
  var ended = CommandResult {}
  scenarios.run(main, autostart: false, files: files, () => {
    ended = run_command(arguments, input)
  })

  ended
}

test "a take is read from a file or from standard input" with scenarios {
  expect camtrack("short.take", files: short_take_file) == CommandResult { stdout: short_report }
  expect camtrack("", input: short_take) == CommandResult { stdout: short_report }
}

test "a summary leaves out only the list of frames" with scenarios {
  sections = short_report.split_text("\n\n").filter(section => not section.starts_with("frame "))
  expect camtrack("--summary short.take", files: short_take_file)
    == CommandResult { stdout: sections.join("\n\n") }
}

test "--csv prints a header, and two rows for each frame" with scenarios {
  expect camtrack("--csv short.take", files: short_take_file).stdout.lines().size == 41
}

// More than a hundred of its frames differ at any tolerance, and more at each stricter one.
const long_take = """
  length 8s
  fps 50
  position jitter 1ms
  lens rate 50
  lens jitter 6ms
  lens reset at 1s by 100ms
  lens reset at 4s by -150ms
  position dropout at 6s for 600ms
  """

// What the CSV says of one sensor on one frame. The time is in microseconds.
data Logged { mark: Text, first: Text, second: Text, time: Int? }

// Returns a list for each row of the CSV, with the position and then the lens.
fn read_log(text: Str) -> List<List<Logged>> {
  csv.rows(text, ',')[1..].map(cells => {
    [4, 15].map(at => Logged {
      mark: cells[at],
      first: cells[at + 1],
      second: cells[at + 2],
      time: cells[at + 4].replace(".", "").to_int(),
    })
  })
}

fn agree(old_sample: Logged, new_sample: Logged, tolerance: Duration) -> Bool {
  Logged { ..old_sample, time: new_sample.time } == new_sample
    and ((old_sample.time else 0) - (new_sample.time else 0)).abs() <= tolerance.micros()
}

test "the list has just the frames that differ in the CSV, at any tolerance" with scenarios {
  (option, tolerance) =
    each(("", 2ms), ("--tolerance 0s", 0s), ("--tolerance 500us", 500us), ("--tolerance 1h", 1h))
  log = read_log(camtrack("--csv", input: long_take).stdout)
  var expected = List<Int?>()
  for number, rows in log.chunks(2).list() {
    if [0, 1].any(sensor => not agree(rows[0][sensor], rows[1][sensor], tolerance)) {
      expected.push(number)
    }
  }

  sections = camtrack(option, input: long_take).stdout.split_text("\n\n").list()
  listed = sections[1].lines()[1..].chunks(2).map(lines => lines[0].words().first()?.to_int())
  expect listed == expected and listed.size > 100
  expect sections[0] == "Frames that differ: {expected.size} of 400"
}

test "the tolerance also decides what's in sync" with scenarios {
  // The old tracker's error takes 1.23 s to fall to 2 ms, and 0.73 s to fall to 10 ms.
  input = "length 3s\nfps 100\nlens reset at 1s by 100ms"
  lines = camtrack("--summary --tolerance 10ms", input).stdout
    .lines()
    .map(line => line.words().list().join(" "))
  expect lines.has("Time to regain sync, to within 10ms old new")
  expect lines.has("lens reset at 1s by 100ms 730.0ms 10.0ms")
  expect lines.has("in sync 227 299")
}

test "each mistake has its message and exit code" with scenarios {
  expect camtrack("", input: "fps 24\naction!") == CommandResult {
    exit_code: 1,
    stderr: "camtrack: line 2: this isn't a setting or an incident\n",
  }

  expect camtrack("x")
    == CommandResult { exit_code: 2, stderr: "camtrack: \"x\": no such file or folder\n" }
  expect camtrack("short.take --tolerance -1ms", files: short_take_file).exit_code == 2
  expect camtrack("short.take --summary --csv", files: short_take_file).exit_code == 2
}

// Checks what a recording prints, both with the take in a file and with it on standard input.
fn expect_played(options: Str, plan: Str, readings: Str, stdout: Str) {
  files: List<(Str, [u8])> = [("day.take", plan), ("stage.csv", readings)]
  expect camtrack("day.take --readings stage.csv {options}", files: files)
    == CommandResult { stdout }
  expect camtrack("--readings stage.csv {options}", input: plan, files: files)
    == CommandResult { stdout }
}

const csv_header = "frame,time,tracker,result,position_result,position_first,position_second,position_weight,position_time,x,y,z,pan,tilt,roll,lens_result,lens_first,lens_second,lens_weight,lens_time,focal_length,focus"

test "a recording's values are blended, and an infinite focus is printed as inf" with scenarios {
  readings = [
    "# A pan through 180, and a pull to infinity.",
    "position,7,0,1800000000.00,-0.01,100,-20,1700,178,10,1",
    "lens, 0, 2, 5.00, -0.02, 40, 2000",
    "lens, 1, 2, 5.04, 0.02, 50, inf  # far away",
    "",
    "position,8,0,1800000000.04,0.03,140,-20,1700,-178,14,1",
    "lens,2,2,5.08,0.06,60,inf",
    "position,9,0,1800000000.08,0.07,180,-20,1700,-174,18,1",
    "",
  ].join(each("\r\n", "\n", "\r"))
  rows = """
    0,0.000000,old,measured,measured,7,8,0.250000,0.000000,110.000,-20.000,1700.000,179.000,11.000,1.000,measured,0,1,0.500000,0.000000,45.000,4000.000
    0,0.000000,new,measured,measured,7,8,0.250000,0.000000,110.000,-20.000,1700.000,179.000,11.000,1.000,measured,0,1,0.500000,0.000000,45.000,4000.000
    1,0.040000,old,measured,measured,8,9,0.250000,0.040000,150.000,-20.000,1700.000,-177.000,15.000,1.000,measured,1,2,0.500000,0.040000,55.000,inf
    1,0.040000,new,measured,measured,8,9,0.250000,0.040000,150.000,-20.000,1700.000,-177.000,15.000,1.000,measured,1,2,0.500000,0.040000,55.000,inf
    2,0.080000,old,held,held,9,9,0.000000,0.070000,180.000,-20.000,1700.000,-174.000,18.000,1.000,held,2,2,0.000000,0.060000,60.000,inf
    2,0.080000,new,held,held,9,9,0.000000,0.070000,180.000,-20.000,1700.000,-174.000,18.000,1.000,held,2,2,0.000000,0.060000,60.000,inf

    """
  expect_played("--csv", "length 120ms\nfps 25\ndelay 40ms\n", readings, "{csv_header}\n{rows}")
}

test "a reading after the take's end changes the times, and a sensor with none is missing"
    with scenarios {
  readings = """
    position,0,0,10,-0.01,100,0,1700,0,0,0
    position,1,0,10.04,0.03,200,0,1700,0,0,0
    position,2,0,10.08,0.07,300,0,1700,0,0,0
    position,50,0,12,1.98,900,0,1700,0,0,0

    """
  rows = """
    0,0.000000,old,missing,measured,0,1,0.250000,-0.008010,125.000,0.000,1700.000,0.000,0.000,0.000,missing,,,,,,
    0,0.000000,new,missing,measured,0,1,0.250000,-0.008010,125.000,0.000,1700.000,0.000,0.000,0.000,missing,,,,,,
    1,0.040000,old,missing,measured,1,2,0.250000,0.031950,225.000,0.000,1700.000,0.000,0.000,0.000,missing,,,,,,
    1,0.040000,new,missing,measured,1,2,0.250000,0.031950,225.000,0.000,1700.000,0.000,0.000,0.000,missing,,,,,,

    """
  expect_played("--csv", "length 80ms\nfps 25\ndelay 40ms\n", readings, "{csv_header}\n{rows}")
}

test "a bad line is refused by its file and its number, however late it is" with scenarios {
  readings = """
    # The last reading is long after the take, and repeats a number.
    lens,5,0,1,0,50,3000
    position,5,0,1,0,0,0,1700,0,0,0
    lens,5,0,61,60,50,3000

    """
  expect camtrack("--readings stage.csv", input: "length 1s\n", files: [("stage.csv", readings)])
    == CommandResult {
      exit_code: 1,
      stderr: "camtrack: stage.csv: line 4: NUMBER must be above that of this sensor's previous reading\n",
    }

  expect camtrack("--readings x")
    == CommandResult { exit_code: 2, stderr: "camtrack: \"x\": no such file or folder\n" }
}

test "a take that describes the sensors can't be played from a recording" with scenarios {
  plan = "length 1s\nlens rate 100\n"
  problem = "line 2: with --readings, a take may give only length, fps, delay and trims\n"
  files: List<(Str, [u8])> = [("day.take", plan), ("stage.csv", "lens,5,0,1,0,50,3000\n")]
  expect camtrack("--readings stage.csv", input: plan, files: files)
    == CommandResult { exit_code: 1, stderr: "camtrack: {problem}" }
  expect camtrack("day.take --readings stage.csv", files: files)
    == CommandResult { exit_code: 1, stderr: "camtrack: day.take: {problem}" }
}

test "a recording's counted reset is listed, and the old tracker blends across it" with scenarios {
  lines = evenly_spaced(:position, 0, 11, stamp: 100s, arrival: -10ms)
    + evenly_spaced(:lens, 0, 2, stamp: 7s, arrival: -20ms)
    + evenly_spaced(:lens, 3, 12, stamp: 7.24s, arrival: 100ms, resets: 1)
  totals = Totals {
    measured: (10, 9),
    held: (0, 1),
    in_sync: (2, 9),
    across_reset: (4, 0),
    worst_error: ("113.9ms", "0.0ms"),
  }

  stdout = """
    Frames that differ: 8 of 10

    frame    time       result    position   error  lens                 error
        2  0.080s  old  measured  2+3       +0.0ms  2+3 across reset   -14.9ms
                   new  held      2+3       +0.0ms  2 held             -20.0ms
        3  0.120s  old  measured  3+4       +0.0ms  2+3 across reset   -44.6ms
                   new  measured  3+4       +0.0ms  3+4                 +0.0ms
        4  0.160s  old  measured  4+5       +0.0ms  2+3 across reset   -74.4ms
                   new  measured  4+5       +0.0ms  4+5                 +0.0ms
        5  0.200s  old  measured  5+6       +0.0ms  2+3 across reset  -104.2ms
                   new  measured  5+6       +0.0ms  5+6                 +0.0ms
        6  0.240s  old  measured  6+7       +0.0ms  3+4               -113.9ms
                   new  measured  6+7       +0.0ms  6+7                 +0.0ms
        7  0.280s  old  measured  7+8       +0.0ms  4+5               -110.0ms
                   new  measured  7+8       +0.0ms  7+8                 +0.0ms
        8  0.320s  old  measured  8+9       +0.0ms  5+6               -106.2ms
                   new  measured  8+9       +0.0ms  8+9                 +0.0ms
        9  0.360s  old  measured  9+10      +0.0ms  6+7               -102.6ms
                   new  measured  9+10      +0.0ms  9+10                +0.0ms

    Time to regain sync, to within 2ms    old     new
    lens reset at 100ms                 never  20.0ms

    {totals.printed()}
    """
  expect_played("", "length 400ms\nfps 25\ndelay 40ms\n", logs.text_of(lines), stdout)
}

test "a stamp that goes back is a reset in the report too" with scenarios {
  lines = evenly_spaced(:position, 0, 11, stamp: 100s, arrival: -10ms)
    + evenly_spaced(:lens, 0, 2, stamp: 7s, arrival: -20ms)
    + evenly_spaced(:lens, 3, 12, stamp: 0s, arrival: 100ms)
  totals = Totals { measured: (2, 9), held: (8, 1), in_sync: (2, 9) }
  stdout = """
    Frames that differ: 7 of 10

    Time to regain sync, to within 2ms    old     new
    lens reset at 100ms                 never  20.0ms

    {totals.printed()}
    """
  expect_played("--summary", "length 400ms\nfps 25\ndelay 40ms\n", logs.text_of(lines), stdout)
}

test "a recording's dropout and stall each have a row" with scenarios {
  lines = evenly_spaced(:position, 0, 2, stamp: 100s, arrival: -20ms)
    + evenly_spaced(:position, 6, 8, stamp: 100.24s, arrival: 220ms)
    + evenly_spaced(:position, 11, 23, stamp: 100.44s, arrival: 420ms)
    + evenly_spaced(:lens, 0, 1, stamp: 7s, arrival: -20ms)
    + evenly_spaced(:lens, 2, 23, stamp: 7.08s, arrival: 60ms, stalled_until: 260ms)
  totals = Totals {
    measured: (15, 15),
    held: (7, 7),
    in_sync: (1, 15),
    across_dropout: (1, 0),
    worst_error: ("17.2ms", "0.0ms"),
  }

  stdout = """
    Frames that differ: 17 of 22

    Time to regain sync, to within 5ms      old      new
    position dropout at 60ms for 160ms  180.0ms  180.0ms
    lens stall at 60.04ms for 199.96ms    never   20.0ms

    {totals.printed()}
    """
  expect_played(
    "--summary --tolerance 5ms",
    "length 880ms\nfps 25\ndelay 40ms\n",
    logs.text_of(lines),
    stdout,
  )
}

test "two resets in one burst are lowered to the same time" with scenarios {
  lines = evenly_spaced(:position, 0, 15, stamp: 100s, arrival: -10ms)
    + evenly_spaced(:lens, 0, 3, stamp: 7s, arrival: -20ms)
    + evenly_spaced(:lens, 4, 5, stamp: 8.16s, arrival: 140ms, resets: 1, stalled_until: 300ms)
    + evenly_spaced(:lens, 6, 15, stamp: 9.24s, arrival: 220ms, resets: 2, stalled_until: 300ms)
  totals = Totals { measured: (3, 9), held: (11, 5), in_sync: (3, 9) }
  stdout = """
    Frames that differ: 6 of 14

    Time to regain sync, to within 2ms    old     new
    lens reset at 220.08ms              never  99.9ms
    lens reset at 220.08ms              never  99.9ms

    {totals.printed()}
    """
  expect_played("--summary", "length 560ms\nfps 25\ndelay 40ms\n", logs.text_of(lines), stdout)
}

// Each position arrives 10 ms after it's taken, and each lens reading 35 ms after.
const late_readings = """
  position,0,0,99.92,-0.07,-80,0,1700,10,0,0
  position,1,0,99.96,-0.03,-40,0,1700,10,0,0
  position,2,0,100,0.01,0,0,1700,10,0,0
  position,3,0,100.04,0.05,40,0,1700,10,0,0
  position,4,0,100.08,0.09,80,0,1700,10,0,0
  position,5,0,100.12,0.13,120,0,1700,10,0,0
  position,6,0,100.16,0.17,160,0,1700,10,0,0
  position,7,0,100.2,0.21,200,0,1700,10,0,0
  position,8,0,100.24,0.25,240,0,1700,10,0,0
  position,9,0,100.28,0.29,280,0,1700,10,0,0
  lens,0,0,6.9,-0.065,40,3000
  lens,1,0,6.95,-0.015,45,3000
  lens,2,0,7,0.035,50,3000
  lens,3,0,7.05,0.085,55,3000
  lens,4,0,7.1,0.135,60,3000
  lens,5,0,7.15,0.185,65,3000
  lens,6,0,7.2,0.235,70,3000
  lens,7,0,7.25,0.285,75,3000
  lens,8,0,7.3,0.335,80,3000
  """

test "trims take out a recording's fixed delays" with scenarios {
  plan = "length 120ms\nfps 25\ndelay 100ms\nposition trim 10ms\nlens trim 35ms\n"
  rows = """
    0,0.000000,old,measured,measured,2,3,0.000000,0.010000,0.000,0.000,1700.000,10.000,0.000,0.000,measured,2,3,0.000000,0.035000,50.000,3000.000
    0,0.000000,new,measured,measured,2,3,0.000000,0.010000,0.000,0.000,1700.000,10.000,0.000,0.000,measured,2,3,0.000000,0.035000,50.000,3000.000
    1,0.040000,old,measured,measured,3,4,0.000000,0.050000,40.000,0.000,1700.000,10.000,0.000,0.000,measured,2,3,0.800000,0.075000,54.000,3000.000
    1,0.040000,new,measured,measured,3,4,0.000000,0.050000,40.000,0.000,1700.000,10.000,0.000,0.000,measured,2,3,0.800000,0.075000,54.000,3000.000
    2,0.080000,old,measured,measured,4,5,0.000000,0.090000,80.000,0.000,1700.000,10.000,0.000,0.000,measured,3,4,0.600000,0.115000,58.000,3000.000
    2,0.080000,new,measured,measured,4,5,0.000000,0.090000,80.000,0.000,1700.000,10.000,0.000,0.000,measured,3,4,0.600000,0.115000,58.000,3000.000

    """
  expect_played("--csv", plan, late_readings, "{csv_header}\n{rows}")
}

test "trims may come in any order, and of two for one time the later line counts" with scenarios {
  plan = """
    length 200ms
    fps 25
    delay 100ms
    lens trim at 120.001ms to 25ms
    lens trim at 80ms to 5ms
    lens trim at 0s to 15ms
    lens trim 10ms
    lens trim at 80ms to 35ms
    """
  rows = """
    0,0.000000,old,measured,measured,1,2,0.750000,0.000000,-10.000,0.000,1700.000,10.000,0.000,0.000,measured,1,2,0.500000,0.010000,47.500,3000.000
    0,0.000000,new,measured,measured,1,2,0.750000,0.000000,-10.000,0.000,1700.000,10.000,0.000,0.000,measured,1,2,0.500000,0.010000,47.500,3000.000
    1,0.040000,old,measured,measured,2,3,0.750000,0.040000,30.000,0.000,1700.000,10.000,0.000,0.000,measured,2,3,0.300000,0.050000,51.500,3000.000
    1,0.040000,new,measured,measured,2,3,0.750000,0.040000,30.000,0.000,1700.000,10.000,0.000,0.000,measured,2,3,0.300000,0.050000,51.500,3000.000
    2,0.080000,old,measured,measured,3,4,0.750000,0.080000,70.000,0.000,1700.000,10.000,0.000,0.000,measured,3,4,0.600000,0.115000,58.000,3000.000
    2,0.080000,new,measured,measured,3,4,0.750000,0.080000,70.000,0.000,1700.000,10.000,0.000,0.000,measured,3,4,0.600000,0.115000,58.000,3000.000
    3,0.120000,old,measured,measured,4,5,0.750000,0.120000,110.000,0.000,1700.000,10.000,0.000,0.000,measured,4,5,0.400000,0.155000,62.000,3000.000
    3,0.120000,new,measured,measured,4,5,0.750000,0.120000,110.000,0.000,1700.000,10.000,0.000,0.000,measured,4,5,0.400000,0.155000,62.000,3000.000
    4,0.160000,old,measured,measured,5,6,0.750000,0.160000,150.000,0.000,1700.000,10.000,0.000,0.000,measured,5,6,0.000000,0.185000,65.000,3000.000
    4,0.160000,new,measured,measured,5,6,0.750000,0.160000,150.000,0.000,1700.000,10.000,0.000,0.000,measured,5,6,0.000000,0.185000,65.000,3000.000

    """
  expect_played("--csv", plan, late_readings, "{csv_header}\n{rows}")
}

test "errors and sync are measured from the aim" with scenarios {
  plan = "length 200ms\nfps 25\ndelay 100ms\nposition trim 10ms\nlens trim 35ms\n"
  totals = Totals { measured: (5, 5), in_sync: (5, 5) }
  stdout = """
    Frames that differ: 0 of 5

    {totals.printed()}
    """
  expect_played("", plan, late_readings, stdout)
}

test "a trim gets no row, frames are listed by exposures, and recoveries go by aims"
    with scenarios {
  input = """
    length 1.5s
    fps 25
    delay 80ms
    lens trim 30ms
    position trim at 1s to 12ms
    lens reset at 500ms
    """
  totals = Totals {
    measured: (32, 38),
    held: (6, 0),
    in_sync: (30, 38),
    across_reset: (2, 0),
    across_dropout: (2, 0),
  }

  stdout = """
    Frames that differ: 8 of 38

    frame    time       result    position   error  lens                     error
       12  0.480s  old  held      619+620   +0.0ms  249 held               -17.3ms
                   new  measured  619+620   +0.0ms  250+251                 +0.0ms
       13  0.520s  old  held      629+630   +0.0ms  249 held               -57.3ms
                   new  measured  629+630   +0.0ms  254+255                 +0.0ms
       14  0.560s  old  held      639+640   +0.0ms  249 held               -97.3ms
                   new  measured  639+640   +0.0ms  258+259                 +0.0ms
       15  0.600s  old  held      649+650   +0.0ms  249 held              -137.3ms
                   new  measured  649+650   +0.0ms  262+263                 +0.0ms
       16  0.640s  old  held      659+660   +0.0ms  249 held              -177.3ms
                   new  measured  659+660   +0.0ms  266+267                 +0.0ms
       17  0.680s  old  held      669+670   +0.0ms  249 held              -217.3ms
                   new  measured  669+670   +0.0ms  270+271                 +0.0ms
       18  0.720s  old  measured  679+680   +0.0ms  249+279 across reset    -0.0ms
                   new  measured  679+680   +0.0ms  274+275                 +0.0ms
       19  0.760s  old  measured  689+690   +0.0ms  249+279 across reset    -0.0ms
                   new  measured  689+690   +0.0ms  278+279                 +0.0ms

    Time to regain sync, to within 2ms      old     new
    lens reset at 500ms                 330.0ms  10.0ms

    {totals.printed()}
    """
  expect camtrack("", input) == CommandResult { stdout }
}

test "too large a trim leaves a frame held or missing" with scenarios {
  input = "length 1s\nfps 25\ndelay 40ms\nlens trim at 400ms to 60ms\nlens trim at 800ms to 1s\n"
  totals = Totals { measured: (10, 10), held: (10, 10), missing: (5, 5), in_sync: (10, 10) }
  stdout = """
    Frames that differ: 0 of 25

    {totals.printed()}
    """
  expect camtrack("--summary", input) == CommandResult { stdout }
}

test "a bad trim is refused by its line" with scenarios {
  (input, problem) = each(
    ("length 2s\nlens trim -1ms\n", "line 2: expected a time such as 2ms, from 0s to 1s"),
    (
      "fps 25\nlength 2s\nposition trim at 1s to 1001ms\n",
      "line 3: expected a time such as 2ms, from 0s to 1s",
    ),
    ("lens trim at 2s to 20ms\nlength 2s\n", "line 1: this trim starts after the take has ended"),
  )
  expect camtrack("", input) == CommandResult { exit_code: 1, stderr: "camtrack: {problem}\n" }
}

test "a second recording is refused, however it's written" with scenarios {
  command = each(
    "--readings position.csv --readings lens.csv",
    "--readings=position.csv --csv --readings=lens.csv",
    "--readings lens.csv --readings lens.csv",
    "--readings missing.csv --readings position.csv --summary --readings lens.csv",
  )
  positions = logs.text_of(evenly_spaced(:position, 0, 4, stamp: 99.95s, arrival: -50ms))
  lenses = logs.text_of(evenly_spaced(:lens, 0, 4, stamp: 99.95s, arrival: -50ms))
  files: List<(Str, [u8])> = [("position.csv", positions), ("lens.csv", lenses)]
  refused = camtrack(command, input: "length 80ms\nfps 25\n", files: files)
  expect refused.exit_code == 2 and refused.stdout == ""
  expect refused.stderr.starts_with("camtrack: --readings can be given only once")
}

test "of two tolerances, the later one counts" with scenarios {
  expect camtrack("short.take --tolerance 1h --tolerance 2ms", files: short_take_file)
    == CommandResult { stdout: short_report }
}

test "a trim doesn't hide the time to regain sync" with scenarios {
  input = "delay 500ms\nlens reset at 5s\nlens trim 400ms\n"
  totals = Totals {
    measured: (235, 240),
    held: (5, 0),
    in_sync: (233, 240),
    across_reset: (2, 0),
    across_dropout: (2, 0),
  }

  stdout = """
    Frames that differ: 7 of 240

    Time to regain sync, to within 2ms      old     new
    lens reset at 5s                    316.7ms  25.0ms

    {totals.printed()}
    """
  expect camtrack("--summary", input) == CommandResult { stdout }
}

test "a sensor that dies has a row, and so has a dropout that began before zero" with scenarios {
  lines = evenly_spaced(:position, 0, 2, stamp: 99.87s, arrival: -130ms)
    + evenly_spaced(:position, 8, 30, stamp: 100.19s, arrival: 190ms)
    + evenly_spaced(:lens, 0, 14, stamp: 99.94s, arrival: -60ms)
  totals = Totals {
    measured: (9, 8),
    held: (16, 11),
    missing: (0, 6),
    in_sync: (8, 8),
    across_dropout: (1, 0),
  }

  stdout = """
    Frames that differ: 7 of 25

    Time to regain sync, to within 2ms     old     new
    position dropout at 0s for 190ms    10.0ms  10.0ms
    lens dropout at 500ms for 500ms      never   never

    {totals.printed()}
    """
  expect_played("--summary", "length 1s\nfps 25\ndelay 40ms\n", logs.text_of(lines), stdout)
}

test "a sensor that starts late has a row, and so has one with no readings" with scenarios {
  lines = evenly_spaced(:position, 0, 12, stamp: 100.27s, arrival: 270ms)
  totals = Totals { missing: (25, 25) }
  stdout = """
    Frames that differ: 1 of 25

    Time to regain sync, to within 2ms     old     new
    position dropout at 0s for 270ms    10.0ms  10.0ms
    lens dropout at 0s for 1s            never   never

    {totals.printed()}
    """
  expect_played("--summary", "length 1s\nfps 25\ndelay 40ms\n", logs.text_of(lines), stdout)
}

test "a lens that sends two readings in each packet is used" with scenarios {
  lens = SoundSensor { start: -603ms, interval: 10ms, count: 106 }
  lines = evenly_spaced(:position, 0, 12, stamp: 99.95s, arrival: -50ms)
    + lens.lines(cables.in_packets(lens.times(), 20ms, phase: -593ms))
  totals = Totals { measured: (10, 10), in_sync: (0, 10), worst_error: ("5.8ms", "0.0ms") }
  stdout = """
    Frames that differ: 10 of 10

    {totals.printed()}
    """
  expect_played("--summary", "length 400ms\nfps 25\ndelay 40ms\n", logs.text_of(lines), stdout)
}

test "readings that are collected every 16 ms are used, after a reset too" with scenarios {
  position = SoundSensor {
    sensor: :position,
    start: -803ms,
    interval: 10ms,
    count: 681,
    reset: 200ms,
  }

  lens = SoundSensor { start: -150ms, interval: 200ms, count: 32 }
  lines = position.lines(cables.in_packets(position.times(), 16ms, phase: -803ms))
    + lens.lines(lens.times())
  totals = Totals { measured: (6, 6), in_sync: (0, 6), worst_error: ("7.9ms", "0.0ms") }
  stdout = """
    Frames that differ: 6 of 6

    Time to regain sync, to within 2ms    old      new
    position reset at 207.03ms          never  793.0ms

    {totals.printed()}
    """
  expect_played("--summary", "length 6s\nfps 1\ndelay 200ms\n", logs.text_of(lines), stdout)
}

test "no frame is measured from a backlog that follows a reset" with scenarios {
  lens = SoundSensor { start: -105ms, interval: 10ms, count: 291, reset: 200ms }
  lines = evenly_spaced(:position, 0, 53, stamp: 99.95s, arrival: -50ms)
    + lens.lines(cables.drained(lens.times(), 6ms, [(200ms, 1203ms)]))
  totals = Totals {
    measured: (21, 5),
    held: (13, 7),
    missing: (16, 38),
    in_sync: (5, 5),
    across_reset: (1, 0),
    across_dropout: (1, 0),
    worst_error: ("879.3ms", "0.0ms"),
  }

  stdout = """
    Frames that differ: 22 of 50

    Time to regain sync, to within 2ms    old    new
    lens reset at 207.5ms               never  never
    lens stall at 207.5ms for 2.3395s   never  never

    {totals.printed()}
    """
  expect_played("--summary", "length 2s\nfps 25\ndelay 40ms\n", logs.text_of(lines), stdout)
}

test "a slower lens is measured again once its backlog has drained" with scenarios {
  position = SoundSensor { sensor: :position, start: -170ms, interval: 100ms, count: 83 }
  lens = SoundSensor { start: -110ms, interval: 40ms, count: 203, reset: 300ms }
  lines = position.lines(position.times())
    + lens.lines(cables.drained(lens.times(), 24ms, [(300ms, 1198ms)]))
  totals = Totals {
    measured: (6, 6),
    held: (1, 0),
    missing: (1, 2),
    in_sync: (5, 6),
    worst_error: ("400.5ms", "0.0ms"),
  }

  stdout = """
    Frames that differ: 2 of 8

    Time to regain sync, to within 2ms    old       new
    lens reset at 332.2ms               never  2667.8ms
    lens stall at 332.2ms for 1.9938s   never   674.0ms

    {totals.printed()}
    """
  expect_played("--summary", "length 8s\nfps 1\ndelay 40ms\n", logs.text_of(lines), stdout)
}
