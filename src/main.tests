// These tests run the real main, and the real Rust module, on a simulated machine. This file has
// the command line and simulated takes. The main_*.tests files have the rest, and use its helpers.
import csv
import server/scenarios { CommandResult, run_command }
import ./helpers/logs { evenly_spaced }
import ./helpers/totals { Totals }

// Runs the command on a new machine that has these files.
pub fn camtrack(arguments: Str, input: Str = "", files: [(Str, [u8])] = []) -> CommandResult {
  var ended = CommandResult {}
  scenarios.run(main, autostart: false, files: files, () => {
    ended = run_command(arguments, input)
  })

  ended
}

// Checks what a recording prints, both with the take in a file and with it on standard input.
pub fn expect_played(options: Str, plan: Str, readings: Str, stdout: Str) {
  files: List<(Str, [u8])> = [("day.take", plan), ("stage.csv", readings)]
  expect camtrack("day.take --readings stage.csv {options}", files: files)
    == CommandResult { stdout }
  expect camtrack("--readings stage.csv {options}", input: plan, files: files)
    == CommandResult { stdout }
}

pub const csv_header = "frame,time,tracker,result,position_result,position_first,position_second,position_weight,position_time,x,y,z,pan,tilt,roll,lens_result,lens_first,lens_second,lens_weight,lens_time,focal_length,focus"

const short_take = "length 2s\nfps 10\nlens reset at 1s\n"
const short_take_file: List<(Str, [u8])> = [("short.take", short_take)]

// The old tracker throws away the first 290 ms of readings after the reset. This is the one report
// that has its totals written out.
const short_report = """
  Frames that differ: 2 of 20

  frame    time       result    position   error  lens         error
     11  1.100s  old  held      774+775   +0.0ms  299 held  -107.3ms
                 new  measured  774+775   +0.0ms  309+310     +0.0ms
     12  1.200s  old  held      799+800   +0.0ms  299 held  -207.3ms
                 new  measured  799+800   +0.0ms  319+320     +0.0ms

  Time to regain sync, to within 2ms      old      new
  lens reset at 1s                    300.0ms  100.0ms

  Frames                      old    new
  measured                     17     19
  held                          3      1
  missing                       0      0
  in sync                      17     19
  blended across a reset        0      0
  blended across a dropout      0      0
  moved backward                0      0
  worst measured error      0.0ms  0.0ms

  """

test "a take is read from a file or from standard input" with scenarios {
  expect camtrack("short.take", files: short_take_file) == CommandResult { stdout: short_report }
  expect camtrack("", input: short_take) == CommandResult { stdout: short_report }
}

test "a summary leaves out only the list of frames" with scenarios {
  sections = short_report.split_text("\n\n").filter(section => not section.starts_with("frame "))
  expect camtrack("--summary short.take", files: short_take_file)
    == CommandResult { stdout: sections.join("\n\n") }
}

test "--csv prints a header, and two rows for each frame" with scenarios {
  expect camtrack("--csv short.take", files: short_take_file).stdout.lines().size == 41
}

test "the CSV has each tracker's readings, times and values, under drift, jitter and loss"
    with scenarios {
  input = """
    length 125ms
    fps 23.976
    seed 7
    position drift 800
    position jitter 3ms
    lens rate 50
    lens drift -120
    lens loss 30

    """
  rows = """
    0,0.000000,old,measured,measured,499,500,0.320525,-0.001513,-1.728,-1.521,1699.708,169.946,-0.013,-0.006,measured,99,100,0.266959,0.000088,50.001,3000.074
    0,0.000000,new,measured,measured,499,500,0.667250,-0.000127,-0.145,-0.128,1699.975,169.995,-0.001,-0.001,measured,99,100,0.262350,-0.000004,50.000,2999.930
    1,0.041708,old,measured,measured,509,510,0.756429,0.040197,45.917,40.394,1707.771,171.443,0.337,0.168,measured,101,102,0.352047,0.041795,50.386,3065.553
    1,0.041708,new,measured,measured,510,511,0.084250,0.041508,47.414,41.709,1708.024,171.490,0.348,0.174,measured,101,102,0.347500,0.041704,50.385,3065.411
    2,0.083416,old,measured,measured,520,521,0.179532,0.081856,93.479,82.146,1715.821,172.936,0.685,0.341,measured,103,104,0.437184,0.083502,50.771,3130.914
    2,0.083416,new,measured,measured,520,521,0.501250,0.083142,94.946,83.432,1716.070,172.982,0.696,0.347,measured,103,104,0.432800,0.083415,50.771,3130.777

    """
  expect camtrack("--csv", input) == CommandResult { stdout: "{csv_header}\n{rows}" }
}

test "a take's incidents are listed in the order of their lines, and its later fps counts"
    with scenarios {
  plan = """
    fps 25
    length 3s
    lens reset at 2s by -8ms
    position stall at 1.2s for 200ms
    lens dropout at 200ms for 500ms
    fps 10  # the later counts

    """
  totals = Totals {
    measured: (23, 21),
    held: (7, 6),
    missing: (0, 3),
    in_sync: (12, 21),
    across_dropout: (1, 0),
    worst_error: ("79.7ms", "0.0ms"),
  }

  stdout = """
    Frames that differ: 13 of 30

    frame    time       result    position     error  lens                       error
        5  0.500s  old  held      624+625     +0.0ms  219 held                -307.3ms
                   new  missing   624+625     +0.0ms  missing
        6  0.600s  old  held      649+650     +0.0ms  219 held                -407.3ms
                   new  missing   649+650     +0.0ms  missing
        7  0.700s  old  measured  674+675     +0.0ms  219+270 across dropout    -0.0ms
                   new  missing   674+675     +0.0ms  missing
       14  1.400s  old  measured  829+830    -79.7ms  339+340                   +0.0ms
                   new  measured  849+850     +0.0ms  339+340                   +0.0ms
       15  1.500s  old  measured  865+866    -34.6ms  349+350                   +0.0ms
                   new  measured  874+875     +0.0ms  349+350                   +0.0ms
       16  1.600s  old  measured  895+896    -13.2ms  359+360                   +0.0ms
                   new  measured  899+900     +0.0ms  359+360                   +0.0ms
       17  1.700s  old  measured  922+923     -5.6ms  369+370                   +0.0ms
                   new  measured  924+925     +0.0ms  369+370                   +0.0ms
       18  1.800s  old  measured  948+949     -2.5ms  379+380                   +0.0ms
                   new  measured  949+950     +0.0ms  379+380                   +0.0ms
       20  2.000s  old  measured  999+1000    -0.5ms  400+401                   +7.6ms
                   new  held      999+1000    +0.0ms  399 held                  -7.3ms
       21  2.100s  old  measured  1024+1025   -0.2ms  410+411                   +5.6ms
                   new  measured  1024+1025   +0.0ms  409+410                   +0.0ms
       22  2.200s  old  measured  1049+1050   -0.1ms  420+421                   +4.1ms
                   new  measured  1049+1050   +0.0ms  419+420                   +0.0ms
       23  2.300s  old  measured  1074+1075   -0.0ms  430+431                   +3.0ms
                   new  measured  1074+1075   +0.0ms  429+430                   +0.0ms
       24  2.400s  old  measured  1099+1100   -0.0ms  439+440                   +2.2ms
                   new  measured  1099+1100   +0.0ms  439+440                   +0.0ms

    Time to regain sync, to within 2ms      old      new
    lens reset at 2s by -8ms            500.0ms  100.0ms
    position stall at 1.2s for 200ms    500.0ms    0.0ms
    lens dropout at 200ms for 500ms     100.0ms  100.0ms

    {totals.printed()}
    """
  expect camtrack("day.take", files: [("day.take", plan)]) == CommandResult { stdout }
}

test "the tolerance also decides what's in sync" with scenarios {
  // The old tracker's error takes 1.23 s to fall to 2 ms, and 0.73 s to fall to 10 ms.
  input = "length 3s\nfps 100\nlens reset at 1s by 100ms"
  lines = camtrack("--summary --tolerance 10ms", input).stdout
    .lines()
    .map(line => line.words().list().join(" "))
  expect lines.has("Time to regain sync, to within 10ms old new")
  expect lines.has("lens reset at 1s by 100ms 730.0ms 10.0ms")
  expect lines.has("in sync 227 299")
}

test "of two tolerances, the later one counts" with scenarios {
  expect camtrack("short.take --tolerance 1h --tolerance 2ms", files: short_take_file)
    == CommandResult { stdout: short_report }
}

test "of two tolerances, the later one also decides what's in sync" with scenarios {
  input = "length 3s\nfps 50\nlens reset at 1s by 100ms\n"
  totals = Totals {
    measured: (150, 149),
    held: (0, 1),
    in_sync: (113, 149),
    across_reset: (5, 0),
    worst_error: ("96.7ms", "0.0ms"),
  }

  stdout = """
    Frames that differ: 42 of 150

    Time to regain sync, to within 10ms      old     new
    lens reset at 1s by 100ms            740.0ms  20.0ms

    {totals.printed()}
    """
  expect camtrack("--summary --tolerance 1h --tolerance 10ms", input) == CommandResult { stdout }
}

test "each mistake has its message and exit code" with scenarios {
  expect camtrack("", input: "fps 24\naction!") == CommandResult {
    exit_code: 1,
    stderr: "camtrack: line 2: this isn't a setting or an incident\n",
  }

  expect camtrack("x")
    == CommandResult { exit_code: 2, stderr: "camtrack: \"x\": no such file or folder\n" }
  expect camtrack("short.take --tolerance -1ms", files: short_take_file).exit_code == 2
  expect camtrack("short.take --summary --csv", files: short_take_file).exit_code == 2
}

test "the first line that starts too late is named, however the lines end" with scenarios {
  input = "lens trim 1ms\rlens reset at 3s\r\nlens trim at 2s to 0s\nlength 2s\n"
  stderr = "camtrack: line 2: this incident starts after the take has ended\n"
  expect camtrack("", input) == CommandResult { exit_code: 1, stderr }
}

test "a summary can't be printed as CSV" with scenarios {
  refused = camtrack("--summary --csv", input: "length 1s\n")
  expect refused.exit_code == 2 and refused.stdout == "" and refused.stderr.contains("--csv")
}

test "a second recording is refused, however it's written" with scenarios {
  command = each(
    "--readings position.csv --readings lens.csv",
    "--readings=position.csv --csv --readings=lens.csv",
    "--readings lens.csv --readings lens.csv",
    "--readings missing.csv --readings position.csv --summary --readings lens.csv",
  )
  positions = logs.text_of(evenly_spaced(:position, 0, 4, stamp: 99.95s, arrival: -50ms))
  lenses = logs.text_of(evenly_spaced(:lens, 0, 4, stamp: 99.95s, arrival: -50ms))
  files: List<(Str, [u8])> = [("position.csv", positions), ("lens.csv", lenses)]
  refused = camtrack(command, input: "length 80ms\nfps 25\n", files: files)
  expect refused.exit_code == 2 and refused.stdout == ""
  expect refused.stderr.starts_with("camtrack: --readings can be given only once")
}

// More than a hundred of its frames differ at any tolerance, and more at each stricter one.
const long_take = """
  length 8s
  fps 50
  position jitter 1ms
  lens rate 50
  lens jitter 6ms
  lens reset at 1s by 100ms
  lens reset at 4s by -150ms
  position dropout at 6s for 600ms
  """

// What the CSV says of one sensor on one frame. The time is in microseconds.
data Logged { mark: Text, first: Text, second: Text, time: Int? }

// Returns a list for each row of the CSV, with the position and then the lens.
fn read_log(text: Str) -> List<List<Logged>> {
  csv.rows(text, ',')[1..].map(cells => {
    [4, 15].map(at => Logged {
      mark: cells[at],
      first: cells[at + 1],
      second: cells[at + 2],
      time: cells[at + 4].replace(".", "").to_int(),
    })
  })
}

fn agree(old_sample: Logged, new_sample: Logged, tolerance: Duration) -> Bool {
  Logged { ..old_sample, time: new_sample.time } == new_sample
    and ((old_sample.time else 0) - (new_sample.time else 0)).abs() <= tolerance.micros()
}

test "the list has just the frames that differ in the CSV, at any tolerance" with scenarios {
  (option, tolerance) =
    each(("", 2ms), ("--tolerance 0s", 0s), ("--tolerance 500us", 500us), ("--tolerance 1h", 1h))
  log = read_log(camtrack("--csv", input: long_take).stdout)
  var expected = List<Int?>()
  for number, rows in log.chunks(2).list() {
    if [0, 1].any(sensor => not agree(rows[0][sensor], rows[1][sensor], tolerance)) {
      expected.push(number)
    }
  }

  sections = camtrack(option, input: long_take).stdout.split_text("\n\n").list()
  listed = sections[1].lines()[1..].chunks(2).map(lines => lines[0].words().first()?.to_int())
  expect listed == expected and listed.size > 100
  expect sections[0] == "Frames that differ: {expected.size} of 400"
}
