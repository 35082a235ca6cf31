// These tests run the real main, and the real Rust module, on a simulated machine. This file has
// the command line and simulated takes. The main_*.tests files have the rest, and use its helpers.
import csv
import server/scenarios { CommandResult, run_command }
import ./helpers/logs { evenly_spaced }

// Runs the command on a new machine that has these files.
pub fn camtrack(arguments: Str, input: Str = "", files: [(Str, [u8])] = []) -> CommandResult {
  var ended = CommandResult {}
  scenarios.run(main, autostart: false, files: files, () => {
    ended = run_command(arguments, input)
  })

  ended
}

// Checks what a recording prints, both with the take in a file and with it on standard input.
pub fn expect_played(options: Str, plan: Str, readings: Str, stdout: Str) {
  files: List<(Str, [u8])> = [("day.take", plan), ("stage.csv", readings)]
  expect camtrack("day.take --readings stage.csv {options}", files: files)
    == CommandResult { stdout }
  expect camtrack("--readings stage.csv {options}", input: plan, files: files)
    == CommandResult { stdout }
}

pub const csv_header = "frame,time,tracker,result,position_result,position_first,position_second,position_weight,position_time,x,y,z,pan,tilt,roll,lens_result,lens_first,lens_second,lens_weight,lens_time,focal_length,focus"

const short_take = "length 2s\nfps 10\nlens reset at 1s\n"
const short_take_file: List<(Str, [u8])> = [("short.take", short_take)]

// The old tracker throws away the first 290 ms of readings after the reset. This is the one report
// that has its totals written out.
const short_report = """
  Frames that differ: 2 of 20

  frame    time       result    position   error  lens         error
     11  1.100s  old  held      774+775   +0.0ms  299 held  -107.3ms
                 new  measured  774+775   +0.0ms  309+310     +0.0ms
     12  1.200s  old  held      799+800   +0.0ms  299 held  -207.3ms
                 new  measured  799+800   +0.0ms  319+320     +0.0ms

  Time to regain sync, to within 2ms      old      new
  lens reset at 1s                    300.0ms  100.0ms

  Frames                      old    new
  measured                     17     19
  held                          3      1
  missing                       0      0
  in sync                      17     19
  blended across a reset        0      0
  blended across a dropout      0      0
  moved backward                0      0
  worst measured error      0.0ms  0.0ms

  """

test "a take is read from a file or from standard input" with scenarios {
  expect camtrack("short.take", files: short_take_file) == CommandResult { stdout: short_report }
  expect camtrack("", input: short_take) == CommandResult { stdout: short_report }
}

test "a summary leaves out only the list of frames" with scenarios {
  sections = short_report.split_text("\n\n").filter(section => not section.starts_with("frame "))
  expect camtrack("--summary short.take", files: short_take_file)
    == CommandResult { stdout: sections.join("\n\n") }
}

test "--csv prints a header, and two rows for each frame" with scenarios {
  expect camtrack("--csv short.take", files: short_take_file).stdout.lines().size == 41
}

test "the tolerance also decides what's in sync" with scenarios {
  // The old tracker's error takes 1.23 s to fall to 2 ms, and 0.73 s to fall to 10 ms.
  input = "length 3s\nfps 100\nlens reset at 1s by 100ms"
  lines = camtrack("--summary --tolerance 10ms", input).stdout
    .lines()
    .map(line => line.words().list().join(" "))
  expect lines.has("Time to regain sync, to within 10ms old new")
  expect lines.has("lens reset at 1s by 100ms 730.0ms 10.0ms")
  expect lines.has("in sync 227 299")
}

test "of two tolerances, the later one counts" with scenarios {
  expect camtrack("short.take --tolerance 1h --tolerance 2ms", files: short_take_file)
    == CommandResult { stdout: short_report }
}

test "each mistake has its message and exit code" with scenarios {
  expect camtrack("", input: "fps 24\naction!") == CommandResult {
    exit_code: 1,
    stderr: "camtrack: line 2: this isn't a setting or an incident\n",
  }

  expect camtrack("x")
    == CommandResult { exit_code: 2, stderr: "camtrack: \"x\": no such file or folder\n" }
  expect camtrack("short.take --tolerance -1ms", files: short_take_file).exit_code == 2
  expect camtrack("short.take --summary --csv", files: short_take_file).exit_code == 2
}

test "a second recording is refused, however it's written" with scenarios {
  command = each(
    "--readings position.csv --readings lens.csv",
    "--readings=position.csv --csv --readings=lens.csv",
    "--readings lens.csv --readings lens.csv",
    "--readings missing.csv --readings position.csv --summary --readings lens.csv",
  )
  positions = logs.text_of(evenly_spaced(:position, 0, 4, stamp: 99.95s, arrival: -50ms))
  lenses = logs.text_of(evenly_spaced(:lens, 0, 4, stamp: 99.95s, arrival: -50ms))
  files: List<(Str, [u8])> = [("position.csv", positions), ("lens.csv", lenses)]
  refused = camtrack(command, input: "length 80ms\nfps 25\n", files: files)
  expect refused.exit_code == 2 and refused.stdout == ""
  expect refused.stderr.starts_with("camtrack: --readings can be given only once")
}

// More than a hundred of its frames differ at any tolerance, and more at each stricter one.
const long_take = """
  length 8s
  fps 50
  position jitter 1ms
  lens rate 50
  lens jitter 6ms
  lens reset at 1s by 100ms
  lens reset at 4s by -150ms
  position dropout at 6s for 600ms
  """

// What the CSV says of one sensor on one frame. The time is in microseconds.
data Logged { mark: Text, first: Text, second: Text, time: Int? }

// Returns a list for each row of the CSV, with the position and then the lens.
fn read_log(text: Str) -> List<List<Logged>> {
  csv.rows(text, ',')[1..].map(cells => {
    [4, 15].map(at => Logged {
      mark: cells[at],
      first: cells[at + 1],
      second: cells[at + 2],
      time: cells[at + 4].replace(".", "").to_int(),
    })
  })
}

fn agree(old_sample: Logged, new_sample: Logged, tolerance: Duration) -> Bool {
  Logged { ..old_sample, time: new_sample.time } == new_sample
    and ((old_sample.time else 0) - (new_sample.time else 0)).abs() <= tolerance.micros()
}

test "the list has just the frames that differ in the CSV, at any tolerance" with scenarios {
  (option, tolerance) =
    each(("", 2ms), ("--tolerance 0s", 0s), ("--tolerance 500us", 500us), ("--tolerance 1h", 1h))
  log = read_log(camtrack("--csv", input: long_take).stdout)
  var expected = List<Int?>()
  for number, rows in log.chunks(2).list() {
    if [0, 1].any(sensor => not agree(rows[0][sensor], rows[1][sensor], tolerance)) {
      expected.push(number)
    }
  }

  sections = camtrack(option, input: long_take).stdout.split_text("\n\n").list()
  listed = sections[1].lines()[1..].chunks(2).map(lines => lines[0].words().first()?.to_int())
  expect listed == expected and listed.size > 100
  expect sections[0] == "Frames that differ: {expected.size} of 400"
}
