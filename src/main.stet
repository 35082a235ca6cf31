// camtrack [TAKE] [--readings FILE]
//
// Plays a take to the older Rust tracker and to its replacement, and compares them.
import cli
import io
import ./comparison
import ./frame_log
import ./recording { Recording }
import ./replay { Replay }
import ./report
import ./sync
import ./takes { Take }

// Compares the old and new camera trackers on a simulated take, or on a stage's own readings.
data Options {
  file: cli.File?,             // the take's description; without it, standard input is read
  readings: cli.File?,         // play this recording in place of the simulated sensors
  tolerance: Tolerance = 2ms,  // how far apart two times may be, and still agree
  summary: Bool,               // count the frames that differ, without listing them
  csv: Bool,                   // print every frame's position and lens, in place of the report
} where not (summary and csv), "--summary can't be used with --csv"

type Tolerance = Duration where it >= 0s, "can't be negative"

Options is cli.Cli { file as "TAKE", readings as "--readings FILE" }

fn read_options() -> Options {
  options = cli.read<Options>("camtrack")

  // std/cli keeps only an option's last value. It can refuse repeats, but only of every option.
  args = Env.args()
  leading = args[..args.find_where(arg => arg == "--") else args.size]
  if leading.count(arg => arg.cut('=').0 == "--readings") > 1 {
    fail cli.invalid("camtrack", "--readings can be given only once, so join the logs in one file")
  }

  options
}

fn read_take(file: cli.File?, is_recorded: Bool) -> Take {
  input = io.reader_or_stdin(file?.path())

  // Only a comment can usefully hold anything but ASCII, so its encoding doesn't matter.
  takes.parse(input.read_all().utf8_lossy(), is_recorded)
}

fn read_recording(file: cli.File) -> Recording {
  var recorded = Recording()
  io.reader(file.path()).each_line(line => recorded.add_lines(line.utf8_lossy()))
  recorded
}

fn report_bad_line(file: cli.File?, number: Int, problem: LogLine) -> u8 {
  named = file else return io.report(1, "camtrack: line {number}: {problem}")
  io.report(1, "camtrack: {named}: line {number}: {problem}")
}

fn print(replay: Replay, options: Options) {
  // Frames are compared and judged only by the tolerance that was asked for.
  claim before comparison.differing_frames(_, tolerance) { tolerance == options.tolerance }
  claim before sync.is_in_sync(tolerance: tolerance) { tolerance == options.tolerance }
  claim if succeeds and not options.csv {
    io.printed() == report.text(replay, options.tolerance, not options.summary).bytes
  }

  io.with_stdout(add => {
    if options.csv {
      frame_log.write(replay, add)
    } else {
      add(report.text(replay, options.tolerance, lists_frames: not options.summary))
    }
  })
}

fn main() -> u8 {
  options = read_options() catch e { return cli.report(e) }
  is_recorded = options.readings is not none
  (plan, recorded) = (
    read_take(options.file, is_recorded),
    options.readings.map(read_recording),
  ) catch e {
    // The take's file needs naming only if there are two.
    take_file = if is_recorded { options.file } else { none }
    return match e {
      takes.BadLine(line) => report_bad_line(take_file, line.number, line.problem.message)
      recording.BadLine(line) =>
        report_bad_line(options.readings, line.number, line.problem.message)
      io.Error(reason) => io.report(2, "camtrack: {reason}")
    }
  }

  print(Replay(plan, recorded), options) catch e {
    return io.report(3, "camtrack: the output is incomplete: {e}")
  }

  0
}
