// camtrack [TAKE]
//
// Plays a simulated take to the older Rust tracker and to its replacement, and compares them.
import cli
import io
import ./comparison
import ./frame_log
import ./replay { Replay }
import ./report
import ./sync
import ./takes { Take }

// Compares the old and new camera trackers on a simulated take.
data Options {
  file: cli.File?,             // the take's description; without it, standard input is read
  tolerance: Tolerance = 2ms,  // how far apart two times may be, and still agree
  summary: Bool,               // count the frames that differ, without listing them
  csv: Bool,                   // print every frame's position and lens, in place of the report
} where not (summary and csv), "--summary can't be used with --csv"

type Tolerance = Duration where it >= 0s, "can't be negative"

Options is cli.Cli { file as "TAKE" }

fn read_take(file: cli.File?) -> Take {
  input = io.reader_or_stdin(file?.path())

  // Only a comment can usefully hold anything but ASCII, so its encoding doesn't matter.
  takes.parse(input.read_all().utf8_lossy())
}

fn print(replay: Replay, options: Options) {
  // Frames are compared and judged only by the tolerance that was asked for.
  claim before comparison.differing_frames(_, tolerance) { tolerance == options.tolerance }
  claim before sync.is_in_sync(tolerance: tolerance) { tolerance == options.tolerance }
  claim if succeeds and not options.csv {
    io.printed() == report.text(replay, options.tolerance, not options.summary).bytes
  }

  io.with_stdout(add => {
    if options.csv {
      frame_log.write(replay, add)
    } else {
      add(report.text(replay, options.tolerance, lists_frames: not options.summary))
    }
  })
}

fn main() -> u8 {
  options = cli.read<Options>("camtrack") catch e { return cli.report(e) }
  plan = read_take(options.file) catch e {
    return match e {
      takes.BadLine(line) => io.report(1, "camtrack: line {line.number}: {line.problem.message}")
      io.Error(reason) => io.report(2, "camtrack: {reason}")
    }
  }

  print(Replay(plan), options) catch e {
    return io.report(3, "camtrack: the output is incomplete: {e}")
  }

  0
}
