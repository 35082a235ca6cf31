// These tests run the real main, and the real Rust module, on a simulated machine.
import server/scenarios { CommandResult, run_command }

const short_take = "length 2s\nfps 10\nlens reset at 1s\n"

// The old tracker throws away the first 290 ms of readings after the reset.
const short_report = """
  Frames that differ: 2 of 20

  frame    time       result    position   error  lens         error
     11  1.100s  old  held      774+775   +0.0ms  299 held  -107.3ms
                 new  measured  774+775   +0.0ms  309+310     +0.0ms
     12  1.200s  old  held      799+800   +0.0ms  299 held  -207.3ms
                 new  measured  799+800   +0.0ms  319+320     +0.0ms

  Time to regain sync, to within 2ms      old      new
  lens reset at 1s                    300.0ms  100.0ms

  Frames                      old    new
  measured                     17     19
  held                          3      1
  missing                       0      0
  in sync                      17     19
  blended across a reset        0      0
  blended across a dropout      0      0
  moved backward                0      0
  worst measured error      0.0ms  0.0ms

  """

fn with_tool(scene: fn()) {
  scenarios.run(main, autostart: false, files: [("short.take", short_take)], scene)
}

test "a take is read from a file or from standard input" with scenarios {
  with_tool(() => {
    expect run_command("short.take") == CommandResult { stdout: short_report }
    expect run_command("", input: short_take) == CommandResult { stdout: short_report }
  })
}

test "a summary leaves out only the list of frames" with scenarios {
  sections = short_report.split_text("\n\n").filter(section => not section.starts_with("frame "))
  with_tool(() => {
    expect run_command("--summary short.take") == CommandResult { stdout: sections.join("\n\n") }
  })
}

test "--csv prints a header, and two rows for each frame" with scenarios {
  with_tool(() => {
    expect run_command("--csv short.take").stdout.lines().size == 41
  })
}

test "each mistake has its message and exit code" with scenarios {
  with_tool(() => {
    expect run_command("", input: "fps 24\naction!") == CommandResult {
      exit_code: 1,
      stderr: "camtrack: line 2: this isn't a setting or an incident\n",
    }

    expect run_command("x")
      == CommandResult { exit_code: 2, stderr: "camtrack: \"x\": no such file or folder\n" }
    expect run_command("short.take --tolerance -1ms").exit_code == 2
    expect run_command("short.take --summary --csv").exit_code == 2
  })
}
