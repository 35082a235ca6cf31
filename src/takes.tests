expect parse("") == Take {}
expect parse("\u{feff}# Only a comment.\r\n\r\n") == Take {}

test "a comment ends at a lone carriage return" {
  expect parse("# A short one.\rlength 2s\r") == Take { length: 2s }
}

test "every setting is read" {
  text = """
    length 1m30s  # a long one
    fps 23.976
    delay 60ms
    seed -7
    position rate 240
    position drift -35
    lens jitter 1.5ms
    lens loss 0.5
    """
  expect parse(text) == Take {
    length: 90s,
    fps: 23.976,
    delay: 60ms,
    seed: -7,
    position: SensorSetup { rate: 240, drift_ppm: -35 },
    lens: SensorSetup { rate: 100, jitter: 1500us, loss: 0.5 },
  }
}

test "each setting goes to its own field, and its own sensor" (plan: Take) {
  var text = "length {plan.length}\nfps {plan.fps}\ndelay {plan.delay}\nseed {plan.seed}\n"
  for (name, setup) in [("position", plan.position), ("lens", plan.lens)] {
    text.add("{name} rate {setup.rate}\n{name} drift {setup.drift_ppm}\n")
    text.add("{name} jitter {setup.jitter}\n{name} loss {setup.loss}\n")
  }

  expect parse(text) == Take { ..plan, incidents: [], trims: [] }
}

expect parse("lens stall at 12s for 300ms\nlength 20s").incidents
  == [Incident { sensor: :lens, start: 12s, fault: :stall(300ms) }]

// Only a recording can have an incident that lasts 0s, or over 24h.
type Describable = PlannedIncident where can_be_described(it)

fn can_be_described(incident: Incident) -> Bool {
  if incident.fault is :dropout(span) | :stall(span) { 0s < span <= 24h } else { true }
}

test "an incident reads back as it's shown" (incident: PlannedIncident) {
  text = "length 24h\n{incident}"
  if not can_be_described(incident) {
    expect parse(text) fails BadLine { number: 2, problem: :bad_length }
  } else if incident.start < 24h {
    expect parse(text).incidents == [incident]
  } else {
    expect parse(text) fails BadLine { number: 2, problem: :late_incident }
  }
}

test "trims are kept in the order of their lines, and one with no time starts at 0s" {
  text = "lens trim at 12s to 1s\nposition trim 35ms # by eye\nlens trim 0s\nlength 20s"
  expect parse(text, is_recorded: each(false, true)) == Take {
    length: 20s,
    trims: [
      Trim { sensor: :lens, start: 12s, amount: 1s },
      Trim { sensor: :position, start: 0s, amount: 35ms },
      Trim { sensor: :lens, start: 0s, amount: 0s },
    ],
  }
}

test "any trim is read, if it starts before the take ends" (trim: Trim, length: Length) {
  text = "{trim.sensor.name} trim at {trim.start} to {trim.amount}\nlength {length}"
  if trim.start < length {
    expect parse(text) == Take { length, trims: [trim] }
  } else {
    expect parse(text) fails BadLine { number: 1, problem: :late_trim }
  }
}

test "of a late trim and a late incident, the first line is named" {
  expect parse("lens trim 1ms\nlens trim at 11s to 0s\nlens reset at 10s") fails BadLine {
    number: 2,
    problem: :late_trim,
  }

  expect parse("lens trim 1ms\nlens reset at 11s\nlens trim at 10s to 0s") fails BadLine {
    number: 2,
    problem: :late_incident,
  }
}

table LineEnding | characters: Str {
  lf             | "\n"
  cr_lf          | "\r\n"
  cr             | "\r"
}

test "no line is lost or miscounted, however the lines end" (
  lines: List<(Describable, LineEnding)>,
) {
  var text = "length 24h\n"
  for (incident, ending) in lines { text.add("{incident} # a comment{ending.characters}") }

  incidents = lines.map(line => line.0)
  if incidents.all(incident => incident.start < 24h) { expect parse(text).incidents == incidents }
  expect parse(text + "cut!") fails BadLine { number, .. } and number == lines.size + 2
}

test "a bad line is refused with its number and its problem" {
  (line, expected) = each(
    ("lenght 5s", Problem.unknown_line),
    ("lens zoom 5", :unknown_line),
    ("crane reset at 1s", :unknown_line),
    ("lens dropout at 1s", :unknown_line),
    ("lens reset at 1s for 1s", :unknown_line),
    ("length 0s", :bad_length),
    ("length 25h", :bad_length),
    ("lens stall at 1s for 5", :bad_length),
    ("lens reset at -1s", :bad_start),
    ("lens reset at 1s by 2d", :bad_jump),
    ("delay -1ms", :bad_delay),
    ("lens jitter 2s", :bad_jitter),
    ("fps 0", :bad_fps),
    ("fps 23.9761", :bad_fps),
    ("seed 99999999999999999999", :bad_seed),
    ("position rate 0", :bad_rate),
    ("position drift 1001", :bad_drift),
    ("lens loss 101", :bad_loss),
    ("lens reset at 10s", :late_incident),
    ("lens trim", :unknown_line),
    ("crane trim 5ms", :unknown_line),
    ("lens trim 5ms 6ms", :unknown_line),
    ("lens trim at 1s", :unknown_line),
    ("lens trim at 1s by 5ms", :unknown_line),
    ("lens trim at 1s to 5ms for 1s", :unknown_line),
    ("lens trim 5", :bad_trim),
    ("lens trim -1us", :bad_trim),
    ("position trim at 1s to 1.000001s", :bad_trim),
    ("lens trim at -1us to 5ms", :bad_start),
    ("lens trim at 10s to 0s", :late_trim),
  )
  expect parse("lens reset at 1s\n\n{line}\nseed 2") fails BadLine { number: 3, problem }
    and problem == expected
}

test "a recorded take gives only its length, frame rate, delay and trims" {
  timing = "length 2s\n\nfps 25 # PAL\ndelay 0s\n"
  expect parse(timing, is_recorded: true) == Take { length: 2s, fps: 25, delay: 0s }

  // Even a line that gives a default is refused.
  line = each("seed 1", "lens rate 100", "position loss 0", "lens reset at 1s", "action!")
  expect parse(timing + line, is_recorded: true) fails BadLine {
    number: 5,
    problem: :only_simulated,
  }
}

test "a malformed setting or trim has the same problem with a recording as without" {
  (line, expected) = each(
    ("length", Problem.unknown_line),
    ("fps 25 30", :unknown_line),
    ("delay 2s", :bad_delay),
    ("lens trim", :unknown_line),
    ("lens trim at 1s", :unknown_line),
    ("lens trim at noon", :bad_start),
  )
  expect parse(line, is_recorded: each(false, true)) fails BadLine { number: 1, problem }
    and problem == expected
}

expect Take {}.frame_count() == 240
expect Take { length: 1us }.frame_count() == 1
expect Take { length: 1h, fps: 23.976 }.frame_count() == 86_314
expect Take { fps: 25 }.exposure(26) == 1040ms
