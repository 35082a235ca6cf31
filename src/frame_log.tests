import ./helpers/logs
import ./stage
import ./takes

fn written(description: Str) -> Text {
  var bytes = List<u8>()
  write(Replay(takes.parse(description)), piece => bytes.extend(piece))
  bytes.utf8_lossy()
}

test "each frame has a row for each tracker, with the camera's true values in their columns" {
  var reader = csv.named_reader(written("length 2s\nfps 25"), ',')
  for number in 0..50 {
    time = 40ms * number
    pose = stage.true_pose(time)
    lens = stage.true_lens(time)
    expected = [
      ("frame", F64(number)),
      ("time", time.float_seconds()),
      ("position_time", time.float_seconds()),
      ("lens_time", time.float_seconds()),
      ("x", pose.x),
      ("y", pose.y),
      ("z", pose.z),
      ("pan", pose.pan),
      ("tilt", pose.tilt),
      ("roll", pose.roll),
      ("focal_length", lens.focal_length),
      ("focus", lens.focus),
    ]

    for tracker in ["old", "new"] {
      expect reader.next()
      expect reader.get("tracker") == tracker and reader.get("result") == "measured"
      for (name, value) in expected {
        // A straight blend cuts the corner of a curve, most of all the focus pull's.
        tolerance = if name == "focus" { 0.05 } else { 0.005 }
        expect reader.get(name)?.to_float() is some(cell) and (cell - value).abs() < tolerance
      }
    }
  }

  expect not reader.next()
}

test "a held sample names its one reading, and a missing one has empty cells" {
  rows = csv.rows(written("fps 10\nposition loss 100\nlens dropout at 1s for 1s"), ',')
  expect rows.all(cells => cells.size == 22)
  expect rows[24][..19].join(",")
    == "11,1.100000,new,missing,missing,,,,,,,,,,,held,299,299,0.000000"
}

// The trackers disagree on much of this take, and each has samples of every kind.
const troubled_take = """
  length 3s
  position jitter 3ms
  position dropout at 300ms for 700ms
  position reset at 2s by 50ms
  lens loss 30
  lens reset at 200ms
  lens dropout at 1.5s for 700ms
  """

test "each row has its own tracker's marks, readings and weights" {
  replay = Replay(takes.parse(troubled_take))
  var reader = csv.named_reader(written(troubled_take), ',')
  for frame in replay.frames {
    for (tracker, tracked) in [("old", frame.old_result), ("new", frame.new_result)] {
      expect reader.next()
      expect reader.get("tracker") == tracker and reader.get("result") == tracked.mark().name
      for sensor in Sensor.all {
        cells = timing_columns.map(column => "{reader.get("{sensor.name}_{column}") else "absent"}")
        expect cells[0] == tracked.mark_of(sensor).name
        if tracked.pairing(sensor) is some(pairing) {
          expect cells[1].to_int() == Int(pairing.first.number)
          expect cells[2].to_int() == Int(pairing.second.number)
          expect millionths(cells[3]) == pairing.weight
          expect millionths(cells[4]) == replay.source.true_time(sensor, pairing).micros()
        } else {
          expect cells[1..].all(cell => cell.is_empty())
        }
      }

      if tracked.position is :measured(sample) | :held(sample) {
        expect reader.get("x") == sample.value.x.to_fixed(3)
      }

      if tracked.lens is :measured(sample) | :held(sample) {
        expect reader.get("focus") == sample.value.focus.to_fixed(3)
      }
    }
  }

  expect not reader.next()
}

fn millionths(cell: Str) -> Int? { cell.replace(".", "").to_int() }

// Returns the new tracker's cells for the lens, on a recording's first frame.
fn recorded_lens_cells(lines: Str) -> Text {
  replay = Replay(takes.Take {}, logs.parse(lines))
  row(replay, 0, replay.frames[0], :new)[15..].join(",")
}

expect recorded_lens_cells("lens,0,0,0,-0.02,50,inf\nlens,1,0,0.04,0.02,50,inf")
  == "measured,0,1,0.500000,0.000000,50.000,inf"

test "a time is exact, however far back an uncounted jump puts it" {
  before = "lens,0,0,-4000000000,-0.04,50,900\nlens,1,0,-3999999999.970001,-0.01,50,900"
  expect recorded_lens_cells("{before}\nlens,2,0,4000000000,1,50,900")
    == "held,1,1,0.000000,-7991999998.970031,50.000,900.000"
}
