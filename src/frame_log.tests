import ./stage
import ./takes

fn written(description: Str) -> Text {
  var bytes = List<u8>()
  write(Replay(takes.parse(description)), piece => bytes.extend(piece))
  bytes.utf8_lossy()
}

test "each frame has a row for each tracker, with the camera's true values in their columns" {
  var reader = csv.named_reader(written("length 2s\nfps 25"), ',')
  for number in 0..50 {
    time = 40ms * number
    pose = stage.true_pose(time)
    lens = stage.true_lens(time)
    expected = [
      ("frame", F64(number)),
      ("time", time.float_seconds()),
      ("position_time", time.float_seconds()),
      ("lens_time", time.float_seconds()),
      ("x", pose.x),
      ("y", pose.y),
      ("z", pose.z),
      ("pan", pose.pan),
      ("tilt", pose.tilt),
      ("roll", pose.roll),
      ("focal_length", lens.focal_length),
      ("focus", lens.focus),
    ]

    for tracker in ["old", "new"] {
      expect reader.next()
      expect reader.get("tracker") == tracker and reader.get("result") == "measured"
      for (name, value) in expected {
        // A straight blend cuts the corner of a curve, most of all the focus pull's.
        tolerance = if name == "focus" { 0.05 } else { 0.005 }
        expect reader.get(name)?.to_float() is some(cell) and (cell - value).abs() < tolerance
      }
    }
  }

  expect not reader.next()
}

test "a held sample names its one reading, and a missing one has empty cells" {
  rows = csv.rows(written("fps 10\nposition loss 100\nlens dropout at 1s for 1s"), ',')
  expect rows.all(cells => cells.size == 22)
  expect rows[24][..19].join(",")
    == "11,1.100000,new,missing,missing,,,,,,,,,,,held,299,299,0.000000"
}
