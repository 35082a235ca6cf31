import ./takes

fn differences(description: Str, tolerance: Duration = 2ms) -> List<Size> {
  differing_frames(Replay(takes.parse(description)), tolerance)
}

test "no frame of a perfect take differs" { expect differences("", tolerance: 0s) == [] }
test "frames that both miss don't differ" { expect differences("lens loss 100") == [] }

test "frames differ where one holds and the other has given up" {
  // The last reading is from just before 1s. One holds it for 250 ms, and the other for 500 ms.
  expect differences("fps 10\n{each("position", "lens")} dropout at 1s for 9s") == [13, 14]
}

test "frames differ where the readings do, whatever the tolerance" {
  expect differences("fps 1\nlens reset at 4.9s by 100ms", tolerance: 1h).has(5)
}

test "frames with the same readings differ only beyond the tolerance" {
  // With this seed, no frame is close to a reading.
  description = "fps 1\nlens jitter 1ms"
  expect differences(description, tolerance: 1ms) == []
  expect differences(description, tolerance: 100us).size == 10
}
