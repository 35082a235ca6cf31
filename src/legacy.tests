// These tests call the real Rust code.
import ./camera { Outcome, Reading, ReadingId }

const origin = Pose { x: 0.0, y: 0.0, z: 0.0, pan: 0.0, tilt: 0.0, roll: 0.0 }

test "a pose is blended by its weight" {
  far = Pose { x: 4.0, y: 8.0, z: -12.0, pan: 16.0, tilt: -20.0, roll: 24.0 }
  expect Legacy.blend_poses(origin, far, 0) == origin
  expect Legacy.blend_poses(origin, far, camera.full_weight) == far
  expect Legacy.blend_poses(origin, far, 250_000)
    == Pose { x: 1.0, y: 2.0, z: -3.0, pan: 4.0, tilt: -5.0, roll: 6.0 }
}

test "a pan through 180 degrees turns the short way" {
  left = Pose { ..origin, pan: 178.0 }
  right = Pose { ..origin, pan: -178.0 }
  expect Legacy.blend_poses(left, right, 250_000).pan == 179.0
  expect Legacy.blend_poses(left, right, 750_000).pan == -179.0
  expect Legacy.blend_poses(right, left, 750_000).pan == 179.0
}

type Degrees = Int where -180 <= it <= 180
type ShortTurn = Int where -180 < it < 180

test "each angle turns the short way, and stays within 180 degrees" (
  from: Degrees,
  turn: ShortTurn,
  weight: Weight,
) {
  start = F64(from)
  end = F64((from + turn + 180).floor_mod(360) - 180)
  pose = Legacy.blend_poses(
    Pose { ..origin, pan: start, tilt: start, roll: start },
    Pose { ..origin, pan: end, tilt: end, roll: end },
    weight,
  )
  expected = start + F64(turn * weight) / 1e6
  for angle in [pose.pan, pose.tilt, pose.roll] {
    expect angle.abs() <= 180.0
    expect [-360.0, 0.0, 360.0].any(circle => (angle + circle - expected).abs() < 1e-9)
  }
}

test "focus can be pulled to infinity" {
  near = Lens { focal_length: 20.0, focus: 1024.0 }
  far = Lens { focal_length: 40.0, focus: F64.infinity() }
  expect Legacy.blend_lenses(near, far, 500_000) == Lens { focal_length: 30.0, focus: 2048.0 }
}

// The lens is read every 10 ms, its clock is `ahead` of the stage's, and nothing is delayed.
fn lens_readings(
  from: Int,
  to: Int,
  ahead: Duration = 1h,
  resets: Size = 0,
) -> List<Reading<Lens>> {
  List.filled_by(to - from, index => {
    number = from + index
    Reading {
      id: ReadingId { number: u32(number), resets },
      stamp: 10ms * number + ahead,
      arrival: 10ms * number,
      value: Lens { focal_length: F64(number), focus: 1024.0 },
    }
  })
}

fn track_lens(
  edit tracker: OldTracker,
  exposure: Duration,
  lenses: [Reading<Lens>],
) -> Outcome<Lens> {
  aims = Aims { position: exposure, lens: exposure }
  tracker.track(FrameInput { exposure, positions: [], lenses }, aims).lens
}

test "the old tracker blends a frame's neighbors, then holds, and then gives up" {
  var tracker = OldTracker.new()
  expect track_lens(edit tracker, 0s, []) is :missing
  expect track_lens(edit tracker, 25ms, lens_readings(0, 6)) is :measured(blended)
    and blended.value.focal_length == 2.5
  expect track_lens(edit tracker, 550ms, []) is :held(held) and held.value.focal_length == 5.0
  expect track_lens(edit tracker, 551ms, []) is :missing
}

test "the old tracker takes a reset for glitches, and then blends across it" {
  var tracker = OldTracker.new()
  readings = lens_readings(0, 10) + lens_readings(10, 50, ahead: -100ms, resets: 1)
  :measured(sample) = track_lens(edit tracker, 200ms, readings) else panic("it wasn't measured")
  expect sample.pairing.first == ReadingId { number: 9, resets: 0 }
  expect sample.pairing.second == ReadingId { number: 39, resets: 1 }
}

test "the old tracker's average follows a small reset slowly" {
  var tracker = OldTracker.new()
  readings = lens_readings(0, 10) + lens_readings(10, 400, ahead: 1h - 100ms, resets: 1)
  expect track_lens(edit tracker, 305ms, readings) is :measured(soon)
    and soon.pairing.first.number == 34
  expect track_lens(edit tracker, 3005ms, []) is :measured(later)
    and later.pairing.first.number == 300
}
