// These tests call the real Rust code.

const origin = Pose { x: 0.0, y: 0.0, z: 0.0, pan: 0.0, tilt: 0.0, roll: 0.0 }

test "a pose is blended by its weight" {
  far = Pose { x: 4.0, y: 8.0, z: -12.0, pan: 16.0, tilt: -20.0, roll: 24.0 }
  expect Legacy.blend_poses(origin, far, 0) == origin
  expect Legacy.blend_poses(origin, far, camera.full_weight) == far
  expect Legacy.blend_poses(origin, far, 250_000)
    == Pose { x: 1.0, y: 2.0, z: -3.0, pan: 4.0, tilt: -5.0, roll: 6.0 }
}

test "a pan through 180 degrees turns the short way" {
  left = Pose { ..origin, pan: 178.0 }
  right = Pose { ..origin, pan: -178.0 }
  expect Legacy.blend_poses(left, right, 250_000).pan == 179.0
  expect Legacy.blend_poses(left, right, 750_000).pan == -179.0
  expect Legacy.blend_poses(right, left, 750_000).pan == 179.0
}

test "focus can be pulled to infinity" {
  near = Lens { focal_length: 20.0, focus: 1024.0 }
  far = Lens { focal_length: 40.0, focus: F64.infinity() }
  expect Legacy.blend_lenses(near, far, 500_000) == Lens { focal_length: 30.0, focus: 2048.0 }
}
