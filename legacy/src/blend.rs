//! Blends two neighboring samples. The replacement keeps this part.

/// Weights are in millionths. 0 gives the first sample, and this gives the second.
pub const FULL_WEIGHT: i64 = 1_000_000;

/// Where the camera is, in millimeters, and where it points, in degrees from -180 to 180.
#[derive(Clone, Copy, Debug, PartialEq)]
pub struct Pose {
    pub x: f64,
    pub y: f64,
    pub z: f64,
    pub pan: f64,
    pub tilt: f64,
    pub roll: f64,
}

/// The focal length and the distance in focus, in millimeters.
#[derive(Clone, Copy, Debug, PartialEq)]
pub struct Lens {
    pub focal_length: f64,
    pub focus: f64,
}

pub trait Blend: Copy {
    fn blend(self, next: Self, weight: i64) -> Self;
}

impl Blend for Pose {
    fn blend(self, next: Pose, weight: i64) -> Pose {
        Pose {
            x: mix(self.x, next.x, weight),
            y: mix(self.y, next.y, weight),
            z: mix(self.z, next.z, weight),
            pan: mix_angles(self.pan, next.pan, weight),
            tilt: mix_angles(self.tilt, next.tilt, weight),
            roll: mix_angles(self.roll, next.roll, weight),
        }
    }
}

impl Blend for Lens {
    fn blend(self, next: Lens, weight: i64) -> Lens {
        Lens {
            focal_length: mix(self.focal_length, next.focal_length, weight),
            // A focus ring turns evenly in the reciprocal of the distance, which may be infinite.
            focus: mix(self.focus.recip(), next.focus.recip(), weight).recip(),
        }
    }
}

fn mix(from: f64, to: f64, weight: i64) -> f64 {
    from + (to - from) * (weight as f64 / FULL_WEIGHT as f64)
}

/// Turns the short way round, so that a pan from 179 to -179 doesn't swing through 0.
fn mix_angles(from: f64, to: f64, weight: i64) -> f64 {
    wrap_degrees(from + mix(0.0, wrap_degrees(to - from), weight))
}

fn wrap_degrees(angle: f64) -> f64 {
    angle - 360.0 * (angle / 360.0).round()
}
