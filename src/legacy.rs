//! The Rust side of legacy.stet. It only converts between Stet's types and the older module's.

mod stet;

use camera_tracking::{self as old, Blend};
use stet::*;

pub struct OldTracker {
    positions: old::TimingBuffer<ReadingId, old::Pose>,
    lenses: old::TimingBuffer<ReadingId, old::Lens>,
}

impl OldTracker {
    pub fn new() -> OldTracker {
        OldTracker {
            positions: Default::default(),
            lenses: Default::default(),
        }
    }

    pub fn track(&mut self, input: &FrameInput, aims: &Aims) -> FrameResult {
        for reading in &input.positions {
            self.positions.push(reading.into());
        }
        for reading in &input.lenses {
            self.lenses.push(reading.into());
        }
        FrameResult {
            position: self.positions.sample(aims.position.0).into(),
            lens: self.lenses.sample(aims.lens.0).into(),
        }
    }
}

pub fn blend_poses(first: &Pose, second: &Pose, weight: i64) -> Pose {
    old::Pose::from(*first)
        .blend((*second).into(), weight)
        .into()
}

pub fn blend_lenses(first: &Lens, second: &Lens, weight: i64) -> Lens {
    old::Lens::from(*first)
        .blend((*second).into(), weight)
        .into()
}

/// Writes the conversions for one sensor. Stet gives each use of a generic type its own struct.
macro_rules! convert_sensor {
    ($value:ident { $($field:ident),+ }, $reading:ident, $sample:ident, $outcome:ident) => {
        impl From<$value> for old::$value {
            fn from(value: $value) -> Self {
                Self { $($field: value.$field),+ }
            }
        }

        impl From<old::$value> for $value {
            fn from(value: old::$value) -> Self {
                Self { $($field: value.$field),+ }
            }
        }

        impl From<&$reading> for old::Reading<ReadingId, old::$value> {
            fn from(reading: &$reading) -> Self {
                let $reading { id, stamp, arrival, value } = *reading;
                Self { id, stamp: stamp.0, arrival: arrival.0, value: value.into() }
            }
        }

        impl From<old::Sample<ReadingId, old::$value>> for $sample {
            fn from(sample: old::Sample<ReadingId, old::$value>) -> Self {
                let old::Sample { first, second, weight, value } = sample;
                Self { pairing: Pairing { first, second, weight }, value: value.into() }
            }
        }

        impl From<old::Outcome<ReadingId, old::$value>> for $outcome {
            fn from(outcome: old::Outcome<ReadingId, old::$value>) -> Self {
                match outcome {
                    old::Outcome::Measured(sample) => Self::Measured(sample.into()),
                    old::Outcome::Held(sample) => Self::Held(sample.into()),
                    old::Outcome::Missing => Self::Missing,
                }
            }
        }
    };
}

convert_sensor! { Pose { x, y, z, pan, tilt, roll }, ReadingPose, SamplePose, OutcomePose }
convert_sensor! { Lens { focal_length, focus }, ReadingLens, SampleLens, OutcomeLens }
