//! The Rust side of legacy.stet. It only converts between Stet's types and the older module's.

mod stet;

use camera_tracking::{self as old, Blend};
use stet::*;

pub fn blend_poses(first: &Pose, second: &Pose, weight: i64) -> Pose {
    old::Pose::from(*first)
        .blend((*second).into(), weight)
        .into()
}

pub fn blend_lenses(first: &Lens, second: &Lens, weight: i64) -> Lens {
    old::Lens::from(*first)
        .blend((*second).into(), weight)
        .into()
}

/// Converts one struct to another that has the same fields.
macro_rules! convert_struct {
    ($from:ty => $to:ty { $($field:ident),+ }) => {
        impl From<$from> for $to {
            fn from(from: $from) -> Self {
                Self { $($field: from.$field.into()),+ }
            }
        }
    };
}

convert_struct!(Pose => old::Pose { x, y, z, pan, tilt, roll });
convert_struct!(old::Pose => Pose { x, y, z, pan, tilt, roll });
convert_struct!(Lens => old::Lens { focal_length, focus });
convert_struct!(old::Lens => Lens { focal_length, focus });
