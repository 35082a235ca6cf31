//! The older camera tracking module.

mod blend;

pub use blend::{Blend, FULL_WEIGHT, Lens, Pose};
