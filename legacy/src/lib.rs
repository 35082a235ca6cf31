//! The older camera tracking module. It buffers each sensor's readings, estimates the offset of
//! that sensor's clock, and blends the samples on either side of a frame.
//!
//! It's the baseline of the comparison, so its weak spots are kept on purpose.

mod blend;
mod buffer;
mod offset;

pub use blend::{Blend, FULL_WEIGHT, Lens, Pose};
pub use buffer::{Outcome, Reading, Sample, TimingBuffer};

/// A time, or a length of time, in microseconds.
pub type Micros = i64;
