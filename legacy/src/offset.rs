//! Estimates a clock's offset as a running average of each reading's arrival minus its stamp.

use crate::Micros;

/// Each reading moves the average by this share of its distance from it.
const GAIN: f64 = 1.0 / 32.0;

/// A reading that's further than this from the average, in microseconds, is taken for a glitch.
const OUTLIER_DISTANCE: f64 = 250_000.0;

/// After this many outliers in a row, the clock is taken to have changed.
const OUTLIERS_TO_RESTART: u32 = 30;

#[derive(Default)]
pub struct OffsetEstimator {
    average: Option<f64>,
    outliers: u32,
}

impl OffsetEstimator {
    /// Returns when a reading was taken by the stage's clock, or `None` if it's an outlier.
    pub fn stage_time(&mut self, stamp: Micros, arrival: Micros) -> Option<Micros> {
        let observed = (arrival - stamp) as f64;
        let average = self.average.get_or_insert(observed);
        if (observed - *average).abs() > OUTLIER_DISTANCE {
            self.outliers += 1;
            if self.outliers < OUTLIERS_TO_RESTART {
                return None;
            }
            *average = observed;
        }

        self.outliers = 0;
        *average += (observed - *average) * GAIN;
        Some(stamp + average.round() as Micros)
    }
}
