//! Buffers one sensor's readings, and picks the ones for each frame.

use std::collections::VecDeque;

use crate::offset::OffsetEstimator;
use crate::{Blend, FULL_WEIGHT, Micros};

const CAPACITY: usize = 1024;

/// How long the newest reading stands in for those that don't come.
const TIMEOUT: Micros = 500_000;

/// The `id` is the caller's own, and comes back in the samples that the reading is used for.
pub struct Reading<Id, V> {
    pub id: Id,
    pub stamp: Micros,
    pub arrival: Micros,
    pub value: V,
}

pub struct Sample<Id, V> {
    pub first: Id,
    pub second: Id,
    pub weight: i64,
    pub value: V,
}

pub enum Outcome<Id, V> {
    Measured(Sample<Id, V>),
    Held(Sample<Id, V>),
    Missing,
}

/// A reading, with the stage time that it was given when it arrived.
struct Entry<Id, V> {
    id: Id,
    time: Micros,
    value: V,
}

pub struct TimingBuffer<Id, V> {
    offset: OffsetEstimator,
    entries: VecDeque<Entry<Id, V>>,
}

impl<Id, V> Default for TimingBuffer<Id, V> {
    fn default() -> Self {
        TimingBuffer {
            offset: OffsetEstimator::default(),
            entries: VecDeque::new(),
        }
    }
}

impl<Id: Copy, V: Blend> TimingBuffer<Id, V> {
    pub fn push(&mut self, reading: Reading<Id, V>) {
        let Some(time) = self.offset.stage_time(reading.stamp, reading.arrival) else {
            return;
        };
        if self.entries.len() == CAPACITY {
            self.entries.pop_front();
        }
        self.entries.push_back(Entry {
            id: reading.id,
            time,
            value: reading.value,
        });
    }

    /// Blends the newest neighbors on either side of `time`, or else holds the newest reading.
    pub fn sample(&self, time: Micros) -> Outcome<Id, V> {
        let mut neighbors = self.entries.iter().zip(self.entries.iter().skip(1));
        if let Some((first, second)) = neighbors.rfind(|(a, b)| (a.time..b.time).contains(&time)) {
            let weight = (time - first.time) * FULL_WEIGHT / (second.time - first.time);
            return Outcome::Measured(Sample {
                first: first.id,
                second: second.id,
                weight,
                value: first.value.blend(second.value, weight),
            });
        }

        match self.entries.back() {
            Some(newest) if time - newest.time <= TIMEOUT => Outcome::Held(Sample {
                first: newest.id,
                second: newest.id,
                weight: 0,
                value: newest.value,
            }),
            _ => Outcome::Missing,
        }
    }
}
