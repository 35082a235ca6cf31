// The replacement tracker: a new timing buffer for each sensor, with the older module's blending.
import ./camera { Aims, FrameInput, FrameResult, Lens, Pose, Sensor, skips_none }
import ./legacy { Legacy }
import ./timing_buffer { TimingBuffer, is_among, may_blend, may_hold }

pub type Tracker {
  pub readonly positions: TimingBuffer<Pose>,
  pub readonly lenses: TimingBuffer<Lens>,
}

pub fn Tracker.new() -> Tracker {
  Tracker { positions: TimingBuffer(), lenses: TimingBuffer() }
}

// The progress of the latest sample that has been chosen for a sensor.
pub spec fn Tracker.reached(self, sensor: Sensor) -> Int {
  match sensor {
    :position => @positions.reached()
    :lens => @lenses.reached()
  }
}

pub fn Tracker.track(edit self, input: FrameInput, aims: Aims) -> FrameResult {
  claim every sensor: Sensor { @reached(sensor) >= (old self).reached(sensor) }
  claim every sensor: Sensor {
    if result.pairing(sensor) is some(pairing) {
      may_blend(pairing) and pairing.progress() == @reached(sensor)
    }
  }

  claim identical(@positions.received, old @positions.received + input.positions)
  claim identical(@lenses.received, old @lenses.received + input.lenses)
  claim if result.pairing(:position) is some(pairing) { skips_none(@positions.received, pairing) }
  claim if result.pairing(:lens) is some(pairing) { skips_none(@lenses.received, pairing) }

  // Each sensor's result is its buffer's choice for its own aim, once it has all the readings.
  claim before TimingBuffer<Pose>.choose(buffer, exposure, aim, _) {
    exposure == input.exposure
      and aim == aims.position
      and buffer.received.size == (old @positions.received).size + input.positions.size
  }

  claim before TimingBuffer<Lens>.choose(buffer, exposure, aim, _) {
    exposure == input.exposure
      and aim == aims.lens
      and buffer.received.size == (old @lenses.received).size + input.lenses.size
  }

  claim last TimingBuffer<Pose>.choose returned chosen and identical(chosen, result.position)
  claim last TimingBuffer<Lens>.choose returned chosen and identical(chosen, result.lens)

  // A measured value is the older module's blend of the two readings that the sample names.
  claim if result.position is :measured(sample) {
    any Legacy.blend_poses(first, second, weight) returned value {
      is_among(@positions.received, sample.pairing.first, first)
        and is_among(@positions.received, sample.pairing.second, second)
        and weight == sample.pairing.weight
        and identical(value, sample.value)
    }
  }

  claim if result.lens is :measured(sample) {
    any Legacy.blend_lenses(first, second, weight) returned value {
      is_among(@lenses.received, sample.pairing.first, first)
        and is_among(@lenses.received, sample.pairing.second, second)
        and weight == sample.pairing.weight
        and identical(value, sample.value)
    }
  }

  claim if result.position is :held(sample) {
    may_hold(sample, old @positions.latest, @positions.received)
  }

  claim if result.lens is :held(sample) { may_hold(sample, old @lenses.latest, @lenses.received) }

  for reading in input.positions { @positions.receive(reading) }
  for reading in input.lenses { @lenses.receive(reading) }

  FrameResult {
    position: @positions.choose(
      input.exposure,
      aims.position,
      (a, b, weight) => Legacy.blend_poses(a, b, weight),
    ),
    lens: @lenses.choose(
      input.exposure,
      aims.lens,
      (a, b, weight) => Legacy.blend_lenses(a, b, weight),
    ),
  }
}
