// The replacement tracker: a new timing buffer for each sensor, with the older module's blending.
import ./camera { FrameInput, FrameResult, Lens, Pose, Sensor }
import ./legacy { Legacy }
import ./timing_buffer { TimingBuffer, may_blend }

pub type Tracker { positions: TimingBuffer<Pose>, lenses: TimingBuffer<Lens> }

pub fn Tracker.new() -> Tracker {
  Tracker { positions: TimingBuffer(), lenses: TimingBuffer() }
}

// The latest sample time that has been chosen for a sensor.
pub spec fn Tracker.reached(self, sensor: Sensor) -> Int {
  match sensor {
    :position => @positions.reached()
    :lens => @lenses.reached()
  }
}

pub fn Tracker.track(edit self, input: FrameInput) -> FrameResult {
  claim every sensor: Sensor { @reached(sensor) >= (old self).reached(sensor) }
  claim every sensor: Sensor {
    if result.pairing(sensor) is some(pairing) {
      may_blend(pairing) and pairing.sample_time() == @reached(sensor)
    }
  }

  for reading in input.positions { @positions.receive(reading) }
  for reading in input.lenses { @lenses.receive(reading) }

  FrameResult {
    position: @positions.choose(input.exposure, (a, b, weight) => Legacy.blend_poses(a, b, weight)),
    lens: @lenses.choose(input.exposure, (a, b, weight) => Legacy.blend_lenses(a, b, weight)),
  }
}
