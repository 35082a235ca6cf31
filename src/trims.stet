// Works out each frame's aims from a take's trims.
import ./camera { Aims, Sensor }
import ./takes { Trim }

pub type TrimSchedule {
  pub readonly trims: List<Trim>,  // in the order of their lines
  position_order: List<Size>,
  lens_order: List<Size>,
}
  claim is_order_of(@position_order, @trims, :position)
  claim is_order_of(@lens_order, @trims, :lens)

pub fn TrimSchedule.new(trims: [Trim]) -> TrimSchedule {
  claim result.trims == trims

  TrimSchedule {
    trims,
    position_order: order_of(trims, :position),
    lens_order: order_of(trims, :lens),
  }
}

pub fn TrimSchedule.aims(self, exposure: Duration) -> Aims {
  claim are_aims(result, @trims, exposure)

  Aims { position: @aim(:position, exposure), lens: @aim(:lens, exposure) }
}

fn TrimSchedule.aim(self, sensor: Sensor, exposure: Duration) -> Duration {
  claim is_aim(result, @trims, sensor, exposure)

  order = if sensor is :position { @position_order } else { @lens_order }
  begun = order.partition_point(index => @trims[index].start <= exposure)
  if begun == 0 { exposure } else { exposure + @trims[order[begun - 1]].amount }
}

// Returns the indexes of one sensor's trims, in the order that they take effect.
fn order_of(trims: [Trim], sensor: Sensor) -> List<Size> {
  claim is_order_of(result, trims, sensor)

  var order = List<Size>()
  for index, trim in trims {
    if trim.sensor == sensor { order.push(index) }
  }

  order.sorted_by(index => (trims[index].start, index))
}

spec fn is_order_of(order: [Size], trims: [Trim], sensor: Sensor) -> Bool {
  (every index in order { index < trims.size and trims[index].sensor == sensor })
    and (every index, trim in trims {
      if trim.sensor == sensor { order.has(index) }
    })
    and every later in 0..order.size {
      every earlier in 0..later { not overrides(trims, order[earlier], order[later]) }
    }
}

// The rest of this file says what an aim has to be, by the trims as the take gives them.

pub spec fn are_aims(aims: Aims, trims: [Trim], exposure: Duration) -> Bool {
  is_aim(aims.position, trims, :position, exposure) and is_aim(aims.lens, trims, :lens, exposure)
}

// It's the exposure plus the trim that's in force, or the exposure alone until one has begun.
spec fn is_aim(aim: Duration, trims: [Trim], sensor: Sensor, exposure: Duration) -> Bool {
  (aim == exposure and every trim in trims { not has_begun(trim, sensor, exposure) })
    or any index, trim in trims {
      has_begun(trim, sensor, exposure)
        and aim == exposure + trim.amount
        and every other in 0..trims.size {
          not (has_begun(trims[other], sensor, exposure) and overrides(trims, other, index))
        }
    }
}

spec fn has_begun(trim: Trim, sensor: Sensor, exposure: Duration) -> Bool {
  trim.sensor == sensor and trim.start <= exposure
}

// One trim has a later time than the other, or the same time and a later line.
spec fn overrides(trims: [Trim], one: Int, other: Int) -> Bool {
  trims.get(one) is some(first)
    and trims.get(other) is some(second)
    and (first.start > second.start or (first.start == second.start and one > other))
}

pub proof fn zero_trims_move_no_aim(schedule: TrimSchedule, exposure: Duration) {
  require every trim in schedule.trims { trim.amount == 0s }
  claim schedule.aims(exposure) == Aims { position: exposure, lens: exposure }
}

// Wherever a trim's line is added, it moves no aim of the other sensor, or of an earlier frame.
pub proof fn trim_moves_only_its_own_aims(
  before: TrimSchedule,
  after: TrimSchedule,
  added: Size,
  sensor: Sensor,
  exposure: Duration,
) {
  require added < after.trims.size
  require before.trims == after.trims[..added] + after.trims[added + 1..]
  require after.trims[added].sensor != sensor or exposure < after.trims[added].start
  claim after.aims(exposure).of(sensor) == before.aims(exposure).of(sensor)
}
