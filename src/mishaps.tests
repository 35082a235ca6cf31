// Incidents for generated takes. Those are short and their times coarse, so incidents often meet.
import ./camera { Sensor }
import ./takes { Incident }

pub type Tenths = Int where 0 <= it < 30
pub type Hundredths = Int where 1 <= it <= 150
pub type Trouble = dropout(Hundredths) | stall(Hundredths) | reset_to_zero | reset_by(takes.Jump)
pub data Mishap { sensor: Sensor, tenths: Tenths, trouble: Trouble }

pub fn Mishap.incident(self) -> Incident {
  fault: takes.Fault = match @trouble {
    :dropout(length) => :dropout(10ms * length)
    :stall(length) => :stall(10ms * length)
    :reset_to_zero => :reset_to_zero
    :reset_by(jump) => :reset_by(jump)
  }

  Incident { sensor: @sensor, start: 100ms * @tenths, fault }
}
