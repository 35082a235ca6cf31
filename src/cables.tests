// Recordings of a sound sensor, whose cable sends packets or has a backlog.
import ./camera { Sensor }
import ./logs { Line }

// Its clock starts again from zero at `reset`, and it counts that.
pub data SoundSensor {
  sensor: Sensor = :lens,
  start: Duration,
  interval: Duration,
  count: Size,
  reset: Duration = 24h,
  drift_ppm: Int = 0,
}

pub fn SoundSensor.times(self) -> List<Duration> {
  List.filled_by(@count, number => @start + @interval * number)
}

pub fn SoundSensor.lines(self, arrivals: [Duration]) -> List<Line> {
  var lines = List<Line>()
  for number, taken in @times() {
    (resets, counted) = if taken < @reset { (0, taken + 100s) } else { (1, taken - @reset) }
    stamp = (counted + counted * @drift_ppm / 1_000_000).micros()
    lines.push(Line { sensor: @sensor, number, resets, stamp, arrival: arrivals[number].micros() })
  }

  lines
}

// Each reading waits for the next packet. One of them is sent at `phase`.
pub fn in_packets(due: [Duration], period: Duration, phase: Duration = 0s) -> List<Duration> {
  due.map(time => phase + period * (time - phase).micros().ceil_div(period.micros()))
}
