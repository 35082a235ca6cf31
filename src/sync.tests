import ./camera { Pairing }
import ./helpers/small_takes { SmallIncident }
import ./takes { SensorSetup, Take }

// At these rates, a dropout can last a long time and lose only a reading or two.
type VerySlowRate = Int where 1 <= it <= 16

test "a sample that was made up across a long dropout never passes for a good one" (
  seed: Int,
  rate: VerySlowRate,
  drift_ppm: takes.Drift,
  small_incidents: List<SmallIncident>,
) {
  setup = SensorSetup { rate, drift_ppm }
  incidents = small_incidents.map(each => each.incident())
  replay = Replay(Take { length: 5s, delay: 1s, seed, position: setup, lens: setup, incidents })
  for dropout in incidents.filter(each => each.fault is :dropout(length) and length > 250ms) {
    sensor = dropout.sensor
    for frame in replay.frames {
      for version in Version.all {
        pairing = frame.result_of(version).pairing(sensor) else continue
        from = replay.source.true_time(sensor, Pairing { ..pairing, weight: 0 })
        to = replay.source.true_time(sensor, Pairing { ..pairing, weight: camera.full_weight })

        // A dropout that falls between two readings loses nothing.
        skips_reading = pairing.second.number > pairing.first.number + 1
        if skips_reading and from < dropout.start and dropout.end() <= to {
          expect version == :old and not is_in_sync(replay, frame, version, sensor, 1h)
        }
      }
    }
  }
}
