// Sums up one tracker's work on a take.
import ./camera { Mark, Pairing, Sensor }
import ./replay { Frame, Replay, Version }
import ./sync

// Each count is of frames, whether one sensor is to blame or both.
pub data Score {
  measured: Int,
  held: Int,
  missing: Int,
  in_sync: Int,
  across_reset: Int,
  across_dropout: Int,
  backward: Int,
  worst_error: Duration?,  // among the samples that it called measured
}

pub fn Score.new(replay: Replay, version: Version, tolerance: Duration) -> Score {
  claim result.measured + result.held + result.missing == replay.frames.size

  Score {
    measured: count_marked(replay, version, :measured),
    held: count_marked(replay, version, :held),
    missing: count_marked(replay, version, :missing),
    in_sync: replay.frames.count(
      frame => Sensor.all.all(sensor => sync.is_in_sync(replay, frame, version, sensor, tolerance))
    ),
    across_reset: count_paired(replay, version, (_, pairing) => pairing.spans_reset()),
    across_dropout: count_paired(
      replay,
      version,
      (sensor, pairing) => replay.spans_dropout(sensor, pairing),
    ),
    backward: count_backward(replay.frames, version),
    worst_error: Sensor.all.filter_map(sensor => worst_error(replay, version, sensor)).max(),
  }
}

fn count_marked(replay: Replay, version: Version, mark: Mark) -> Int {
  replay.frames.count(frame => frame.result_of(version).mark() == mark)
}

fn count_paired(replay: Replay, version: Version, is_counted: fn(Sensor, Pairing) -> Bool) -> Int {
  replay.frames.count(frame => {
    Sensor.all.any(sensor => {
      frame.result_of(version).pairing(sensor) is some(pairing) and is_counted(sensor, pairing)
    })
  })
}

// Counts the frames whose sample is from before the last one that was chosen.
fn count_backward(frames: [Frame], version: Version) -> Int {
  var previous = List.filled(Sensor.all.size, 0), count = 0
  for frame in frames {
    var went_back = false
    for index, sensor in Sensor.all {
      pairing = frame.result_of(version).pairing(sensor) else continue
      if pairing.progress() < previous[index] { went_back = true }
      previous[index] = pairing.progress()
    }

    if went_back { count += 1 }
  }

  count
}

fn worst_error(replay: Replay, version: Version, sensor: Sensor) -> Duration? {
  errors = replay.frames.filter_map(frame => {
    if frame.result_of(version).mark_of(sensor) is not :measured { return none }
    replay.timing_error(frame, version, sensor).map(error => error.abs())
  })

  errors.max()
}
