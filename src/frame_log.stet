// Writes the camera's position and lens for every frame, from both trackers, as CSV.
import csv
import ./camera { Lens, Outcome, Pose, Sensor }
import ./replay { Frame, Replay, Version }

const timing_columns: List<Text> = ["result", "first", "second", "weight", "time"]
const pose_columns: List<Text> = ["x", "y", "z", "pan", "tilt", "roll"]
const lens_columns: List<Text> = ["focal_length", "focus"]

pub fn write<E>(replay: Replay, add: fn([u8]) fails E) {
  var writer = csv.Writer.for_programs(',', line_ending: :lf)
  writer.write_row(header())
  for number, frame in replay.frames {
    for version in Version.all { writer.write_row(row(replay, number, frame, version)) }
    add(writer.take_text())
  }
}

fn header() -> List<Text> {
  var names: List<Text> = ["frame", "time", "tracker", "result"]
  names += timing_columns.map(name => "position_{name}") + pose_columns
  names += timing_columns.map(name => "lens_{name}") + lens_columns
  names
}

fn row(replay: Replay, number: Int, frame: Frame, version: Version) -> List<Text> {
  tracked = frame.result_of(version)
  var cells: List<Text> = ["{number}", seconds(frame.exposure), version.name, tracked.mark().name]
  cells += sensor_cells(replay, :position, tracked.position, pose_columns.size, pose_values)
  cells += sensor_cells(replay, :lens, tracked.lens, lens_columns.size, lens_values)
  cells
}

fn pose_values(pose: Pose) -> List<F64> { [pose.x, pose.y, pose.z, pose.pan, pose.tilt, pose.roll] }
fn lens_values(lens: Lens) -> List<F64> { [lens.focal_length, lens.focus] }

fn sensor_cells<V>(
  replay: Replay,
  sensor: Sensor,
  outcome: Outcome<V>,
  value_count: Size,
  values: fn(V) -> List<F64>,
) -> List<Text> {
  var cells: List<Text> = [outcome.mark().name]
  match outcome {
    :measured(sample) | :held(sample) => {
      cells.push("{sample.pairing.first.number}")
      cells.push("{sample.pairing.second.number}")
      cells.push((F64(sample.pairing.weight) / F64(camera.full_weight)).to_fixed(6))
      cells.push(seconds(replay.source.true_time(sensor, sample.pairing)))
      cells += values(sample.value).map(value_cell)
    }
    :missing => cells.grow_to(timing_columns.size + value_count, "")
  }

  cells
}

// Only a focus can be infinite, and it's written as in a recording.
fn value_cell(value: F64) -> Text {
  if value == F64.infinity() { "inf" } else { value.to_fixed(3) }
}

fn seconds(time: Duration) -> Text { time.float_seconds().to_fixed(6) }
