// These test that a trim changes nothing but what it's meant to.
import ./helpers/logs
import ./helpers/sensor_events { SensorEvent, lines_after }
import ./helpers/small_takes { SmallTake, SmallTrim }
import ./replay { Replay, Version }

test "trims of 0s change no frame" (small: SmallTake, trims: List<SmallTrim>) {
  set_time_limit(120s)
  zeros = trims.map(trim => SmallTrim { ..trim, amount: :fine(0) })
  expect Replay(small_takes.with_trims(small.plan(), zeros)).frames == Replay(small.plan()).frames
}

test "one more trim changes neither the other sensor's samples nor an earlier frame" (
  small: SmallTake,
  above: List<SmallTrim>,
  added: SmallTrim,
  below: List<SmallTrim>,
  events: List<SensorEvent>,
) {
  set_time_limit(120s)
  lines = lines_after(:position, events) + lines_after(:lens, events.reversed())
  recorded = each(none, some(logs.recording_of(lines)))
  before = Replay(small_takes.with_trims(small.plan(), above + below), recorded)
  after = Replay(small_takes.with_trims(small.plan(), above + [added] + below), recorded)
  expect after.incidents == before.incidents
  for number, frame in after.frames {
    if frame.exposure < added.trim().start { expect frame == before.frames[number] }
    for version in Version.all {
      (now, was) = (frame.result_of(version), before.frames[number].result_of(version))
      match added.sensor {
        :position => expect now.lens == was.lens
        :lens => expect now.position == was.position
      }
    }
  }
}
