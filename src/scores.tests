import ./camera { FrameResult, Lens, ReadingId, Sample }
import ./helpers/models
import ./helpers/small_takes { SmallTake, SmallTrim }
import ./takes

fn score(description: Str, version: Version) -> Score {
  Score(Replay(takes.parse(description)), version, 2ms)
}

test "a dropout is scored" {
  description = "fps 10\nlens dropout at 1s for 1s"
  expect score(description, :new) is Score {
    measured: 89,
    held: 3,
    missing: 8,
    in_sync: 89,
    across_reset: 0,
    across_dropout: 0,
    backward: 0,
    ..,
  }

  expect score(description, :old) is Score {
    measured: 90,
    held: 5,
    missing: 5,
    in_sync: 89,
    across_reset: 0,
    across_dropout: 1,
    backward: 0,
    ..,
  }
}

test "a blend across a slow sensor's long dropout is counted, and isn't in sync" {
  old_score = score("delay 1s\nlens rate 1\nlens dropout at 3s for 2s", :old)
  expect old_score.across_dropout == 24
  expect old_score.in_sync == old_score.measured - 24
}

test "a frame that's blended across both sensors' resets counts once" {
  description = "lens reset at 1s by 1ms\nposition reset at 1s by 1ms"
  expect score(description, :old).across_reset == 1
  expect score(description, :new).across_reset == 0
}

test "the worst error leaves out held samples" {
  description = "fps 100\nlens reset at 1s by -100ms\nposition dropout at 5s for 1s"

  // The old tracker aims 100 ms ahead, but can only blend what came in the 40 ms before drawing.
  expect score(description, :old).worst_error is some(error) and 30ms < error < 40ms
  expect score(description, :new).worst_error is some(error) and error <= 1us
  expect score("lens loss 100\nposition loss 100", :new).worst_error is none
}

// A frame in which the old tracker used this lens reading, or none.
fn frame_showing(number: u32?) -> Frame {
  nothing = FrameResult { position: :missing, lens: :missing }
  aims = camera.Aims { position: 0s, lens: 0s }
  var frame = Frame { exposure: 0s, aims, old_result: nothing, new_result: nothing }
  id = ReadingId { number: number else return frame, resets: 0 }
  frame.old_result.lens = :held(Sample {
    pairing: Pairing { first: id, second: id, weight: 0 },
    value: Lens { focal_length: 50.0, focus: 1000.0 },
  })

  frame
}

test "a step back is counted even across a missing frame, and standing still isn't" {
  shown: List<u32?> = [5, 5, 9, 7, 8, none, 6]
  expect count_backward(shown.map(frame_showing), :old) == 2
}

// Returns how many frames have a sample, from either sensor, for which the rule holds.
fn frames_where(replay: Replay, version: Version, rule: fn(Int, Sensor, Pairing) -> Bool) -> Int {
  var numbers = Set<Int>()
  for sensor in [Sensor.position, :lens] {
    for number, frame in replay.frames {
      pairing = frame.result_of(version).pairing(sensor) else continue
      if rule(number, sensor, pairing) { numbers.add(number) }
    }
  }

  numbers.size
}

fn plain_score(replay: Replay, version: Version, tolerance: Duration) -> Score {
  results = replay.frames.map(frame => frame.result_of(version))
  var errors = List<Duration>()
  for number, tracked in results {
    for sensor in [Sensor.position, :lens] {
      if tracked.mark_of(sensor) is :measured and tracked.pairing(sensor) is some(pairing) {
        aim = models.plain_aim(replay.plan.trims, sensor, replay.plan.exposure(number))
        errors.push((replay.source.true_time(sensor, pairing) - aim).abs())
      }
    }
  }

  Score {
    measured: results.count(tracked => tracked.mark() is :measured),
    held: results.count(tracked => tracked.mark() is :held),
    missing: results.count(tracked => tracked.mark() is :missing),
    in_sync: replay.frames.count(frame => {
      sync.is_in_sync(replay, frame, version, :position, tolerance)
        and sync.is_in_sync(replay, frame, version, :lens, tolerance)
    }),
    across_reset: frames_where(
      replay,
      version,
      (_, _, pairing) => pairing.first.resets < pairing.second.resets,
    ),
    across_dropout: frames_where(
      replay,
      version,
      (_, sensor, pairing) => replay.spans_dropout(sensor, pairing),
    ),
    backward: frames_where(replay, version, (number, sensor, pairing) => {
      results[..number].filter_map(tracked => tracked.pairing(sensor)).last() is some(previous)
        and pairing.progress() < previous.progress()
    }),
    worst_error: errors.max(),
  }
}

test "on any take, the totals agree with a plain count" (small: SmallTake, trims: List<SmallTrim>) {
  set_time_limit(120s)
  replay = Replay(each(small.untrimmed_and_trimmed(trims)))
  for version in Version.all {
    expect Score(replay, version, 20ms) == plain_score(replay, version, 20ms)
  }
}

test "the old tracker's step back is counted for either sensor" {
  // Its ring buffer is shorter than this delay, so it holds a reading from a second ahead. In the
  // dropout, the frames catch up with the buffer, and it goes back to measure them.
  sensor = each("position", "lens")
  description = "delay 1s\n{sensor} rate 2000\n{sensor} dropout at 2s for 1s"
  expect score(description, :old).backward == 1
  expect score(description, :new).backward == 0
}

test "when a trim is lowered, the old tracker steps back and the new one waits" {
  // The aim goes from 1.06s back to 1s, and then on to 1.04s and 1.08s.
  sensor = each("position", "lens")
  description = "fps 25\ndelay 200ms\n{sensor} trim 100ms\n{sensor} trim at 1s to 0s"
  expect score(description, :old) is Score { backward: 1, held: 0, in_sync: 250, .. }
  expect score(description, :new) is Score { backward: 0, held: 2, in_sync: 248, .. }
}

test "both measure again as soon as a trim that was far too large is taken off" {
  description = "fps 25\ndelay 200ms\nlens trim at 1s to 1s\nlens trim at 2s to 0s"
  expect score(description, each(Version.all)) is Score { missing: 25, held: 0, in_sync: 225, .. }
}
