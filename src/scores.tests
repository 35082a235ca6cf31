import ./camera { FrameResult, Lens, ReadingId, Sample }
import ./takes

fn score(description: Str, version: Version) -> Score {
  Score(Replay(takes.parse(description)), version, 2ms)
}

test "a dropout is scored" {
  description = "fps 10\nlens dropout at 1s for 1s"
  expect score(description, :stet) is Score {
    measured: 89,
    held: 3,
    missing: 8,
    in_sync: 89,
    across_reset: 0,
    across_dropout: 0,
    backward: 0,
    ..,
  }

  expect score(description, :rust) is Score {
    measured: 90,
    held: 5,
    missing: 5,
    in_sync: 89,
    across_reset: 0,
    across_dropout: 1,
    backward: 0,
    ..,
  }
}

test "a blend across a slow sensor's long dropout is counted, and isn't in sync" {
  old_score = score("delay 1s\nlens rate 1\nlens dropout at 3s for 2s", :rust)
  expect old_score.across_dropout == 24
  expect old_score.in_sync == old_score.measured - 24
}

test "a frame that's blended across both sensors' resets counts once" {
  description = "lens reset at 1s by 1ms\nposition reset at 1s by 1ms"
  expect score(description, :rust).across_reset == 1
  expect score(description, :stet).across_reset == 0
}

test "the worst error leaves out held samples" {
  description = "fps 100\nlens reset at 1s by -100ms\nposition dropout at 5s for 1s"

  // The old tracker aims 100 ms ahead, but can only blend what came in the 40 ms before drawing.
  expect score(description, :rust).worst_error is some(error) and 30ms < error < 40ms
  expect score(description, :stet).worst_error is some(error) and error <= 1us
  expect score("lens loss 100\nposition loss 100", :stet).worst_error is none
}

// A frame in which the old tracker used this lens reading, or none.
fn frame_showing(number: u32?) -> Frame {
  nothing = FrameResult { position: :missing, lens: :missing }
  var frame = Frame { exposure: 0s, old_result: nothing, new_result: nothing }
  id = ReadingId { number: number else return frame, resets: 0 }
  frame.old_result.lens = :held(Sample {
    pairing: Pairing { first: id, second: id, weight: 0 },
    value: Lens { focal_length: 50.0, focus: 1000.0 },
  })

  frame
}

test "a step back is counted even across a missing frame, and standing still isn't" {
  shown: List<u32?> = [5, 5, 9, 7, 8, none, 6]
  expect count_backward(shown.map(frame_showing), :rust) == 2
}
