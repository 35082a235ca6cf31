// Plays one take to both trackers, from the simulation or from a recording.
import ./camera { Aims, FrameResult, Pairing, Sensor }
import ./legacy { OldTracker }
import ./recording { Recording }
import ./source { Source, has_arrived }
import ./stage { Stage }
import ./takes { Incident, Take }
import ./timing_buffer { may_blend }
import ./tracker { Tracker }
import ./trims { TrimSchedule, are_aims }

// The old tracker is the Rust module, and the new one is its replacement. Reports print these
// names.
pub type Version = old | new

pub data Frame { exposure: Duration, aims: Aims, old_result: FrameResult, new_result: FrameResult }

pub fn Frame.result_of(self, version: Version) -> FrameResult {
  match version {
    :old => @old_result
    :new => @new_result
  }
}

pub type Replay {
  pub readonly plan: Take,
  pub readonly frames: List<Frame>,
  pub readonly source: Source,
  pub readonly incidents: List<Incident>,  // the take's own, or those found in the recording
}
  claim every sensor: Sensor { blends_safely(@frames, sensor) }
  claim every sensor: Sensor { never_goes_back(@frames, sensor) }
  claim every sensor: Sensor { pairs_neighbors(@frames, @source, sensor) }
  claim @source.has_rates_of(@plan)
  claim every later in 0..@frames.size {
    every earlier in 0..later { @frames[earlier].exposure <= @frames[later].exposure }
  }

// The replacement never blends across a reset, or across more than two lost readings.
spec fn blends_safely(frames: [Frame], sensor: Sensor) -> Bool {
  every frame in frames {
    if frame.new_result.pairing(sensor) is some(pairing) { may_blend(pairing) }
  }
}

// Its samples never move backward, even across frames that are missing.
spec fn never_goes_back(frames: [Frame], sensor: Sensor) -> Bool {
  every later in 0..frames.size {
    every earlier in 0..later {
      if frames[earlier].new_result.pairing(sensor) is some(first)
          and frames[later].new_result.pairing(sensor) is some(second) {
        first.progress() <= second.progress()
      }
    }
  }
}

// Its two readings are always next to each other in any recording.
spec fn pairs_neighbors(frames: [Frame], source: Source, sensor: Sensor) -> Bool {
  every frame in frames {
    if frame.new_result.pairing(sensor) is some(pairing) { source.skips_none(sensor, pairing) }
  }
}

pub fn Replay.new(take plan: Take, take recorded: Recording? = none) -> Replay {
  claim result.plan == old plan
  claim result.source.plays(old recorded)
  claim if old recorded is none { result.incidents == result.plan.incidents }

  // Every frame of the take gets exactly one result, in order.
  claim result.frames.size == (old plan).frame_count()
  claim every number, frame in result.frames { frame.exposure == (old plan).exposure(number) }
  claim every frame in result.frames { are_aims(frame.aims, (old plan).trims, frame.exposure) }

  // For each frame the source runs once, and then each tracker is given just what it gave.
  claim before Stage.new(staged) { staged == plan and Stage.new never called }
  claim before Source.next_input(source, exposure) {
    source.delay() == plan.delay and exposure == plan.exposure(Source.next_input.calls.size)
  }

  claim before OldTracker.track(_, input, _) {
    OldTracker.track.calls.size + 1 == Source.next_input.calls.size
      and last Source.next_input returned given
      and identical(given, input)
  }

  claim before Tracker.track(_, input, _) {
    Tracker.track.calls.size + 1 == Source.next_input.calls.size
      and last Source.next_input returned given
      and identical(given, input)
  }

  // Both are given the aims that the take's trims call for.
  claim before OldTracker.track(_, input, aims) { are_aims(aims, plan.trims, input.exposure) }
  claim before Tracker.track(_, input, aims) { are_aims(aims, plan.trims, input.exposure) }

  // Neither is given a reading that arrives after the frame is drawn.
  claim before OldTracker.track(_, input, _) { has_arrived(input, plan.delay) }
  claim before Tracker.track(_, input, _) { has_arrived(input, plan.delay) }

  // Each frame has the two trackers' own results, and neither is restarted.
  claim OldTracker.new.calls.size == 1 and Tracker.new.calls.size == 1
  claim identical(
    OldTracker.track.calls.map(call => call.result),
    result.frames.map(frame => some(frame.old_result)),
  )
  claim Tracker.track.calls.size == result.frames.size
  claim every frame in result.frames {
    any Tracker.track(_, input, aims) returned tracked {
      input.exposure == frame.exposure
        and aims == frame.aims
        and identical(tracked, frame.new_result)
    }
  }

  schedule = TrimSchedule(plan.trims)
  var source = Source(plan, recorded), old_tracker = OldTracker.new(), new_tracker = Tracker()
  var frames = List<Frame>()
  frames.reserve(plan.frame_count())
  for number in 0..plan.frame_count() {
    // No earlier frame is ahead of the tracker, which only moves forward.
    invariant every sensor: Sensor {
      every frame in frames {
        if frame.new_result.pairing(sensor) is some(pairing) {
          pairing.progress() <= new_tracker.reached(sensor)
        }
      }
    }

    invariant source.has_played(new_tracker.positions.received, new_tracker.lenses.received)
    invariant every sensor: Sensor { pairs_neighbors(frames, source, sensor) }

    exposure = plan.exposure(number)
    aims = schedule.aims(exposure)
    input = source.next_input(exposure)
    frames.push(Frame {
      exposure,
      aims,
      old_result: old_tracker.track(input, aims),
      new_result: new_tracker.track(input, aims),
    })
  }

  incidents = source.incidents(plan)
  Replay { plan, frames, source, incidents }
}

// Returns the moment that a frame's sample really shows, or none if it's missing.
pub fn Replay.true_time(self, frame: Frame, version: Version, sensor: Sensor) -> Duration? {
  @source.true_time(sensor, try frame.result_of(version).pairing(sensor))
}

// Returns how far a frame's sample is from its aim. It's negative if the sample lags.
pub fn Replay.timing_error(self, frame: Frame, version: Version, sensor: Sensor) -> Duration? {
  @true_time(frame, version, sensor).map(shown => shown - frame.aims.of(sensor))
}

// Readings that a tracker threw away count as lost too.
pub fn Replay.spans_dropout(self, sensor: Sensor, pairing: Pairing) -> Bool {
  lost = Int(pairing.second.number) - pairing.first.number - 1
  camera.is_dropout(lost, @source.gap(sensor, pairing))
}

// The backdrop never shows an earlier moment of the stage's own time than it has already shown.
pub proof fn true_time_never_goes_back(replay: Replay, sensor: Sensor, earlier: Size, later: Size) {
  require earlier < later < replay.frames.size
  claim if replay.true_time(replay.frames[earlier], :new, sensor) is some(first)
      and replay.true_time(replay.frames[later], :new, sensor) is some(second) {
    first <= second
  }

  if replay.frames[earlier].new_result.pairing(sensor) is some(first)
      and replay.frames[later].new_result.pairing(sensor) is some(second) {
    source.true_time_keeps_order(replay.source, sensor, first, second)
  }
}
