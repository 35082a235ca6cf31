// The older Rust module, which is the crate in legacy/. legacy.rs answers this port.
import ./camera { Aims, FrameInput, FrameResult, Lens, Pose, Weight }

// The older module's timing buffers, for one take.
pub foreign type OldTracker

pub port Legacy {
  OldTracker.new() -> OldTracker
  OldTracker.track(edit self, input: FrameInput, aims: Aims) -> FrameResult

  blend_poses(first: Pose, second: Pose, weight: Weight) readonly -> Pose
  blend_lenses(first: Lens, second: Lens, weight: Weight) readonly -> Lens
}
