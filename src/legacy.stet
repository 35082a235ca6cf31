// The older Rust module, which is the crate in legacy/. legacy.rs answers this port.
import ./camera { Lens, Pose, Weight }

pub port Legacy {
  blend_poses(first: Pose, second: Pose, weight: Weight) readonly -> Pose
  blend_lenses(first: Lens, second: Lens, weight: Weight) readonly -> Lens
}
