// What the sensors report, and what a tracker makes of it. Both trackers use these types.

// Where the camera is, in millimeters, and where it points, in degrees from -180 to 180.
pub data Pose { x: F64, y: F64, z: F64, pan: F64, tilt: F64, roll: F64 }

// The focal length and the distance in focus, in millimeters.
pub data Lens { focal_length: F64, focus: F64 }

// A blend's weight is in millionths. 0 gives the first reading, and full_weight the second.
pub const full_weight = 1_000_000
pub type Weight = Int where 0 <= it <= full_weight
