// The clock that the pictures move by.

pub fn is_reduced() -> Bool { Window.matches_media("(prefers-reduced-motion: reduce)") }

// For someone who asks for less motion, the birds and the clouds hold still.
pub fn scene_time(seconds: F64) -> F64 {
  if is_reduced() { 0.0 } else { seconds }
}
