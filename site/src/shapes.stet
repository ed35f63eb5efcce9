// Each shape is a function from a point to its distance from the outline, which is negative inside.
// So `min` joins two shapes, and `max(a, -b)` cuts one out of the other.
import shading { Vec2, saturate, smoothstep }

// How much of a pixel of this size is inside a shape, from 0 to 1.
pub fn coverage(distance: F32, pixel: F32) -> F32 { smoothstep(pixel, -pixel, distance) }

// A box round the origin, with rounded corners.
pub fn box(at: Vec2, half_size: Vec2, corner: F32) -> F32 {
  beyond = at.abs() - half_size + corner
  beyond.max(Vec2.zero()).length() + min(max(beyond.x, beyond.y), 0) - corner
}

// A line with no thickness. Subtract a radius to give it one.
pub fn line(at: Vec2, from: Vec2, to: Vec2) -> F32 {
  along = saturate((at - from).dot(to - from) / max((to - from).length_squared(), 1e-6))
  (at - from.mix(to, along)).length()
}
