// Each shape is a function from a point to its distance from the outline, which is negative inside.
// So `min` joins two shapes, and `max(a, -b)` cuts one out of the other.
import math { tau }
import shading { Vec2, direction, mix, modulo, saturate, smoothstep, vec2 }

// How much of a pixel of this size is inside a shape, from 0 to 1.
pub fn coverage(distance: F32, pixel: F32) -> F32 { smoothstep(pixel, -pixel, distance) }

// A box round the origin, with rounded corners.
pub fn box(at: Vec2, half_size: Vec2, corner: F32) -> F32 {
  beyond = at.abs() - half_size + corner
  beyond.max(Vec2.zero()).length() + min(max(beyond.x, beyond.y), 0) - corner
}

// A line with no thickness. Subtract a radius to give it one.
pub fn line(at: Vec2, from: Vec2, to: Vec2) -> F32 {
  along = saturate((at - from).dot(to - from) / max((to - from).length_squared(), 1e-6))
  (at - from.mix(to, along)).length()
}

pub fn disc(at: Vec2, center: Vec2, radius: F32) -> F32 { (at - center).length() - radius }

// A line whose radius changes evenly from one end to the other.
pub fn taper(at: Vec2, from: Vec2, to: Vec2, from_radius: F32, to_radius: F32) -> F32 {
  along = saturate((at - from).dot(to - from) / (to - from).length_squared())
  disc(at, from.mix(to, along), mix(from_radius, to_radius, along))
}

// An ellipse that's turned clockwise by `angle`. The distance is only close near the outline.
pub fn oval(at: Vec2, center: Vec2, radii: Vec2, angle: F32 = 0) -> F32 {
  scaled = (at - center).rotate(direction(-angle)) / radii + 1e-5
  (scaled.length() - 1) * scaled.length() / (scaled / radii).length()
}

// A pointed leaf from one tip to the other, made of two arcs.
pub fn leaf(at: Vec2, from: Vec2, to: Vec2, half_width: F32) -> F32 {
  radius = ((to - from).length_squared() / 4 + half_width * half_width) / (2 * half_width)
  aside = (to - from).perpendicular().normalize_or_zero() * (radius - half_width)
  max(disc(at, from.mix(to, 0.5) + aside, radius), disc(at, from.mix(to, 0.5) - aside, radius))
}

pub fn union(distances: [F32]) -> F32 {
  var nearest: F32 = 1e9
  for distance in distances { nearest = min(nearest, distance) }
  nearest
}

// Folds the left half onto the right, so that a shape is drawn on both sides.
pub fn mirrored(at: Vec2) -> Vec2 { vec2(at.x.abs(), at.y) }

// Folds a circle into one of its `count` wedges, so that a shape on the x axis is drawn in each.
pub fn repeated(at: Vec2, count: F32) -> Vec2 {
  wedge = tau / count
  direction(modulo(at.y.atan2(at.x) + wedge / 2, wedge) - wedge / 2) * at.length()
}
