// Drawings of things from the sea. Each is a shape, as in shapes.stet, that fits in the square from
// (-1, -1) to (1, 1).
import shading { Vec2, abs, sin, vec2 }
import ./shapes { disc, leaf, mirrored, oval, repeated, taper, union }

pub fn fish(at: Vec2) -> F32 {
  body = union([
    leaf(at, vec2(-0.6, 0), vec2(1, 0), 0.47),
    leaf(vec2(at.x, abs(at.y)), vec2(-0.45, -0.05), vec2(-1, 0.55), 0.15),
    leaf(at, vec2(0.35, -0.35), vec2(-0.2, -0.75), 0.12),
    leaf(at, vec2(0.25, 0.35), vec2(-0.1, 0.7), 0.08),
  ])

  max(body, -disc(at, vec2(0.52, -0.08), 0.03))
}

pub fn starfish(at: Vec2) -> F32 {
  curled = at.rotate(shading.direction(1.4 + at.length() * 0.3))
  taper(repeated(curled, 5), vec2(0, 0), vec2(0.92, 0), 0.33, 0.08)
}

pub fn crab(place: Vec2) -> F32 {
  at = mirrored(place)
  claw = max(
    disc(at, vec2(0.7, -0.55), 0.26),
    -taper(at, vec2(0.7, -0.55), vec2(0.62, -0.9), 0.02, 0.16),
  )
  union([
    oval(at, vec2(0, 0.2), vec2(0.56, 0.38)),
    claw,
    taper(at, vec2(0.45, 0.05), vec2(0.74, -0.35), 0.07, 0.07),
    taper(at, vec2(0.16, -0.1), vec2(0.2, -0.42), 0.04, 0.09),
    taper(at, vec2(0.5, 0.22), vec2(0.96, 0.2), 0.07, 0.05),
    taper(at, vec2(0.45, 0.38), vec2(0.86, 0.58), 0.07, 0.05),
    taper(at, vec2(0.3, 0.5), vec2(0.55, 0.84), 0.07, 0.05),
  ])
}

pub fn boat(at: Vec2) -> F32 {
  union([
    max(oval(at, vec2(0, 0.35), vec2(0.92, 0.55)), 0.45 - at.y),
    taper(at, vec2(0, -0.92), vec2(0, 0.5), 0.05, 0.06),
    max(max(-at.x, at.y - 0.2), (at - vec2(0, -0.9)).dot(vec2(0.8, -0.6))),
    max(max(at.x, at.y - 0.2), (at - vec2(0, -0.6)).dot(vec2(-0.8, -0.6))),
  ])
}

pub fn whale(at: Vec2) -> F32 {
  union([
    oval(at, vec2(-0.3, 0.35), vec2(0.68, 0.45)),
    taper(at, vec2(0.15, 0.48), vec2(0.66, 0.15), 0.26, 0.09),
    leaf(at, vec2(0.66, 0.18), vec2(0.42, -0.35), 0.1),
    leaf(at, vec2(0.62, 0.18), vec2(1, -0.2), 0.1),
    taper(mirrored(at + vec2(0.4, 0)), vec2(0, -0.3), vec2(0.24, -0.7), 0.04, 0.11),
    taper(at, vec2(-0.4, 0), vec2(-0.4, -0.3), 0.05, 0.05),
  ])
}

pub fn jellyfish(at: Vec2) -> F32 {
  swayed = mirrored(at + vec2(sin(at.y * 8) * 0.07, 0))
  union([
    max(oval(at, vec2(0, -0.2), vec2(0.75, 0.72)), at.y + 0.08),
    taper(swayed, vec2(0.17, -0.15), vec2(0.18, 0.92), 0.07, 0.05),
    taper(swayed, vec2(0.48, -0.15), vec2(0.58, 0.7), 0.07, 0.05),
  ])
}
