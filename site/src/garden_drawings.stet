// Drawings of things from a garden. Each is a shape, as in shapes.stet, that fits in the square
// from (-1, -1) to (1, 1).
import math { tau }
import shading { Vec2, abs, modulo, vec2 }
import ./shapes { disc, leaf, mirrored, oval, repeated, taper, union }

pub fn butterfly(place: Vec2) -> F32 {
  at = mirrored(place)
  union([
    taper(at, vec2(0, -0.3), vec2(0, 0.55), 0.11, 0.06),
    taper(at, vec2(0, -0.3), vec2(0.2, -0.85), 0.04, 0.055),
    oval(at, vec2(0.55, -0.3), vec2(0.52, 0.31), -0.65),
    oval(at, vec2(0.42, 0.42), vec2(0.4, 0.25), 0.85),
  ])
}

pub fn flower(at: Vec2) -> F32 {
  head = (at - vec2(0, -0.35)).rotate(vec2(0, 1))
  petals = min(oval(repeated(head, 5), vec2(0.38, 0), vec2(0.27, 0.19)), head.length() - 0.2)
  union([
    max(petals, 0.12 - head.length()),
    taper(at, vec2(0, -0.1), vec2(0, 0.95), 0.055, 0.065),
    leaf(mirrored(at), vec2(0, 0.88), vec2(0.7, 0.38), 0.14),
  ])
}

pub fn snail(at: Vec2) -> F32 {
  from_shell = at - vec2(-0.2, -0.02)
  coil = from_shell.length() - from_shell.y.atan2(from_shell.x) / tau * 0.27
  spiral = abs(modulo(coil, 0.27) - 0.135) - 0.065
  union([
    max(from_shell.length() - 0.6, min(spiral, 0.5 - from_shell.length())),
    taper(at, vec2(-0.95, 0.68), vec2(0.5, 0.6), 0.04, 0.14),
    taper(at, vec2(0.52, 0.58), vec2(0.72, 0.05), 0.15, 0.16),
    taper(at, vec2(0.68, 0), vec2(0.6, -0.5), 0.04, 0.07),
    taper(at, vec2(0.76, 0), vec2(0.95, -0.45), 0.04, 0.07),
  ])
}

pub fn toadstool(at: Vec2) -> F32 {
  cap = max(oval(at, vec2(0, 0.05), vec2(0.95, 0.9)), at.y - 0.08)
  spots = min(disc(at, vec2(0, -0.45), 0.1), disc(mirrored(at), vec2(0.45, -0.28), 0.08))
  min(max(cap, -spots), max(taper(at, vec2(0, 0), vec2(0, 0.75), 0.18, 0.3), at.y - 0.92))
}

pub fn bird(at: Vec2) -> F32 {
  union([
    oval(at, vec2(0, 0.1), vec2(0.6, 0.4), -0.35),
    disc(at, vec2(0.45, -0.4), 0.3),
    taper(at, vec2(0.7, -0.42), vec2(1, -0.38), 0.1, 0.02),
    leaf(at, vec2(-0.35, 0.2), vec2(-1, -0.35), 0.13),
    taper(at, vec2(-0.08, 0.4), vec2(-0.12, 0.88), 0.05, 0.05),
    taper(at, vec2(0.2, 0.4), vec2(0.22, 0.88), 0.05, 0.05),
    taper(at, vec2(-0.5, 0.9), vec2(0.65, 0.9), 0.06, 0.05),
  ])
}

pub fn rabbit(at: Vec2) -> F32 {
  union([
    oval(at, vec2(-0.12, 0.45), vec2(0.58, 0.47), -0.2),
    oval(at, vec2(0.48, -0.08), vec2(0.35, 0.26), 0.35),
    leaf(at, vec2(0.35, -0.15), vec2(-0.15, -0.92), 0.12),
    leaf(at, vec2(0.42, -0.15), vec2(0.45, -1), 0.12),
    disc(at, vec2(-0.78, 0.58), 0.17),
    taper(at, vec2(-0.2, 0.85), vec2(0.58, 0.85), 0.08, 0.08),
  ])
}
