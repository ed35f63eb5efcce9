// How liquid from above is shared out among the cells that it lands on. Places and sizes are
// measured in cells, from the tray's top left corner.
import math { tau }
import random { Rng }
import shading { Vec2, cos, vec2 }
import ./cell { Liquid, max_strength }
import ./chance
import ./shapes
import ./tray { Tray, adds_only, has_same_buffer, has_same_liquid }

pub const brush_radius: F32 = 2.3

// This is enough to soak up one drop that lands right on it, but not two.
pub const painted_capacity = 40_000

// Calls `visit` with the index and the center of each cell in a circle. The part that's outside the
// tray has no cells.
pub fn each_cell_near(size: Vec2, center: Vec2, radius: F32, visit: fn(Size, Vec2)) {
  (width, height) = (size.x.to_int_clamped(0, 1024), size.y.to_int_clamped(0, 1024))
  (first, last) = (center - radius, center + radius + 1)
  for y in first.y.to_int_clamped(0, height)..last.y.to_int_clamped(0, height) {
    for x in first.x.to_int_clamped(0, width)..last.x.to_int_clamped(0, width) {
      at = vec2(F32(x), F32(y)) + 0.5
      if (at - center).length() <= radius { visit(y * width + x, at) }
    }
  }
}

// A splash is shaped like a flower. `strength` is the dose at its center, and `turn` is in radians.
pub data Splash { at: Vec2, radius: F32, strength: F32, petals: u8 = 0, turn: F32 = 0 }

// A drop holds this much, to within a fraction of a percent.
pub const units_per_drop = 2_803_000

pub fn of_drop(at: Vec2, edit rng: Rng) -> Splash {
  Splash {
    at,
    radius: 13,
    strength: 24_000,
    petals: u8(5 + rng.below(3)),
    turn: chance.between(edit rng, 0, tau),
  }
}

pub fn pour(edit tray: Tray, liquid: Liquid, splash: Splash) {
  claim has_same_buffer(old tray, tray)
  claim adds_only(old tray, tray, liquid == :acid, liquid == :alkali)

  each_cell_near(tray.size(), splash.at, splash.radius, (index, at) => {
    offset = at - splash.at
    petal = cos(offset.y.atan2(offset.x) * F32(splash.petals) + splash.turn)
    share = 1 - offset.length() / (splash.radius * (0.8 + 0.2 * petal))
    _ = tray.pour(index, liquid, (splash.strength * share).to_int_clamped(0, max_strength))
  })
}

// Paints buffer along a line. Returns whether it touched any jelly, even if that had buffer
// already.
pub fn paint(edit tray: Tray, from: Vec2, to: Vec2) -> Bool {
  claim has_same_liquid(old tray, tray)
  claim result or has_same_buffer(old tray, tray)

  var has_touched = false
  reach = (to - from).length() / 2 + brush_radius
  each_cell_near(tray.size(), from.mix(to, 0.5), reach, (index, at) => {
    if shapes.line(at, from, to) <= brush_radius {
      tray.paint_buffer(index, painted_capacity)
      has_touched = true
    }
  })

  has_touched
}
