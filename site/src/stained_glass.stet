// A rose window, whose leads are buffer. Each pane keeps its own color until a lead gives way.
import math
import shading { Vec2, abs, vec2 }
import ./cell { max_capacity }
import ./shapes { disc, leaf, repeated }
import ./tray { Tray }

const lead_width: F32 = 2.8

// The radius of the rose, in cells.
pub fn radius_in(tray: Tray) -> F32 { F32(min(tray.width, tray.height)) * 0.45 }

pub fn paint(edit tray: Tray) {
  size = tray.size()
  radius = radius_in(tray)
  for index in 0..tray.cells.size {
    at = tray.grid().point_of(index).center()
    if distance_to_lead((at - size / 2) / radius) * radius <= lead_width / 2 {
      tray.paint_buffer(index, max_capacity)
    }
  }
}

// The rose reaches 1 from its center. Beyond it are ring after ring of arches, out to the walls.
fn distance_to_lead(at: Vec2) -> F32 {
  heart = at.length() - 0.2
  petals = leaf(repeated(at, 8), vec2(0.1, 0), vec2(0.98, 0), 0.17)
  var nearest = min(abs(heart), abs(min(heart, petals)))

  // Each layer lies behind those before it, so only the part that's outside them is drawn.
  var covered = min(heart, petals)
  for ring in 0..5 {
    count = F32(8 + ring / 2 * 8)
    turned = at.rotate(shading.direction(F32(1 - ring % 2) * math.pi / count))
    reach = 0.72 + F32(ring) * 0.38
    covered = min(covered, disc(repeated(turned, count), vec2(reach, 0), reach * 3.3 / count))
    covered = min(covered, at.length() - reach)
    nearest = min(nearest, abs(covered))
  }

  nearest
}
