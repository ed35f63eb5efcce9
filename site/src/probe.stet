// Draws the tester: a steel needle in a small handle.
import shading { Quad, Rgba, Vec2, black, mix, smoothstep, srgb, vec2 }
import ./dropper { rounded }
import ./hand { Hand }
import ./shapes { coverage }

const length: F32 = 28
const handle_radius: F32 = 2.1

const steel = srgb(0xdfe4ec)
const plastic = srgb(0xff9526)  // No jelly is orange.
const band = srgb(0xfcfaf4)

// `lean` is the direction from the tip to the handle.
pub data Probe { tip: Vec2, lean: Vec2, opacity: F32, is_shadow: Bool = false }

// The hand's probe, if it has one, after its shadow. Unlike a dropper's, its tip doesn't hover, so
// that it shows which cell is read.
pub fn held_by(hand: Hand) -> List<Probe> {
  if hand.tool != :tester { return [] }

  probe = Probe { tip: hand.at, lean: vec2(0.8, -0.6), opacity: hand.presence }
  [Probe { ..probe, lean: vec2(0.99, -0.14), is_shadow: true }, probe]
}

pub fn Probe.quad(self) -> Quad { Quad.stroke(@tip, @tip + @lean * length, 5) }

// `pixel` is the size of one pixel, in cells.
pub fn Probe.color_at(self, at: Vec2, pixel: F32) -> Rgba {
  along = (at - @tip).dot(@lean)
  across = (at - @tip).dot(@lean.perpendicular())
  needle_radius = mix(0.2, 0.7, smoothstep(0, 4, along))
  needle = shapes.box(vec2(across, along - 7), vec2(needle_radius, 7), 0.2)
  handle = shapes.box(vec2(across, along - length + 8), vec2(handle_radius, 8), 1.6)
  outline = min(needle, handle)
  if @is_shadow {
    return black.with_alpha(coverage(outline, 0.5 + along * 0.04) * 0.22 * @opacity)
  }

  color = if handle < pixel {
    is_band = coverage((along - 16).abs() - 0.8, pixel)
    rounded(plastic.mix(band, is_band), across / handle_radius, handle)
  } else {
    rounded(steel, across / needle_radius, needle)
  }

  color.with_alpha(coverage(outline, pixel) * @opacity)
}
