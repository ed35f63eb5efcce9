// Draws a glass dropper with a rubber bulb, and the drops that fall from it.
import shading { Quad, Rgb, Rgba, Vec2, abs, mix, saturate, smoothstep, srgb, vec2, white }
import ./cell { Liquid }
import ./drop { Drop, fall_seconds }
import ./hand { Hand }
import ./kitchen { shadow_direction }
import ./shapes { coverage }

// The tip hovers this far from the place that it's aimed at.
const hover = vec2(2, -8)
const length: F32 = 44

// `lean` is the direction from the tip to the bulb.
pub data Dropper {
  tip: Vec2,
  lean: Vec2,
  rubber: Rgb,
  contents: Rgb,
  squeeze: F32,
  opacity: F32,
  is_shadow: Bool = false,
}

table rubber_of(liquid: Liquid?) -> u32 {
  some(:acid)   => 0xf0417f
  some(:alkali) => 0x23b573
  none          => 0xb48cf0
}

table contents_of(liquid: Liquid?) -> u32 {
  some(:acid)   => 0xffe45e
  some(:alkali) => 0xb4f0ee
  none          => 0xe9defa
}

// The hand's dropper, if it has one, after its shadow. That's the order to draw them in.
pub fn held_by(hand: Hand) -> List<Dropper> {
  liquid: Liquid? = match hand.tool.effect {
    :drip(dripped) => dripped
    :paint => none
    :lay(_) | :sense => return []
  }

  // Buffer is drawn on, so its tip comes down to the jelly.
  dip = if liquid is none { min(hand.squeeze * 1.7, 1) } else { hand.squeeze * 0.1 }
  dropper = Dropper {
    tip: hand.at + hover * (2 - hand.presence - dip),
    lean: vec2(0.6, -0.8),
    rubber: srgb(rubber_of(liquid)),
    contents: srgb(contents_of(liquid)),
    squeeze: hand.squeeze,
    opacity: hand.presence,
  }

  [Dropper { ..dropper, tip: hand.at, lean: vec2(0.99, -0.14), is_shadow: true }, dropper]
}

pub fn Dropper.quad(self) -> Quad { Quad.stroke(@tip, @tip + @lean * length, 7) }

// `pixel` is the size of one pixel, in cells.
pub fn Dropper.color_at(self, at: Vec2, pixel: F32) -> Rgba {
  along = (at - @tip).dot(@lean)
  across = (at - @tip).dot(@lean.perpendicular())
  glass_radius = mix(0.55, 2, smoothstep(1, 13, along))
  glass = max(abs(across) - glass_radius, abs(along - 14) - 14)
  rubber_radius = 2.3 + smoothstep(30, 39, along) * (1.6 - @squeeze * 1.1)
  bulb = vec2(across, along - shading.clamp(along, 30, length - 4)).length() - rubber_radius
  rubber = min(bulb, shapes.box(vec2(across, along - 28.3), vec2(3, 1.1), 0.8))

  if @is_shadow {
    return shading.black.with_alpha(
      coverage(min(glass, rubber), 0.5 + along * 0.04) * 0.22 * @opacity
    )
  }

  color = if rubber < pixel {
    rounded(@rubber, across / rubber_radius, rubber)
      .with_alpha(max(coverage(rubber, pixel), coverage(glass, pixel)))
  } else {
    is_filled = coverage(max(along - 22 + @squeeze * 4, glass + 0.35), pixel)
    rounded(white.mix(@contents, is_filled), across / glass_radius, glass).with_alpha(
      coverage(glass, pixel) * (0.35 + max(is_filled, smoothstep(-0.5, 0, glass)) * 0.6)
    )
  }

  color.rgb().with_alpha(color.a * @opacity)
}

// Shades a tube. `across` runs from -1 on its lit side to 1 on the other, and `edge` is the
// distance from its outline.
pub fn rounded(color: Rgb, across: F32, edge: F32) -> Rgb {
  gleam = smoothstep(0.25, 0.05, abs(across + 0.45)) * smoothstep(-0.2, -1.2, edge)
  color * (0.85 - across * 0.3 - smoothstep(-0.7, 0, edge) * 0.2) + gleam * 0.5
}

// A round bead of liquid, as it's drawn.
pub data Bead { center: Vec2, radius: F32, color: Rgb }

pub fn bead_of(drop: Drop) -> Bead {
  fallen = saturate(drop.age / fall_seconds)
  Bead {
    center: drop.at + hover * (1 - fallen * fallen),
    radius: 1 + fallen,
    color: srgb(contents_of(drop.liquid)),
  }
}

pub fn Bead.color_at(self, at: Vec2, pixel: F32) -> Rgba {
  offset = (at - @center) / @radius
  gleam = smoothstep(0.35, 0.15, (offset + shadow_direction * 0.45).length())
  (@color * (0.85 + offset.dot(shadow_direction) * 0.25) + gleam).with_alpha(
    coverage((offset.length() - 1) * @radius, pixel) * 0.92
  )
}
