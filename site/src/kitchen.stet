// The things round the jelly: an enamel tray, on a gingham tablecloth.
import shading { Rgb, Vec2, abs, noise, sin, smoothstep, srgb, vec2 }
import ./layout { rim_width }
import ./shapes

const linen = srgb(0xf7efdf)
const gingham = srgb(0xe6d3ae)
const enamel = srgb(0xfcfaf4)
const enamel_edge = srgb(0x27408b)
const shade = srgb(0x8a7490)

// Light comes from a window beyond the top left corner, so shadows fall this way.
pub const shadow_direction = vec2(0.55, 0.83)

// How far a place is outside the jelly, in cells.
pub fn beyond_jelly(at: Vec2, tray_size: Vec2) -> F32 {
  shapes.box(at - tray_size / 2, tray_size / 2, 5)
}

// `pixel` is the size of one pixel, in cells.
pub fn color_at(at: Vec2, tray_size: Vec2, pixel: F32) -> Rgb {
  beyond = beyond_jelly(at, tray_size)
  shadow =
    smoothstep(rim_width + 5, rim_width - 3, beyond_jelly(at - shadow_direction * 2.5, tray_size))
  cloth = cloth_at(at) * shading.white.mix(shade, shadow * 0.8)

  // The wall slopes up from the jelly to a rolled edge, so the far side of each catches the light.
  facing = beyond_jelly(at + shadow_direction, tray_size) - beyond
  wall = enamel * shade.mix(
    shading.white,
    0.8 + facing * 0.2 * smoothstep(3.6, 2.4, beyond) - smoothstep(1.5, 0, beyond) * 0.25,
  )
  roll = (beyond - rim_width + 0.9) / 0.9
  edge =
    enamel_edge * (1.2 - roll * roll * 0.6) + smoothstep(0.45, 0, abs(roll + facing * 0.35)) * 0.22
  wall
    .mix(edge, shapes.coverage(rim_width - 1.8 - beyond, pixel))
    .mix(cloth, shapes.coverage(rim_width - beyond, pixel))
}

fn cloth_at(at: Vec2) -> Rgb {
  stripes = smoothstep(-0.1, 0.1, sin(at.x * 0.36)) + smoothstep(-0.1, 0.1, sin(at.y * 0.36))
  weave = noise(at * vec2(3, 0.4)) + noise(at * vec2(0.4, 3))
  linen.mix(gingham, stripes * 0.3) * (0.96 + weave * 0.04)
}
