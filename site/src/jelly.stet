// Draws the jelly. Its colors come from the cells' tints and nothing else, so buffer can't show.
import gpu
import graphics { Frame, Texture }
import shading {
  Rgb, Rgba, Vec2, abs, floor, fract, noise, rgba, sign, smoothstep, sqrt, srgb, vec2,
}
import ./colors
import ./kitchen { beyond_jelly, shadow_direction }
import ./tray { Tray }

const pith = srgb(0x40224e)
const ring_count: F32 = 9

// A picture with a pixel for each cell. Red has its level, green whether it has any color, and blue
// its vein. Those blend well between cells, which tints wouldn't, as they span four powers of ten.
pub fn chart(edit frame: Frame, tray: Tray, veins: gpu.Buffer<F32>) -> Texture {
  tints = gpu.Buffer.of(tray.cells.map(cell => F32(cell.tint())))
  width = u32(tray.width)
  frame.render_to_texture(tray.width, tray.height, shading.transparent, (edit pass) => {
    pass.fill_with_alpha(:replace, pixel => {
      index = u32(pixel.row()) * width + u32(pixel.column())
      tint = tints.items()[index]
      rgba(colors.level_of(tint), min(abs(tint) / 90, 1), veins.items()[index], 1)
    })
  })
}

pub fn color_at(at: Vec2, chart: Texture) -> Rgb {
  size = vec2(F32(chart.width), F32(chart.height))
  here = sample_smoothly(chart, at, size)
  (stain, vein) = (here.g, here.b)
  plain = colors.purple * (0.8 + noise(at * 0.035) * 0.4) + pith * (vein * vein)
  dyed = dye_at(at, here.r / max(stain, 0.3), vein)
  wall_shadow = smoothstep(-5, 1, beyond_jelly(at - shadow_direction * 2, size))
  plain.mix(dyed, smoothstep(0.42, 0.58, stain)) * (1 - wall_shadow * 0.5)
}

// Dye gathers in ruffled rings, as it does on blotting paper. Each ring is pale at its outer edge
// and shaded where the next one begins, so a drop looks like a flower's layers of petals.
fn dye_at(at: Vec2, level: F32, vein: F32) -> Rgb {
  ruffle = abs(noise(at * 0.16) - 0.5) * 1.1 + noise(at * 0.45) * 0.12 - 0.25
  rings = abs(level) * ring_count + ruffle * smoothstep(0.1, 0.4, abs(level))
  across = fract(rings) * smoothstep(1, 0.95, fract(rings))
  color = colors.at_level(sign(level) * max(rings - across * 0.75 + 0.3, 0) / ring_count)
  shaded = color.mix(color * color.map(sqrt) * 0.85, across * across * 0.55)
  shaded * (0.97 + vein * 0.1) + vein * vein * 0.015
}

// Blends the nearest 16 cells by a cubic B-spline, so that borders are curves and not staircases.
// The GPU's own blending does four cells at a time, if each sample is put between them by weight.
fn sample_smoothly(chart: Texture, at: Vec2, size: Vec2) -> Rgba {
  corner = (at - 0.5).map(floor)
  t = at - 0.5 - corner
  u = vec2(1, 1) - t
  (inner_before, inner_after) = (t * t * (t * 0.5 - 1) + 2 / 3.0, u * u * (u * 0.5 - 1) + 2 / 3.0)
  (outer_before, outer_after) = (u * u * u / 6, t * t * t / 6)
  weight = inner_after + outer_after
  before = (corner - 0.5 + inner_before / (inner_before + outer_before)) / size
  after = (corner + 1.5 + outer_after / weight) / size
  top = chart.sample(before).mix(chart.sample(vec2(after.x, before.y)), weight.x)
  bottom = chart.sample(vec2(before.x, after.y)).mix(chart.sample(after), weight.x)
  top.mix(bottom, weight.y)
}
