// Draws the jelly. Its colors come from the cells' tints, so buffer can't show until color reaches
// it.
import gpu
import graphics { Frame, Texture }
import shading {
  Rgb, Rgba, Vec2, abs, clamp, floor, fract, noise, rgb, sign, smoothstep, sqrt, srgb, transparent,
  vec2,
}
import ./colors
import ./grid { Grid }
import ./kitchen { beyond_jelly, shadow_direction }
import ./secrets { Secret }
import ./shapes { coverage }
import ./slivers { Slivers }
import ./tray { Tray }

const pith = srgb(0x40224e)
const ring_count: F32 = 10
const blur: F32 = 0.4

// The tint that each cell is drawn with. It's purple on the fringe of a sliver.
pub fn tints_of(tray: Tray, secrets: [Secret], thin: [Slivers]) -> List<F32> {
  var shown = tray.cells.map(cell => F32(cell.tint()))
  for slivers in thin {
    for index in slivers.fringe_in(tray, secrets) { shown[index] = 0 }
  }

  shown
}

// A picture with a pixel for each cell. Red has its level, green whether it has any color, blue its
// vein, and alpha how steeply the level changes there.
pub fn chart(
  edit frame: Frame,
  grid: Grid,
  tints: gpu.Buffer<F32>,
  veins: gpu.Buffer<F32>,
) -> Texture {
  width = u32(grid.width)

  // Levels blend well between cells, which tints wouldn't, as they span four powers of ten.
  exact = frame.render_to_texture(grid.width, grid.height, transparent, (edit pass) => {
    pass.fill(pixel => {
      index = u32(pixel.row()) * width + u32(pixel.column())
      tint = tints.items()[index]
      rgb(colors.level_of(tint), min(abs(tint) / colors.visible_tint, 1), veins.items()[index])
    })
  })

  size = grid.size()
  frame.render_to_texture(grid.width, grid.height, transparent, (edit pass) => {
    pass.fill_with_alpha(:replace, pixel => soften(exact, pixel.uv, vec2(blur, blur) / size))
  })
}

// Blurs a cell a little into its neighbors, and measures the steepness on the way.
fn soften(exact: Texture, uv: Vec2, reach: Vec2) -> Rgba {
  flipped = reach * vec2(1, -1)
  (a, b) = (exact.sample(uv + reach).rgb(), exact.sample(uv - reach).rgb())
  (c, d) = (exact.sample(uv + flipped).rgb(), exact.sample(uv - flipped).rgb())
  ((a + b + c + d) / 4).with_alpha(vec2(a.r - b.r, c.r - d.r).length() / (blur * 2.83))
}

// `pixel` is the size of one pixel, in cells.
pub fn color_at(at: Vec2, chart: Texture, pixel: F32) -> Rgb {
  size = vec2(F32(chart.width), F32(chart.height))
  here = sample_smoothly(chart, at, size)
  (stain, vein) = (here.g, here.b)
  plain = colors.purple * (0.8 + noise(at * 0.035) * 0.4) + pith * (vein * vein)
  dyed =
    dye_at(at, here.r / max(stain, 0.3), here.a, pixel) * (0.97 + vein * 0.1) + vein * vein * 0.015
  wall_shadow = smoothstep(-5, 1, beyond_jelly(at - shadow_direction * 2, size))
  plain.mix(dyed, coverage(0.52 - stain, 0.02 + pixel * 0.3)) * (1 - wall_shadow * 0.4)
}

// Dye gathers in ruffled rings, as it does on blotting paper. Each ring is pale at its outer edge
// and shaded where the next one begins, so a drop looks like a flower's layers of petals.
fn dye_at(at: Vec2, level: F32, steepness: F32, pixel: F32) -> Rgb {
  // Ruffles are scaled by the steepness, so that they move a ring's edge and don't mottle a plain.
  ruffle = (abs(noise(at * 0.16) - 0.5) * 11 + noise(at * 0.45) * 1.2 - 2.6) * min(steepness, 0.014)
  rings = (abs(level) + ruffle * smoothstep(0.1, 0.4, abs(level))) * ring_count
  edge_width = clamp(steepness * ring_count * pixel * 2, 0.002, 0.5)
  across = fract(rings) * smoothstep(1, 1 - edge_width, fract(rings))
  color = colors.at_level(sign(level) * max(rings - across * 0.75 + 0.35, 0) / ring_count)
  color.mix(color * color.map(sqrt) * 0.85, across * across * 0.55)
}

// Blends the nearest 16 cells by a cubic B-spline, so that borders are curves and not staircases.
// The GPU's own blending does four cells at a time, if each sample is put between them by weight.
pub fn sample_smoothly(chart: Texture, at: Vec2, size: Vec2) -> Rgba {
  corner = (at - 0.5).map(floor)
  t = at - 0.5 - corner
  u = vec2(1, 1) - t
  (inner_before, inner_after) = (t * t * (t * 0.5 - 1) + 2 / 3.0, u * u * (u * 0.5 - 1) + 2 / 3.0)
  (outer_before, outer_after) = (u * u * u / 6, t * t * t / 6)
  weight = inner_after + outer_after
  before = (corner - 0.5 + inner_before / (inner_before + outer_before)) / size
  after = (corner + 1.5 + outer_after / weight) / size
  top = chart.sample(before).mix(chart.sample(vec2(after.x, before.y)), weight.x)
  bottom = chart.sample(vec2(before.x, after.y)).mix(chart.sample(after), weight.x)
  top.mix(bottom, weight.y)
}
