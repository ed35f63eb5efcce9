// The top of the jelly, which shines. Drops make it wobble, and fresh buffer leaves it wet for a
// moment. None of this changes the chemistry.
import gpu
import graphics { Frame, Texture }
import shading {
  Camera2d, Quad, Rgb, Rgba, Vec2, abs, exp, noise, rgb, rgba, sin, smoothstep, vec2,
}
import ./brush { brush_radius }
import ./kitchen { shadow_direction }
import ./shapes

const lilac = rgb(0.62, 0.36, 1)
const ripple_seconds: F32 = 1.6
const ripple_speed: F32 = 26
const drying_seconds: F32 = 3

data Ripple { at: Vec2, age: F32 = 0 }
data Smear { from: Vec2, to: Vec2, age: F32 = 0 }

pub type Surface { ripples: List<Ripple> = [], smears: List<Smear> = [] }

pub fn Surface.new() -> Surface { Surface {} }

pub fn Surface.disturb(edit self, at: Vec2) { @ripples.push(Ripple { at }) }

pub fn Surface.wet(edit self, from: Vec2, to: Vec2) { @smears.push(Smear { from, to }) }

pub fn Surface.step(edit self, seconds: F32) {
  for edit ripple in @ripples { ripple.age += seconds }
  for edit smear in @smears { smear.age += seconds }
  @ripples.retain(ripple => ripple.age < ripple_seconds)
  @smears.retain(smear => smear.age < drying_seconds)
}

// A picture of the surface, whose red and green are its slope, and whose blue is how wet it is.
pub fn Surface.chart(self, edit frame: Frame, size: Vec2) -> Texture {
  (width, height) = ((size.x * 2).to_int_clamped(1, 2048), (size.y * 2).to_int_clamped(1, 2048))
  frame.render_to_texture(width, height, shading.transparent, (edit pass) => {
    pass.camera = Camera2d { top_left: Vec2.zero(), size }

    // The smears go first, since keeping the greater of two slopes would flatten half of each wave.
    pass.draw_quads(
      gpu.Buffer.of(@smears),
      :max,
      smear => Quad.square(
        smear.from.mix(smear.to, 0.5),
        (smear.to - smear.from).length() / 2 + brush_radius + 1,
      ),
      (pixel, smear) => rgba(0, 0, smear.wetness_at(pixel.position_2d()), 0),
    )
    pass.draw_quads(
      gpu.Buffer.of(@ripples),
      :sum,
      ripple => Quad.square(ripple.at, ripple.age * ripple_speed + 12),
      (pixel, ripple) => {
        slope = ripple.slope_at(pixel.position_2d())
        rgba(slope.x, slope.y, 0, 0)
      },
    )
  })
}

fn Smear.wetness_at(self, at: Vec2) -> F32 {
  shapes.coverage(shapes.line(at, @from, @to) - brush_radius, 0.7)
    * smoothstep(drying_seconds, 1, @age)
}

fn Ripple.slope_at(self, at: Vec2) -> Vec2 {
  behind = @age * ripple_speed - (at - @at).length()
  height = smoothstep(-4, 1, behind) * smoothstep(20, 0, behind)
    * smoothstep(ripple_seconds, 0, @age).powi(2)
  (at - @at).normalize_or_zero() * (sin(behind * 0.8) * height)
}

// Lights the jelly's color, given the chart's pixel for the same place. `depth` is how far that is
// from the wall.
pub fn shine(color: Rgb, at: Vec2, chart_pixel: Rgba, depth: F32, size: Vec2) -> Rgb {
  facing = chart_pixel.rg().dot(shadow_direction)
  wetness = chart_pixel.b * (0.75 + noise(at * 1.3) * 0.5)
  climb = smoothstep(0.7, 0.1, abs(depth - 1.3))
    * smoothstep(0.2, 0.5, (at / size - 0.5).dot(shadow_direction))
  sheen = lilac * (climb * 0.3)
  (color * (1 + facing * 0.22)).mix(lilac, wetness * 0.45) + sheen + max(facing, 0).powi(3) * 0.35
}
