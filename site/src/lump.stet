// A slice of lemon or a bar of soap. It lies on the jelly and dissolves into it, so it keeps
// pushing at a border after the hand has gone.
import math { tau }
import shading {
  Quad, Rgb, Rgba, Vec2, abs, black, direction, noise, smoothstep, sqrt, srgb, vec2, white,
}
import ./cell { Liquid }
import ./hand { Hand }
import ./kitchen { shadow_direction }
import ./shapes { coverage }
import ./splash { Splash }

pub const lifetime: F32 = 40
const full_radius: F32 = 7.5

const rind = srgb(0xffc81f)
const pith = srgb(0xfffbe0)
const pulp = srgb(0xffdf45)
const soap = srgb(0xf0fbff)

// `turn` is in radians. `lift` is 1 while it's held over the tray, and 0 once it has settled.
pub data Lump { at: Vec2, liquid: Liquid, turn: F32, age: F32 = 0, lift: F32 = 1, opacity: F32 = 1 }

// The lump that a hand is about to lay, if any.
pub fn held_by(hand: Hand) -> Lump? {
  :lay(liquid) = hand.tool.effect else return none
  Lump { at: hand.at, liquid, turn: 0.3, opacity: hand.presence * smoothstep(0.5, 0, hand.squeeze) }
}

// How much is left of its width, from 1 down to 0.
fn Lump.scale(self) -> F32 { sqrt(max(1 - (@age / lifetime).powi(3), 0.001)) }

// Returns what dissolved.
pub fn Lump.dissolve(edit self, seconds: F32) -> Splash {
  @age += seconds
  @lift = max(@lift - seconds * 7, 0)
  Splash { at: @at, radius: 4 + 6 * @scale(), strength: 60_000 * seconds, petals: 5, turn: @turn }
}

pub fn Lump.quad(self) -> Quad { Quad.square(@at, full_radius * 2.2) }

// `pixel` is the size of one pixel, in cells.
pub fn Lump.color_at(self, at: Vec2, pixel: F32) -> Rgba {
  radius = full_radius * @scale() * (1 + @lift * 0.12)
  turn = direction(@turn)
  offset = (at - @at).rotate(turn) / radius
  sunward = shadow_direction.rotate(turn) * -0.1

  edge = @outline(offset)
  facing = (@outline(offset + sunward) - edge) * 10
  color = if @liquid == :acid { lemon_at(offset, pixel / radius) } else { soap_at(offset, sunward) }
  lit = color * (1 + facing * smoothstep(-0.25, 0, edge) * 0.22)

  body = coverage(edge * radius, pixel)
  shadow = coverage(@outline(offset + sunward * (1.3 + @lift * 3)), 0.15 + @lift * 0.15) * 0.45
  alpha = body + shadow * (1 - body)
  (lit * (body / max(alpha, 0.001))).with_alpha(alpha * @opacity)
}

fn Lump.outline(self, offset: Vec2) -> F32 {
  if @liquid == :acid { offset.length() - 1 } else { shapes.box(offset, vec2(1.1, 0.74), 0.42) }
}

fn lemon_at(offset: Vec2, pixel: F32) -> Rgb {
  wedge = shapes.repeated(offset, 9)
  beside = vec2(wedge.x, abs(wedge.y)).dot(direction(tau / 18).perpendicular())
  segment = vec2(max(beside + 0.11, 0), max(offset.length() - 0.7, 0)).length() - 0.08
  juice = noise(vec2(wedge.x * 4, wedge.y * 22) + offset * 3)
  pith
    .mix(pulp.mix(pith, juice * juice * 0.6), coverage(segment, pixel))
    .mix(rind, coverage(0.89 - offset.length(), pixel))
}

// The bar has an oval pressed into it, whose near wall is in shade.
fn soap_at(offset: Vec2, sunward: Vec2) -> Rgb {
  stamp = shapes.oval(offset, Vec2.zero(), vec2(0.68, 0.36))
  facing = (shapes.oval(offset + sunward, Vec2.zero(), vec2(0.68, 0.36)) - stamp) * 10
  soap * (0.86 - facing * smoothstep(0.09, 0, abs(stamp)) * 0.3 - coverage(stamp, 0.05) * 0.07)
}
