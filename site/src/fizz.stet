// Bubbles, which rise wherever acid and alkali cancel. So a busy border is a line of foam.
import math { tau }
import random { Rng }
import shading { Quad, Rgba, Vec2, abs, direction, mix, smoothstep, vec2, white }
import ./chance
import ./kitchen { shadow_direction }
import ./shapes { coverage }
import ./tray { Tray }

// On average, there's one bubble for this much new salt. But a cell's odds are limited, or foam
// would hide the colors wherever a drop lands.
const salt_per_bubble: F32 = 10_000
const best_odds: F32 = 0.35
const max_bubbles = 2500

// Each step looks at only one cell in this many. It's a prime, so that they don't line up.
const stride = 13

// `size` is its greatest radius, in cells. It pops as `age` reaches `lifetime`.
pub data Bubble { at: Vec2, drift: Vec2, size: F32, lifetime: F32, age: F32 = 0 }

// `salt_seen` has each cell's salt as it was at the last look.
pub type Fizz { pub readonly bubbles: List<Bubble> = [], salt_seen: List<Size>, turn: Size = 0 }

pub fn Fizz.new(tray: Tray) -> Fizz { Fizz { salt_seen: tray.cells.map(cell => cell.salt) } }

pub fn Fizz.step(edit self, tray: Tray, seconds: F32, edit rng: Rng) {
  for edit bubble in @bubbles {
    bubble.age += seconds
    bubble.at += bubble.drift * seconds
  }

  @bubbles.retain(bubble => bubble.age < bubble.lifetime)
  @turn = (@turn + 1) % stride
  for index in @turn..tray.cells.size by stride {
    new_salt = tray.cells[index].salt - replace(edit @salt_seen[index], tray.cells[index].salt)
    odds = min(F32(new_salt) / salt_per_bubble, best_odds)
    if odds > 0 and @bubbles.size < max_bubbles and chance.between(edit rng, 0, 1) < odds {
      @bubbles.push(new_bubble(tray.grid().point_of(index).corner(), edit rng))
    }
  }
}

// Most bubbles are tiny and soon gone, and a few swell and linger.
fn new_bubble(cell_corner: Vec2, edit rng: Rng) -> Bubble {
  luck = chance.between(edit rng, 0, 1)
  Bubble {
    at: cell_corner + chance.point(edit rng, vec2(1, 1)),
    drift: direction(chance.between(edit rng, 0, tau)) * 0.6,
    size: 0.3 + luck * 0.35 + luck.powi(14) * 1.1,
    lifetime: 0.7 + luck * luck * 1.8,
  }
}

pub fn Bubble.quad(self) -> Quad { Quad.square(@at, @size * 1.7 + 0.5) }

// `pixel` is the size of one pixel, in cells.
pub fn Bubble.color_at(self, at: Vec2, pixel: F32) -> Rgba {
  popping = smoothstep(@lifetime - 0.12, @lifetime, @age)
  radius = @size * (mix(0.3, 1, smoothstep(0, @lifetime * 0.6, @age)) + popping * 0.6)
  offset = (at - @at) / radius
  film = 0.14 + offset.length().powi(4) * (0.5 + abs(offset.dot(shadow_direction)) * 0.35)
  gleam = smoothstep(0.35, 0.15, (offset + shadow_direction * 0.45).length())
  inside = coverage((offset.length() - 1) * radius, pixel * 0.7)
  white.with_alpha(min(film + gleam, 1) * inside * (1 - popping))
}
