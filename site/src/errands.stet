// What the child decides to do next.
import math { tau }
import random { Rng }
import shading { Vec2, cos, direction, sin, vec2 }
import ./brush
import ./cell { Liquid, Tint }
import ./chance
import ./colors { visible_tint }
import ./secrets { Secret }
import ./tool { Tool }
import ./tray { Tray }

// The child would like the tray to be pink on one side and green on the other. The two sides circle
// once in this time, so each drawing is washed by one color and then by the other.
const tide_seconds: F32 = 150
const tide_strength: F32 = 5000
const doodle_radius: F32 = 14

// A tool is pressed down at the start of `path`, and moved along it for `seconds`.
pub data Errand { tool: Tool, path: List<Vec2>, seconds: F32 } where tool != :tester

// Where something is most wanted, and what.
pub data Need { at: Vec2, liquid: Liquid }

// Looks at a few places, and picks the one that's furthest from the color that the tide should
// have.
pub fn find_need(tray: Tray, time: F32, may_peek: Bool, edit rng: Rng) -> Need {
  places = List.filled_by(4, _ => if may_peek {
    somewhere(tray, 10, edit rng)
  } else {
    chance.point(edit rng, tray.size())
  })

  at = places.max_by(place => shortfall(tray, place, time).abs()) else panic("there are four")
  Need { at, liquid: if shortfall(tray, at, time) > 0 { :acid } else { :alkali } }
}

// One drop to help a drawing out, if any needs it. The tide is slow to get behind a drawing, and
// too weak to bring back one that has melted.
pub fn bring_out(tray: Tray, hidden: [Secret], time: F32, edit rng: Rng) -> Errand? {
  flaws = hidden.flat_map(secret => flaws_of(secret, tray))
  if flaws.is_empty() { return none }

  index = flaws[rng.below(flaws.size)]
  at = tray.grid().point_of(index).center()
  tint = tray.cells[index].tint()
  wanted = if tint.abs() < visible_tint { shortfall(tray, at, time) } else { -F32(tint) }
  drip(at, if wanted > 0 { :acid } else { :alkali }, 0.1)
}

// The cells that keep a secret from being found, if it's nearly found or has melted unseen.
fn flaws_of(secret: Secret, tray: Tray) -> List<Size> {
  if secret.is_found { return [] }
  if not secret.is_whole_in(tray) {
    return secret.outline.filter(index => tray.cells[index].tint() != 0)
  }

  gaps = secret.surround.cells.filter(index => not secrets.is_colored(tray, index))
  if gaps.size * 3 <= secret.surround.cells.size { gaps } else { [] }
}

// The child knows where the drawings are, and tries not to drip right on them.
fn somewhere(tray: Tray, room: F32, edit rng: Rng) -> Vec2 {
  var place = Vec2.zero()
  for _ in 0..12 {
    place = chance.point(edit rng, tray.size() - room * 2) + room
    if has_room(tray, place, room) { break }
  }

  place
}

// How much more acid this place should have. Less than none means more alkali.
fn shortfall(tray: Tray, at: Vec2, time: F32) -> F32 {
  side = (at / tray.size() - 0.5).dot(direction(time / tide_seconds * tau))
  shading.tanh(side * -8) * tide_strength - F32(tint_at(tray, at))
}

fn tint_at(tray: Tray, at: Vec2) -> Tint { tray.cells[tray.index_under(at)].tint() }

table dropper_of(liquid: Liquid) -> Tool {
  :acid   => :juice
  :alkali => :suds
}

table opposite(liquid: Liquid) -> Liquid {
  :acid   => :alkali
  :alkali => :acid
}

fn drip(at: Vec2, liquid: Liquid, seconds: F32) -> Errand {
  Errand { tool: dropper_of(liquid), path: [at, at], seconds }
}

pub fn lay_lump(need: Need) -> List<Errand> {
  [
    Errand {
      tool: if need.liquid == :acid { :slice } else { :bar },
      path: [need.at, need.at],
      seconds: 0.1,
    },
  ]
}

// A few drops in one place.
pub fn bud(need: Need) -> List<Errand> { [drip(need.at, need.liquid, 0.8)] }

fn ring(need: Need, radius: F32) -> Errand {
  Errand {
    tool: dropper_of(need.liquid),
    path: trace_path(need.at, turn => direction(turn) * radius),
    seconds: 1.7,
  }
}

// A ring of petals, with a center of the other color.
pub fn blossom(need: Need) -> List<Errand> {
  [ring(need, 21), drip(need.at, opposite(need.liquid), 0.8)]
}

// A few drops in each of four panes of stained glass, in whichever color takes the child's
// fancy.
pub fn color_in(tray: Tray, edit rng: Rng) -> List<Errand> {
  var plan = List<Errand>()
  for _ in 0..4 {
    at = somewhere(tray, 5, edit rng)
    is_pink = if tint_at(tray, at) == 0 or rng.chance(0.25) {
      rng.chance(0.5)
    } else {
      tint_at(tray, at) > 0
    }

    plan.push(drip(at, if is_pink { :acid } else { :alkali }, 0.5))
  }

  plan
}

// A wavy line of drops, which heads toward the middle of the tray.
pub fn vine(need: Need, tray: Tray) -> List<Errand> {
  heading = (tray.size() / 2 - need.at).normalize() else vec2(1, 0)
  path = trace_path(need.at, turn => vec2(turn * 11, sin(turn) * 13).rotate(heading))
  [Errand { tool: dropper_of(need.liquid), path, seconds: 1.5 }]
}

// A heart or a star in buffer, and then the drops that show it.
pub fn doodle(need: Need, is_heart: Bool) -> List<Errand> {
  shape =
    trace_path(need.at, turn => (if is_heart { heart(turn) } else { star(turn) }) * doodle_radius)
  [
    Errand { tool: :buffer, path: shape, seconds: 2.5 },
    ring(need, doodle_radius + 9),
    drip(need.at, opposite(need.liquid), 0.1),
  ]
}

pub fn has_room_to_doodle(tray: Tray, at: Vec2) -> Bool { has_room(tray, at, doodle_radius + 4) }

fn has_room(tray: Tray, center: Vec2, radius: F32) -> Bool {
  margin = center.min(tray.size() - center)
  var is_clear = min(margin.x, margin.y) >= radius
  tray.grid().each_cell_near(center, radius, (index, _) => {
    if tray.cells[index].capacity >= brush.painted_capacity { is_clear = false }
  })

  is_clear
}

fn heart(turn: F32) -> Vec2 {
  vec2(
    sin(turn).powi(3),
    (5 * cos(2 * turn) + 2 * cos(3 * turn) + cos(4 * turn) - 13 * cos(turn)) / 16 - 0.1,
  )
}

fn star(turn: F32) -> Vec2 {
  direction(turn - tau / 4) * (0.5 + 0.7 * (shading.fract(turn / tau * 5) * 2 - 1).powi(2))
}

// The points of a curve, as `turn` goes once round the circle.
fn trace_path(origin: Vec2, curve: fn(F32) -> Vec2) -> List<Vec2> {
  List.filled_by(41, k => origin + curve(F32(k) / 40 * tau))
}
