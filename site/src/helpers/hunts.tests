// Hunts that tests draw and hide.
import math { tau }
import shading { Vec2, direction, vec2 }
import ../draft { Draft }
import ../grid { Point }
import ../layout { Viewport }
import ../link
import ../world { World }

pub type Path = List<(Int, Int)>

// Draws one stroke, in cells, by the calls that the page makes for a hand.
pub fn draw(edit draft: Draft, path: [(Int, Int)]) {
  for (x, y) in path { draft.follow(Point { x, y }, true) }
  (x, y) = path[path.size - 1]
  draft.follow(Point { x, y }, false)
}

pub fn hidden(draft: Draft) -> World {
  World.of_hunt(draft.finished() else panic("it has a stroke"))
}

pub fn ring(x: F32, y: F32, radius: F32) -> Path {
  List
    .filled_by(41, k => vec2(x, y) + direction(F32(k) / 40 * tau) * radius)
    .map(at => (at.x.to_int_clamped(-99, 999), at.y.to_int_clamped(-99, 999)))
}

// A ring, a line that touches a wall, and a dot.
pub fn three_secrets(seed: u16) -> Draft {
  var draft = Draft(266, 142, seed)
  draw(edit draft, ring(60, 60, 25))
  draft.rename("moon")
  draft.begin_secret()
  draw(edit draft, [(150, 90), (150, 160)])
  draft.begin_secret()
  draw(edit draft, [(220, 40)])
  draft.rename("ёжик 🦔")
  draft.begin_secret()
  draft.rename("nothing")
  draft
}

pub fn link_to_three_secrets() -> Text {
  link.to("/", three_secrets(5).finished() else panic("it has strokes"))
}

// A link that was sent long ago. Its second secret is a dot at (400, 250), inside the first.
pub const dot_in_ring = "/#AuEZCGD9CxxC3BibNGEEKJCHHVWWjjsmluuwpaa__xCsBi__BrhNME"

// From here on, places are pixels in a window of 800 by 520.
pub fn in_cells(pixel: (Int, Int)) -> Vec2 {
  Viewport(vec2(800, 520), vec2(281, 134)).place_at(vec2(F32(pixel.0), F32(pixel.1)))
}

pub fn drawn(picture: [Path]) -> Draft {
  (width, height) = layout.tray_shape(vec2(800, 520))
  var draft = Draft(width, height, 1)
  for path in picture {
    draw(edit draft, path.map(pixel => Point.under(in_cells(pixel))).map(at => (at.x, at.y)))
  }

  draft
}

pub fn across(y: Int) -> Path { [(40, y), (760, y)] }

// Places to drip, right across the tray.
pub fn row(y: Int) -> Path { List.filled_by(14, k => (75 + k * 50, y)) }

pub fn tree() -> List<Path> { [across(380), [(400, 380), (400, 190)], ring(400, 140, 52)] }

// Places to drip, round its trunk and its crown.
pub fn round_tree() -> Path {
  trunk = [310, 265, 220].flat_map(y => [(378, y), (422, y)])
  trunk + [(350, 195), (325, 150), (335, 105), (450, 195), (475, 150), (465, 105)]
}

pub fn house() -> List<Path> {
  [across(120), across(385), [(330, 385), (330, 260), (400, 200), (470, 260), (470, 385)]]
}
