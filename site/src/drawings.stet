// Lays out the drawings that are hidden in a garden or a sea, and paints them in buffer.
import random { Rng }
import shading { Vec2, direction, vec2 }
import ./cell { max_capacity }
import ./chance
import ./garden_drawings
import ./sea_drawings
import ./secrets { Secret }
import ./surround { Surround }
import ./tray { Tray }

// Only a drawing's outline is painted, so a drop that lands inside it colors it in.
const outline_width: F32 = 3.3

pub type Drawing =
  | butterfly
  | flower
  | snail
  | toadstool
  | bird
  | rabbit
  | fish
  | starfish
  | crab
  | boat
  | whale
  | jellyfish

table distance_to(drawing: Drawing, at: Vec2) -> F32 {
  :butterfly | _ => garden_drawings.butterfly(at)
  :flower    | _ => garden_drawings.flower(at)
  :snail     | _ => garden_drawings.snail(at)
  :toadstool | _ => garden_drawings.toadstool(at)
  :bird      | _ => garden_drawings.bird(at)
  :rabbit    | _ => garden_drawings.rabbit(at)
  :fish      | _ => sea_drawings.fish(at)
  :starfish  | _ => sea_drawings.starfish(at)
  :crab      | _ => sea_drawings.crab(at)
  :boat      | _ => sea_drawings.boat(at)
  :whale     | _ => sea_drawings.whale(at)
  :jellyfish | _ => sea_drawings.jellyfish(at)
}

// A drawing that has been painted, and where it lies.
pub data Placed { secret: Secret, center: Vec2, radius: F32 }

// Gives each of up to six drawings its own part of the tray, in a random order.
pub fn hide(edit tray: Tray, take drawings: List<Drawing>, edit rng: Rng) -> List<Placed> {
  require drawings.size <= 6

  rng.shuffle(edit drawings)
  columns = if tray.width > tray.height { 3 } else { 2 }
  plot = tray.size() / vec2(F32(columns), F32(6 / columns))
  radius = min(plot.x, plot.y) * 0.41
  leeway = plot - radius * 2.3

  var placed = List<Placed>()
  for k, drawing in drawings {
    stray = chance.point(edit rng, leeway) - leeway / 2
    center = (vec2(F32(k % columns), F32(k / columns)) + 0.5) * plot + stray
    placed.push(
      paint(edit tray, drawing, center, direction(chance.between(edit rng, -0.25, 0.25)) / radius)
    )
  }

  placed
}

// Rotating an offset in cells by `turn` also scales it to the drawing's own units.
fn paint(edit tray: Tray, drawing: Drawing, center: Vec2, turn: Vec2) -> Placed {
  radius = 1 / turn.length()
  var outline = List<Size>(), outside = List<Size>()
  tray.grid().each_cell_near(center, radius * 1.5, (index, at) => {
    distance = distance_to(drawing, (at - center).rotate(turn)) * radius
    if -outline_width <= distance <= 0 {
      tray.paint_buffer(index, max_capacity)
      outline.push(index)
    } else if 2 < distance < 4 {
      outside.push(index)
    }
  })

  Placed { secret: Secret(drawing.name, outline, Surround([outside])), center, radius }
}
