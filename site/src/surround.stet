// A secret's surround is the jelly that has to show color for it to stand out. It lies from two to
// four cells outside the secret.
import ./grid { Grid, Side }

// A secret that cuts the jelly apart has a surround in several pieces. `cells` has all of them, and
// `large_pieces` leaves out the nooks, which don't stop a secret from standing out.
pub type Surround { pub readonly cells: List<Size>, pub readonly large_pieces: List<List<Size>> }

pub fn Surround.new(pieces: [List<Size>]) -> Surround {
  longest = pieces.map(piece => piece.size).max() else 0
  Surround {
    cells: pieces.flat_map(piece => piece),
    large_pieces: pieces.filter(piece => piece.size * 4 >= longest),
  }
}

// How far a cell is from the secret. `near` is the right distance for its surround.
type Zone = painted | margin | near | beyond

// A stretch of jelly that the secret cuts off from the rest. `walls` has the direction of each wall
// that it reaches, and `piece` has its cells that are near the secret.
data Field { area: Size = 0, walls: Set<(Int, Int)> = Set(), piece: List<Size> = [] }

// Works out the surround of a hand-drawn secret, which may have any shape.
pub fn of(outline: [Size], grid: Grid) -> Surround {
  zones = zones_round(outline, grid)
  fields = fields_in(zones, grid.width)

  // Hatching over the whole tray leaves only the jelly between its lines.
  largest = fields.max_by(field => field.area) else return Surround([cells_in(zones, :margin)])

  // Jelly that reaches all four walls goes right round the secret, so a house that stands on a wall
  // has an inside. If none does, the tray is cut apart, and all that's at a wall is outside.
  walls_needed = if fields.any(field => field.walls.size == 4) { 4 } else { 1 }
  outside = fields.filter(field => field.walls.size >= walls_needed).map(field => field.piece)
  if outside.sum(piece => piece.size) * 4 >= largest.piece.size { return Surround(outside) }

  // A frame along the walls has next to no outside, so it can only be seen from within.
  Surround(fields.filter(field => field.walls.size < walls_needed).map(field => field.piece))
}

fn zones_round(outline: [Size], grid: Grid) -> List<Zone> {
  var zones = List.filled(grid.cell_count(), Zone.beyond)
  for (zone, reach) in [(Zone.near, u8(4)), (:margin, 2), (:painted, 0)] {
    for painted in outline {
      middle = grid.point_of(painted)
      grid.each_cell_round(middle, reach, (index, point) => {
        if (point.x - middle.x).pow(2) + (point.y - middle.y).pow(2) <= Int(reach) * reach {
          zones[index] = zone
        }
      })
    }
  }

  zones
}

fn cells_in(zones: [Zone], wanted: Zone) -> List<Size> {
  List.filled_by(zones.size, index => Size(index)).filter(index => zones[index] == wanted)
}

// A field stops at the margin, so a ring that isn't quite closed still has an inside.
fn fields_in(zones: [Zone], width: Side) -> List<Field> {
  var is_open = zones.map(zone => zone is :near | :beyond), fields = List<Field>()
  for first in 0..zones.size {
    if not replace(edit is_open[first], false) { continue }

    var field = Field {}, waiting: List<Size> = [first]
    while waiting.pop() is some(index) {
      field.area += 1
      if zones[index] == :near { field.piece.push(index) }
      for (right, down) in [(-1, 0), (1, 0), (0, -1), (0, 1)] {
        next = index + right + down * width
        if not (0 <= index % width + right < width and 0 <= next < zones.size) {
          _ = field.walls.add((right, down))
        } else if replace(edit is_open[next], false) {
          waiting.push(next)
        }
      }
    }

    fields.push(field)
  }

  fields
}
