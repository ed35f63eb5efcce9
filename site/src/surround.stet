// The jelly that has to show color for a hand-drawn secret to stand out. As for the garden's
// drawings, that's a band from two to four cells outside it.
import ./grid { Grid, Side }

type Zone = painted | margin | band | beyond

// A stretch of jelly that the drawing cuts off from the rest. `walls` has the direction of each
// wall that it reaches, and `shore` is its part of the band.
data Field { area: Size = 0, walls: Set<(Int, Int)> = Set(), shore: List<Size> = [] }

// The band's cells, in a list for each stretch of jelly.
pub fn of(outline: [Size], grid: Grid) -> List<List<Size>> {
  var zones = List.filled(grid.cell_count(), Zone.beyond)
  for (zone, reach) in [(Zone.band, u8(4)), (:margin, 2), (:painted, 0)] {
    for painted in outline {
      middle = grid.point_of(painted)
      grid.each_cell_round(middle, reach, (index, point) => {
        if (point.x - middle.x).pow(2) + (point.y - middle.y).pow(2) <= Int(reach) * reach {
          zones[index] = zone
        }
      })
    }
  }

  fields = fields_in(zones, grid.width)

  // Hatching over the whole tray leaves only the jelly between its lines.
  largest = fields.max_by(field => field.area) else return [cells_in(zones, :margin)]

  // Jelly that reaches all four walls goes right round the drawing, so a house that stands on a
  // wall has an inside. If none does, the tray is cut apart, and all that's at a wall is outside.
  walls_needed = if fields.any(field => field.walls.size == 4) { 4 } else { 1 }
  outside = fields.filter(field => field.walls.size >= walls_needed).map(field => field.shore)
  if outside.sum(shore => shore.size) * 4 >= largest.shore.size { return outside }

  // A frame along the walls has next to no outside, so it can only be seen from within.
  fields.filter(field => field.walls.size < walls_needed).map(field => field.shore)
}

// Leaves out the nooks, which don't stop a drawing from standing out.
pub fn sides_among(shores: [List<Size>]) -> List<List<Size>> {
  longest = shores.map(shore => shore.size).max() else 0
  shores.filter(shore => shore.size * 4 >= longest)
}

fn cells_in(zones: [Zone], wanted: Zone) -> List<Size> {
  List.filled_by(zones.size, index => Size(index)).filter(index => zones[index] == wanted)
}

// A field stops at the margin, so a ring that isn't quite closed still has an inside.
fn fields_in(zones: [Zone], width: Side) -> List<Field> {
  var is_open = zones.map(zone => zone is :band | :beyond), fields = List<Field>()
  for first in 0..zones.size {
    if not replace(edit is_open[first], false) { continue }

    var field = Field {}, waiting: List<Size> = [first]
    while waiting.pop() is some(index) {
      field.area += 1
      if zones[index] == :band { field.shore.push(index) }
      for (right, down) in [(-1, 0), (1, 0), (0, -1), (0, 1)] {
        next = index + right + down * width
        if not (0 <= index % width + right < width and 0 <= next < zones.size) {
          _ = field.walls.add((right, down))
        } else if replace(edit is_open[next], false) {
          waiting.push(next)
        }
      }
    }

    fields.push(field)
  }

  fields
}
