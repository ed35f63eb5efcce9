// The shading or a wall can leave a secret only a cell or two wide, which the picture's blur would
// wash out. So the picture makes such a sliver wider. Its cells stay as they are.
import ./grid { Grid, Point, Side }
import ./reach
import ./secrets { Secret }
import ./tray { Tray }

// The tray's rounded corners, its shadow and its shine cover this many cells beside a wall.
const dim_border = 2

// The thin cells of one of a hunt's secrets. `place` is that secret's place among them.
pub data Slivers { place: Size, cells: List<Size> }

pub fn of(secrets: [Secret], grid: Grid) -> List<Slivers> {
  // Each is part of the secret that it waits on.
  claim every slivers in result {
    slivers.place < secrets.size
      and every index in slivers.cells { secrets[slivers.place].outline.has(index) }
  }

  List
    .filled_by(secrets.size, place => Slivers { place, cells: among(secrets[place].outline, grid) })
    .filter(slivers => not slivers.cells.is_empty())
}

// The cells that the picture shows as purple, so that the slivers can be seen until they melt.
pub fn Slivers.fringe_in(self, tray: Tray, secrets: [Secret]) -> List<Size> {
  // It can't give away a secret that color hasn't reached.
  claim if reach.is_untouched(secrets[@place], tray) { result.is_empty() }

  if not reach.is_reached(secrets[@place], tray) { return [] }
  @cells
    .filter(index => tray.cells[index].tint() == 0)
    .flat_map(index => widened(index, tray.grid()))
}

// The cells of an outline that are more than a cell away from any full three by three of it.
fn among(outline: [Size], grid: Grid) -> List<Size> {
  var is_painted = List.filled(grid.cell_count(), false), is_thick = copy is_painted
  for index in outline { is_painted[index] = true }
  for index in outline {
    middle = grid.point_of(index)
    var painted_count = 0
    grid.each_cell_round(middle, 1, (near, _) => if is_painted[near] { painted_count += 1 })
    if painted_count == 9 {
      grid.each_cell_round(middle, 2, (near, _) => is_thick[near] = true)
    }
  }

  outline.filter(index => not is_thick[index])
}

// The cells that one cell of a sliver is drawn over.
fn widened(index: Size, grid: Grid) -> List<Size> {
  Point { x, y } = grid.point_of(index)
  ((left, right), (top, bottom)) = (span(x, grid.width), span(y, grid.height))
  var cells = List<Size>()
  grid.each_cell_in(Point { x: left, y: top }, Point { x: right, y: bottom }, (near, _) => {
    cells.push(near)
  })

  cells
}

// A cell more on either hand, and by a wall, enough that three are in plain sight.
fn span(place: Int, side: Side) -> (Int, Int) {
  (min(place - 1, side - dim_border - 3), max(place + 1, dim_border + 2))
}
