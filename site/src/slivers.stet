// The shading or a wall can leave a secret only a cell or two wide, which the picture's blur would
// wash out. So the picture makes such a sliver wider. Its cells stay as they are.
import ./tray { Side }

// The tray's rounded corners, its shadow and its shine cover this many cells beside a wall.
const dim_border = 2

// The cells of an outline that are more than a cell away from any full three by three of it.
pub fn among(outline: [Size], width: Side, height: Side) -> List<Size> {
  var is_painted = List.filled(width * height, false), is_thick = List.filled(width * height, false)
  for index in outline { is_painted[index] = true }
  for index in outline {
    (x, y) = (index % width, index / width)
    if block((x - 1, x + 1), (y - 1, y + 1), width, height).count(near => is_painted[near]) == 9 {
      for near in block((x - 2, x + 2), (y - 2, y + 2), width, height) { is_thick[near] = true }
    }
  }

  outline.filter(index => not is_thick[index])
}

// The cells that one cell of a sliver is drawn over.
pub fn widened(index: Size, width: Side, height: Side) -> List<Size> {
  block(span(index % width, width), span(index / width, height), width, height)
}

// A cell more on either hand, and by a wall, enough that three are in plain sight.
fn span(place: Size, side: Side) -> (Int, Int) {
  (min(place - 1, side - dim_border - 3), max(place + 1, dim_border + 2))
}

// The tray's cells from the first column and row to the last.
fn block(columns: (Int, Int), rows: (Int, Int), width: Side, height: Side) -> List<Size> {
  var cells = List<Size>()
  for y in max(rows.0, 0)..min(rows.1 + 1, height) {
    for x in max(columns.0, 0)..min(columns.1 + 1, width) { cells.push(y * width + x) }
  }

  cells
}
