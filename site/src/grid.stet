// A tray's cells, and the places on it. A place is measured in cells, from the top left corner. The
// cells are numbered in rows from the top, and that number is a cell's index.
import shading { Vec2, floor, vec2 }

pub type Side = Int where 2 <= it <= 1024

// A cell's column and row, which may lie beyond a wall.
pub data Point { x: Int, y: Int }

// A hand may be far beyond the tray, but no window shows this many cells.
pub fn Point.under(at: Vec2) -> Point {
  Point {
    x: floor(at.x).to_int_clamped(-99_999, 99_999),
    y: floor(at.y).to_int_clamped(-99_999, 99_999),
  }
}

// The cell's top left corner.
pub fn Point.corner(self) -> Vec2 { vec2(F32(@x), F32(@y)) }

pub fn Point.center(self) -> Vec2 { @corner() + 0.5 }

pub data Grid { width: Side, height: Side }

pub fn Grid.size(self) -> Vec2 { vec2(F32(@width), F32(@height)) }

pub fn Grid.cell_count(self) -> Size { @width * @height }

pub fn Grid.point_of(self, index: Size) -> Point { Point { x: index % @width, y: index / @width } }

// Calls `visit` with the index and the point of each cell from one corner of a block to the other.
// The part that's outside the tray has no cells.
pub fn Grid.each_cell_in(self, first: Point, last: Point, visit: fn(Size, Point)) {
  for y in max(first.y, 0)..min(last.y + 1, @height) {
    for x in max(first.x, 0)..min(last.x + 1, @width) { visit(y * @width + x, Point { x, y }) }
  }
}

// The same, for a square that reaches this many cells each way from its middle.
pub fn Grid.each_cell_round(self, middle: Point, reach: u8, visit: fn(Size, Point)) {
  Point { x, y } = middle
  @each_cell_in(Point { x: x - reach, y: y - reach }, Point { x: x + reach, y: y + reach }, visit)
}

// Calls `visit` with the index and the center of each cell whose center is in a circle.
pub fn Grid.each_cell_near(self, center: Vec2, radius: F32, visit: fn(Size, Vec2)) {
  @each_cell_in(Point.under(center - radius), Point.under(center + radius), (index, point) => {
    at = point.center()
    if (at - center).length() <= radius { visit(index, at) }
  })
}
