// Which cells a hunt's strokes cover. It's all in whole numbers, so every browser gets the same.
import shading { Vec2, floor, vec2 }
import ./hunt { Hunt, Mark }
import ./tray { Side }

// Jelly this near a secret takes no paint from a later one, so each has room for color round it.
pub const clearance = 8

// The secret that's being drawn is `wet`, and those before it are `dry`.
pub type Spot = bare | wet | dry | shaded

pub data Point { x: Int, y: Int }

// A hand may be far beyond the tray, but no window shows this many cells.
pub fn Point.under(at: Vec2) -> Point {
  Point {
    x: floor(at.x).to_int_clamped(-99_999, 99_999),
    y: floor(at.y).to_int_clamped(-99_999, 99_999),
  }
}

// The spots come in rows from the top, as a tray's cells do. `tip` is where the last mark ended.
pub type Stencil {
  pub readonly width: Side,
  pub readonly height: Side,
  pub readonly spots: List<Spot>,
  pub readonly tip: Point = Point { x: 0, y: 0 },
}
  claim @spots.size == @width * @height

pub fn Stencil.new(width: Side, height: Side) -> Stencil {
  Stencil { width, height, spots: List.filled(width * height, Spot.bare) }
}

pub fn Stencil.size(self) -> Vec2 { vec2(F32(@width), F32(@height)) }

// The indexes of each secret's cells.
pub fn outlines_of(hunt: Hunt) -> List<List<Size>> {
  var stencil = Stencil(hunt.width, hunt.height), outlines = List<List<Size>>()
  for sketch in hunt.sketches {
    for mark in sketch.marks { stencil.trace(mark) }
    outlines.push(stencil.dry())
  }

  outlines
}

pub fn Stencil.trace(edit self, mark: Mark) {
  (from, to) = match mark {
    :start(x, y) | :jump(x, y) => (Point { x, y }, Point { x, y })
    :step(right, down) => (@tip, Point { x: @tip.x + right, y: @tip.y + down })
  }

  for index in @taking_paint(from, to) { @spots[index] = :wet }
  @tip = to
}

// The cells that would be wet after the dropper had gone along this line.
pub fn Stencil.taking_paint(self, from: Point, to: Point) -> List<Size> {
  var cells = List<Size>()
  for y in max(min(from.y, to.y) - 2, 0)..min(max(from.y, to.y) + 3, @height) {
    for x in max(min(from.x, to.x) - 2, 0)..min(max(from.x, to.x) + 3, @width) {
      index = y * @width + x
      if @spots[index] is :bare | :wet and is_under_brush(Point { x, y }, from, to) {
        cells.push(index)
      }
    }
  }

  cells
}

// The brush reaches 2.3 cells from its line, as it does on a tray in play.
fn is_under_brush(at: Point, from: Point, to: Point) -> Bool {
  (x, y, right, down) = (at.x - from.x, at.y - from.y, to.x - from.x, to.y - from.y)
  (along, aside, length) = (x * right + y * down, x * down - y * right, squared(right, down))
  if along <= 0 { return squared(x, y) <= 5 }
  if along >= length { return squared(x - right, y - down) <= 5 }
  aside * aside * 100 <= length * 23 * 23
}

pub inline fn squared(x: Int, y: Int) -> Int { x * x + y * y }

// Finishes a secret, and shades the jelly round it. Returns its cells.
pub fn Stencil.dry(edit self) -> List<Size> {
  var outline = List<Size>()
  for index, edit spot in @spots {
    if spot == :wet {
      spot = :dry
      outline.push(index)
    }
  }

  for center in outline {
    each_cell_within(@width, @height, center, clearance, index => {
      if @spots[index] == :bare { @spots[index] = :shaded }
    })
  }

  outline
}

pub fn each_cell_within(width: Side, height: Side, center: Size, radius: u8, visit: fn(Size)) {
  (column, row) = (center % width, center / width)
  for y in max(row - radius, 0)..min(row + radius + 1, height) {
    for x in max(column - radius, 0)..min(column + radius + 1, width) {
      if squared(x - column, y - row) <= Int(radius) * radius { visit(y * width + x) }
    }
  }
}
