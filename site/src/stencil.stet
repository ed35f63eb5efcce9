// Which cells a hunt's strokes cover. It's all in whole numbers, so every browser gets the same.
import shading { Vec2 }
import ./grid { Grid, Point, Side }
import ./hunt { Hunt, Mark }

// Jelly this near a secret takes no paint from a later one, so each has room for color round it.
pub const clearance = 8

// The secret that's being drawn is `wet`, and those before it are `dry`.
pub type Spot = bare | wet | dry | shaded

// The spots come in rows from the top, as a tray's cells do. `tip` is where the last mark ended.
pub type Stencil {
  pub readonly width: Side,
  pub readonly height: Side,
  pub readonly spots: List<Spot>,
  pub readonly tip: Point = Point { x: 0, y: 0 },
}
  claim @spots.size == @width * @height
  // No paint can come near a finished secret.
  claim every center, spot in @spots { spot != :dry or is_cleared(@spots, @width, center) }

spec fn is_cleared(spots: [Spot], width: Side, center: Int) -> Bool {
  every index, spot in spots { spot is :dry | :shaded or not is_near(center, index, width) }
}

// Only bare jelly has changed, and only into this.
spec fn only_turned(was: [Spot], now: [Spot], kind: Spot) -> Bool {
  was.size == now.size
    and every index, spot in was { now[index] == spot or (spot == :bare and now[index] == kind) }
}

spec fn is_near(a: Int, b: Int, width: Side) -> Bool {
  (right, down) = (b % width - a % width, b / width - a / width)
  right * right + down * down <= 8 * 8
}

pub fn Stencil.new(width: Side, height: Side) -> Stencil {
  Stencil { width, height, spots: List.filled(width * height, Spot.bare) }
}

pub fn Stencil.grid(self) -> Grid { Grid { width: @width, height: @height } }

pub fn Stencil.size(self) -> Vec2 { @grid().size() }

// The indexes of each secret's cells.
pub fn outlines_of(hunt: Hunt) -> List<List<Size>> {
  var stencil = Stencil(hunt.width, hunt.height), outlines = List<List<Size>>()
  for sketch in hunt.sketches {
    for mark in sketch.marks { stencil.trace(mark) }
    outlines.push(stencil.dry())
  }

  outlines
}

pub fn Stencil.trace(edit self, mark: Mark) {
  claim only_turned(old @spots, @spots, :wet)

  (from, to) = match mark {
    :start(x, y) | :jump(x, y) => (Point { x, y }, Point { x, y })
    :step(right, down) => (@tip, Point { x: @tip.x + right, y: @tip.y + down })
  }

  for index in @taking_paint(from, to) {
    invariant only_turned(old @spots, @spots, :wet)

    @spots[index] = :wet
  }

  @tip = to
}

// The cells that would be wet after the dropper had gone along this line.
pub fn Stencil.taking_paint(self, from: Point, to: Point) -> List<Size> {
  claim every index in result { index < @spots.size and @spots[index] is :bare | :wet }

  var cells = List<Size>()
  for y in max(min(from.y, to.y) - 2, 0)..min(max(from.y, to.y) + 3, @height) {
    for x in max(min(from.x, to.x) - 2, 0)..min(max(from.x, to.x) + 3, @width) {
      index = y * @width + x
      if @spots[index] is :bare | :wet and is_under_brush(Point { x, y }, from, to) {
        cells.push(index)
      }
    }
  }

  cells
}

// The brush reaches 2.3 cells from its line, as it does on a tray in play.
fn is_under_brush(at: Point, from: Point, to: Point) -> Bool {
  (x, y, right, down) = (at.x - from.x, at.y - from.y, to.x - from.x, to.y - from.y)
  (along, aside, length) = (x * right + y * down, x * down - y * right, squared(right, down))
  if along <= 0 { return squared(x, y) <= 5 }
  if along >= length { return squared(x - right, y - down) <= 5 }
  aside * aside * 100 <= length * 23 * 23
}

inline fn squared(x: Int, y: Int) -> Int { x * x + y * y }

// Finishes a secret, and shades the jelly round it. Returns its cells.
pub fn Stencil.dry(edit self) -> List<Size> {
  claim every index, was in old @spots { result.has(index) == (was == :wet) }
  claim every index, was in old @spots { (@spots[index] == :dry) == (was is :wet | :dry) }

  var outline = List<Size>()
  for index, edit spot in @spots {
    if spot == :wet {
      spot = :dry
      outline.push(index)
    }
  }

  spec dried = @spots
  prove every center, spot in dried {
    spot != :dry or outline.has(center) or is_cleared(dried, @width, center)
  }

  for done, center in outline {
    invariant only_turned(dried, @spots, :shaded)
      and every earlier in outline[..done] { is_cleared(@spots, @width, earlier) }

    shade_round(edit @spots, @width, @height, center)
  }

  outline
}

fn shade_round(edit spots: List<Spot>, width: Side, height: Side, center: Size) {
  proved require spots.size == width * height and not spots.has(:wet)
  claim only_turned(old spots, spots, :shaded) and is_cleared(spots, width, center)

  (column, row) = (center % width, center / width)
  for y in max(row - clearance, 0)..min(row + clearance + 1, height) {
    invariant every index, spot in spots {
      index / width >= y or spot != :bare or not is_near(center, index, width)
    }

    for x in max(column - clearance, 0)..min(column + clearance + 1, width) {
      invariant every index, spot in spots {
        index >= y * width + x or spot != :bare or not is_near(center, index, width)
      }

      if spots[y * width + x] == :bare and squared(x - column, y - row) <= clearance * clearance {
        spots[y * width + x] = :shaded
      }
    }
  }
}
