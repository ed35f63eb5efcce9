const small = Grid { width: 7, height: 5 }

type Reach = Int where -4 <= it < 11

fn all_cells() -> List<Size> { List.filled_by(small.cell_count(), index => Size(index)) }

test "cells are numbered in rows from the top" {
  expect small.point_of(9) == Point { x: 2, y: 1 }
  expect small.point_of(9).center() == vec2(2.5, 1.5)
  expect Point.under(vec2(-0.5, 1.9)) == Point { x: -1, y: 1 }
}

test "a block has just its cells that are in the tray" (corners: [Reach; 4]) {
  (first, last) = (Point { x: corners[0], y: corners[1] }, Point { x: corners[2], y: corners[3] })
  var visited = List<Size>()
  small.each_cell_in(first, last, (index, _) => visited.push(index))
  expect visited == all_cells()
    .filter(index => first.x <= index % 7 <= last.x and first.y <= index / 7 <= last.y)
}

test "a circle has just its cells that are in the tray" (x: Reach, y: Reach, quarters: Reach) {
  (center, radius) = (vec2(F32(x), F32(y)) * 0.75, F32(quarters + 4) / 4)
  var visited = List<Size>()
  small.each_cell_near(center, radius, (index, _) => visited.push(index))
  expect visited == all_cells()
    .filter(index => (vec2(F32(index % 7), F32(index / 7)) + 0.5 - center).length() <= radius)
}
