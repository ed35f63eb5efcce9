import shading { vec2 }
import ./brush { paint, painted_capacity }
import ./helpers/trays { even_tray }

test "a splash colors the cells under it, and what's over the edge is lost" {
  var tray = even_tray(30, 20)
  pour(edit tray, :alkali, Splash { at: vec2(28.5, 5.5), radius: 4, strength: 1000 })
  expect [28, 26, 24, 0].map(x => tray.cells[5 * 30 + x].tint()) == [-1000, -500, 0, 0]

  poured = tray.alkali_poured
  pour(edit tray, :alkali, Splash { at: vec2(-50, 900), radius: 4, strength: 1000 })
  expect tray.alkali_poured == poured
}

test "on open jelly, a drop is its splash to within half a percent, cell by cell" (seed: u8) {
  var dripped = even_tray(60, 60), splashed = even_tray(60, 60), rng = random.new(seed)
  drop = of_drop(vec2(15, 15) + chance.point(edit rng, vec2(10, 10)), edit rng)
  pour_drop(edit dripped, :acid, drop)
  pour(edit splashed, :acid, drop)
  expect dripped.acid_poured == units_per_drop
  expect (splashed.acid_poured - units_per_drop).abs() < units_per_drop / 200
  for index, cell in splashed.cells {
    expect (dripped.cells[index].acid() - cell.acid()).abs() <= (cell.acid() + 399) / 200
  }
}

test "a drop that just reaches a wall doesn't use up the buffer that it lands on" (seed: u8) {
  var tray = even_tray(60, 60), rng = random.new(seed)
  _ = paint(edit tray, vec2(0, 30.5), vec2(20, 30.5))
  pour_drop(edit tray, :acid, of_drop(vec2(5, 30), edit rng))
  expect tray.cells.all(cell => cell.capacity == 0 or cell.tint() == 0)
}

type Place = Int where 0 <= it < 60

// Nothing spreads here, so all of the color beyond a drop's petals has overflowed.
test "what doesn't fit under a drop goes to the nearest cells that have room" (x: Place, y: Place) {
  var tray = even_tray(60, 60), rng = random.new(1)
  at = vec2(F32(x), F32(y)) + 0.5
  for _ in 0..20 { pour_drop(edit tray, :alkali, of_drop(at, edit rng)) }

  var farthest_color: F32 = 0, nearest_room: F32 = 99
  for index, cell in tray.cells {
    distance = (vec2(F32(index % 60), F32(index / 60)) + 0.5 - at).length()
    if cell.tint() != 0 { farthest_color = max(farthest_color, distance) }
    if cell.tint() != -max_strength { nearest_room = min(nearest_room, distance) }
  }

  expect tray.alkali_poured == 20 * units_per_drop and farthest_color <= nearest_room + 1
}

test "a drop finds the last cell with room, in the far corner, and fills it" {
  var tray = even_tray(60, 60), rng = random.new(1)
  for index in 1..3600 { _ = tray.pour(index, :acid, max_strength) }
  tray.paint_buffer(0, painted_capacity)
  _ = tray.pour(0, :alkali, 70_000)
  pour_drop(edit tray, :acid, of_drop(vec2(59.9, 59.9), edit rng))
  expect tray.cells.all(cell => cell.tint() == max_strength)
}
