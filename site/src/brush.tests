import shading { vec2 }
import ./helpers/trays { even_tray }

test "a quick stroke of buffer has no gaps, and paints nothing beside it" {
  var tray = even_tray(60, 20)
  expect paint(edit tray, vec2(-10, 10.5), vec2(50, 10.5))
  painted = tray.cells.map(cell => cell.capacity == painted_capacity)
  expect painted[8 * 60..13 * 60].chunks(60).all(row => not row[..50].has(false))
  expect not painted[..8 * 60].has(true) and not painted[13 * 60..].has(true)
}
