import ./tray { Grain }

test "a splash colors the cells under it, and what's over the edge is lost" {
  var tray = Tray.new(30, 20, (_, _) => Grain { capacity: 0, ease: 64 })
  pour(edit tray, :alkali, Splash { at: vec2(28.5, 5.5), radius: 4, strength: 1000 })
  expect [28, 26, 24, 0].map(x => tray.cells[5 * 30 + x].tint()) == [-1000, -500, 0, 0]

  poured = tray.alkali_poured
  pour(edit tray, :alkali, Splash { at: vec2(-50, 900), radius: 4, strength: 1000 })
  expect tray.alkali_poured == poured
}

test "a quick stroke of buffer has no gaps, and paints nothing beside it" {
  var tray = Tray.new(60, 20, (_, _) => Grain { capacity: 0, ease: 64 })
  expect paint(edit tray, vec2(-10, 10.5), vec2(50, 10.5))
  painted = tray.cells.map(cell => cell.capacity == painted_capacity)
  expect painted[8 * 60..13 * 60].chunks(60).all(row => not row[..50].has(false))
  expect not painted[..8 * 60].has(true) and not painted[13 * 60..].has(true)
}

test "every drop holds about the same" (seed: u8) {
  var tray = Tray.new(40, 40, (_, _) => Grain { capacity: 0, ease: 64 })
  var rng = random.new(seed)
  pour(edit tray, :acid, of_drop(vec2(15, 15) + chance.point(edit rng, vec2(10, 10)), edit rng))
  expect (tray.acid_poured - units_per_drop).abs() < units_per_drop / 200
}
