test "acid and alkali cancel one for one" {
  var cell = Cell(0, 64)
  _ = cell.pour(:acid, 500)
  _ = cell.pour(:alkali, 200)
  expect (cell.acid(), cell.alkali(), cell.salt) == (300, 0, 200)

  _ = cell.pour(:alkali, 700)
  expect (cell.acid(), cell.alkali(), cell.salt) == (0, 400, 500)
}

test "a buffer hides either liquid up to its capacity, and not one unit more" (liquid: Liquid) {
  var cell = Cell(0, 64)
  cell.paint_buffer(1000)
  _ = cell.pour(liquid, 1000)
  expect cell.tint() == 0

  _ = cell.pour(liquid, 1)
  expect cell.tint() == (if liquid == :acid { 1 } else { -1 })
}

test "alkali frees a buffer that's full of acid, so the cell is purple again for a while" {
  var cell = Cell(1000, 64)
  _ = cell.pour(:acid, 1500)
  _ = cell.pour(:alkali, 500)
  expect cell.tint() == 0

  _ = cell.pour(:alkali, 2000)
  expect cell.tint() == 0

  _ = cell.pour(:alkali, 1)
  expect cell.tint() == -1
}

test "buffer that's painted on a color soaks it up" (liquid: Liquid) {
  var cell = Cell(0, 64)
  _ = cell.pour(liquid, 900)
  cell.paint_buffer(1000)
  expect cell.tint() == 0 and cell.balance.abs() == 900
}

test "a cell at full strength takes no more" {
  var cell = Cell(100, 64)
  expect cell.pour(:acid, 60_000) == 60_000
  expect cell.pour(:acid, 60_000) == 100
  expect cell.pour(:acid, 60_000) == 0
}

test "liquid seeps slowly into buffer" {
  var source = Cell(0, 64), plain = Cell(0, 64), painted = Cell(0, 64)
  painted.paint_buffer(45_000)
  _ = source.pour(:acid, 2560)
  seep(edit source, edit painted)
  expect painted.acid() == 20

  seep(edit source, edit plain)
  expect plain.acid() == 635
}

test "a buffer gives a purple neighbor only its excess, however much room that has" {
  var full = Cell(1000, 64), empty = Cell(60_000, 64)
  _ = full.pour(:acid, 1400)
  for _ in 0..100 { seep(edit full, edit empty) }

  // The last three units are too few to flow.
  expect (full.acid(), empty.acid()) == (1003, 397)
}

test "a green neighbor draws acid out of a buffer, and all of it makes salt" {
  var holder = Cell(1000, 64), green = Cell(0, 64)
  _ = holder.pour(:acid, 1000)
  _ = green.pour(:alkali, 400)
  seep(edit holder, edit green)
  expect (holder.acid(), green.alkali(), holder.salt + green.salt) == (900, 300, 100)
}
