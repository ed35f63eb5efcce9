import ./cell { Dose }
import ./helpers/trays { even_tray }

fn spread_times(edit tray: Tray, times: Size) {
  for _ in 0..times { tray.spread() }
}

// The first column of the top row that isn't pink.
fn border(tray: Tray) -> Int? { tray.cells.find_where(cell => cell.tint() <= 0) }

// Feeds acid to the left end of a strip, and alkali to the right.
fn feed(edit strip: Tray, acid: Dose, alkali: Dose) {
  for _ in 0..3000 {
    _ = strip.pour(0, :acid, acid)
    _ = strip.pour(strip.width - 1, :alkali, alkali)
    strip.spread()
  }
}

// A lone cell trades with one side first, which shifts it by part of a cell. Real drops cover
// many, so this one covers the middle four.
test "a drop spreads as far in every direction" {
  var tray = even_tray(40, 40)
  for _ in 0..60 {
    for index in [779, 780, 819, 820] { _ = tray.pour(index, :acid, 5000) }
    tray.spread()
  }

  [left, right, up, down] = [(13, 19), (26, 19), (19, 13), (19, 26)].map(
    ((x, y)) => tray.cells[y * 40 + x].tint()
  ) else panic("there are four")
  expect left == right > 500 and up == down and (left - up).abs() < 10
}

test "liquid stays inside the tray's walls, and reaches every corner" {
  var tray = even_tray(9, 7)
  _ = tray.pour(8, :alkali, 60_000)
  tray.spread()
  expect tray.cells[9].tint() == 0  // This is the start of the next row.

  spread_times(edit tray, 500)
  expect tray.cells.all(cell => cell.tint() < -900)
  expect tray.totals() == Totals { acid: 0, alkali: 60_000, salt: 0 }
}

test "a border stalls between equal drips, and retreats from the stronger" {
  var strip = even_tray(40, 2)
  feed(edit strip, 200, 200)
  expect border(strip) == 20

  feed(edit strip, 200, 200)
  expect border(strip) == 20

  // The extra alkali comes to 1,125 a cell, and the tint falls by about 320 from one to the next.
  feed(edit strip, 200, 230)
  expect border(strip) == 17
}

test "a wall of buffer holds a color back until it's used up" {
  var strip = even_tray(9, 2)
  for wall in [4, 13] { strip.paint_buffer(wall, 20_000) }

  while strip.cells[4].acid() <= 20_000 and strip.cells[13].acid() <= 20_000 {
    expect strip.cells[4].tint() == 0 and strip.cells[5].acid() == 0
    _ = strip.pour(0, :acid, 300)
    strip.spread()
  }

  spread_times(edit strip, 200)
  expect strip.cells[4].tint() > 0 and strip.cells[8].tint() > 0
}

test "a fresh tray has its grain, in rows from the top" {
  tray = Tray.new(3, 2, (x, y) => Grain { capacity: 100 * y + x, ease: 1 + x })
  expect tray.cells.map(cell => cell.capacity) == [0, 1, 2, 100, 101, 102]
  expect tray.cells.map(cell => cell.ease) == [1, 2, 3, 1, 2, 3]
}
