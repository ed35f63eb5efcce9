// The tray is 60 cells by 40.
fn surround_of(is_painted: fn(Int, Int) -> Bool) -> List<(Int, Int)> {
  cells = List.filled_by(60 * 40, index => Size(index))
  of(cells.filter(index => is_painted(index % 60, index / 60)), Grid {
    width: 60,
    height: 40,
  }).cells.map(index => (index % 60, index / 60))
}

// How far a cell is from (30, y), going round a square.
fn reach(x: Int, y: Int, center_y: Int) -> Int { max((x - 30).abs(), (y - center_y).abs()) }

test "a dot is surrounded from two to four cells away" {
  cells = surround_of((x, y) => x == 30 and y == 20)
  expect cells.size == 36
    and cells.filter(((_, y)) => y == 20).map(((x, _)) => x).sorted() == [26, 27, 33, 34]
}

test "a ring's inside is left out, though it has a small gap or stands on a wall" {
  (center_y, gap) = each((20, 0), (20, 4), (29, 0), (35, 0))
  cells = surround_of((x, y) => reach(x, y, center_y) == 10 and not (y < 20 and 30 <= x < 30 + gap))
  expect cells.size > 100 and cells.all(((x, y)) => reach(x, y, center_y) > 10)
}

test "a ring's inside is left out, though it's most of the tray" {
  bottom = each(34, 45)
  cells = surround_of(
    (x, y) => (x is 5 | 54 and 5 <= y <= bottom) or ((y == 5 or y == bottom) and 5 <= x <= 54)
  )
  expect cells.size > 200 and cells.all(((x, y)) => not (5 <= x <= 54 and 5 <= y <= bottom))
}

test "a line from wall to wall has both of its sides" {
  cells = surround_of((x, _) => x == 25)
  expect cells.size == 4 * 40 and cells.all(((x, _)) => x is 21 | 22 | 28 | 29)
}

test "a frame along the walls is surrounded on its inside" {
  corner = each(0, 8)
  cells =
    surround_of((x, y) => x + y == corner or (x + y > corner and (x is 0 | 59 or y is 0 | 39)))
  expect cells.size > 300
}

test "a picture in a frame needs color on all sides, though the frame leaves a corner out" {
  corner = each(0, 8)
  cells =
    surround_of((x, y) => x + y == corner or (x + y > corner and (x is 0 | 59 or y is 0 | 28 | 39)))
  expect cells.has((30, 25)) and cells.has((30, 31)) and not cells.has((0, 0))
}

test "hatching over the whole tray is surrounded between its lines" {
  expect surround_of((x, _) => x % 3 == 0).size == 40 * 40
}

test "a large piece has at least a quarter as much of the surround as the longest" {
  pieces = [9, 40, 10].map(size => List.filled(size, Size(0)))
  expect Surround(pieces).large_pieces.map(piece => piece.size) == [40, 10]
}

// A stroke runs across or down, at least eight cells from the walls beside it. Its ends may be
// anywhere, so it may stop in the open, or at a wall or another stroke.
type Lane = Int where 8 <= it < 32
type End = Int where -20 <= it < 80
data Stroke { is_across: Bool, lane: Lane, ends: (End, End) }

fn Stroke.covers(self, x: Int, y: Int) -> Bool {
  (along, is_in_lane) = if @is_across { (x, y == @lane) } else { (y, x == @lane * 3 / 2) }
  is_in_lane and min(@ends.0, @ends.1) <= along <= max(@ends.0, @ends.1)
}

// Each row and column of cells, as it's seen from either end.
fn lines_of_sight() -> List<List<(Int, Int)>> {
  rows = List.filled_by(40, y => List.filled_by(60, x => (Int(x), Int(y))))
  columns = List.filled_by(60, x => List.filled_by(40, y => (Int(x), Int(y))))
  (rows + columns).flat_map(line => [line, line.reversed()])
}

test "in a picture that cuts the tray apart, whatever can be seen from a wall needs color" (
  is_across: Bool,
  lane: Lane,
  others: [Stroke; 4],
) {
  strokes = [Stroke { is_across, lane, ends: (0, 59) }] + others[..]
  cells = Set.of(surround_of((x, y) => strokes.any(stroke => stroke.covers(x, y))))
  for line in lines_of_sight() {
    first_near = line.find_where(((x, y)) => any k in 0..25 {
      (right, down) = (k % 5 - 2, k / 5 - 2)
      right * right + down * down <= 4
        and 0 <= x + right < 60
        and 0 <= y + down < 40
        and strokes.any(stroke => stroke.covers(x + right, y + down))
    })

    if first_near is some(place) and place > 0 { expect cells.has(line[place - 1]) }
  }
}
