import ./link
import ./stencil { Spot }
import ./world { World }
import ./helpers/hunts { draw }

fn Draft.spot_at(self, x: Int, y: Int) -> Spot { @stencil.spots[y * @stencil.width + x] }

// The spots down a column, with each run of one kind listed once.
fn Draft.spots_down(self, x: Int) -> List<Spot> {
  var spots = List<Spot>()
  for y in 0..@stencil.height {
    if spots.last() != @spot_at(x, y) { spots.push(@spot_at(x, y)) }
  }

  spots
}

test "a stroke across another secret leaves a gap on both sides, and Undo goes back through both" {
  var draft = Draft(100, 80, 1)
  expect not draft.has_stroke() and not draft.may_begin_secret() and draft.finished() is none

  draw(edit draft, [(20, 30), (80, 30)])
  first = copy draft
  draw(edit draft, [(10, 70), (20, 70)])
  draft.begin_secret()
  draw(edit draft, [(50, 5), (50, 60)])
  expect draft.spots_down(50) == [:bare, :wet, :shaded, :dry, :shaded, :wet, :bare]

  draft.undo()
  expect draft.place() == 1 and draft.finished()?.sketches.size == 1

  draft.undo()
  expect draft == first and draft.buffer_left() < supply

  draft.undo()
  expect draft == Draft(100, 80, 1) and draft.buffer_left() == supply
}

test "a stroke that paints nothing isn't one, and uses no buffer" {
  var draft = Draft(100, 80, 1)
  draw(edit draft, [(50, 40)])
  draft.begin_secret()
  before = copy draft
  draw(edit draft, [(48, 36), (55, 40)])
  draw(edit draft, [(-300, -9), (400, -9)])
  expect draft == before
}

test "a stroke that leaves the tray and comes back is still one stroke" {
  var draft = Draft(100, 80, 1)
  draw(edit draft, [(20, 30), (20, -50), (70, -50), (70, 30)])
  expect [20, 45, 70].map(x => draft.spot_at(x, 0)) == [:wet, :bare, :wet]

  draft.undo()
  expect not draft.has_stroke()
}

test "a stroke isn't joined to one that was abandoned" {
  var draft = Draft(100, 80, 1)
  draft.follow(Point { x: 20, y: 40 }, true)
  draft.abandon_stroke()
  draw(edit draft, [(80, 40)])
  expect [20, 50, 80].map(x => draft.spot_at(x, 40)) == [:wet, :bare, :wet]
}

test "a slow stroke costs no more than a quick one, and ends under the hand" {
  var slow = Draft(100, 80, 1), quick = Draft(100, 80, 1)
  draw(edit slow, List.filled_by(620, k => (10 + k / 10, 40 + k % 2 * 2)))
  draw(edit quick, [(10, 40), (71, 42)])
  expect slow.buffer_left() == quick.buffer_left() and slow.stencil.tip == quick.stencil.tip
}

test "there's no seventh secret, and no stroke once the buffer has run out" {
  var draft = Draft(266, 142, 1)
  for k in 0..6 {
    draw(edit draft, [(10 + k * 30, 10)])
    draft.begin_secret()
  }

  draw(edit draft, List.filled_by(30, k => (k % 2 * 250, 40 + k)))
  expect draft.place() == 5 and draft.buffer_left() == 0

  empty = copy draft
  draw(edit draft, [(10, 130), (200, 130)])
  expect draft == empty
}

type Reach = Int where -10 <= it < 50
type Move = to(Reach, Reach, Bool) | undo | next | rename(Text)
type Moves = List<Move> where it.size <= 30

test "what shows is what's saved and hidden, and every secret in it has some paint" (moves: Moves) {
  var draft = Draft(40, 40, 1)
  for move in moves {
    match move {
      :to(x, y, is_pressed) => draft.follow(Point { x, y }, is_pressed)
      :undo => draft.undo()
      :next => draft.begin_secret()
      :rename(typed) => draft.rename(typed)
    }
  }

  saved = link.hunt_of(link.code_of(draft.hunt)) else panic("it can be read")
  expect Draft.of(saved).stencil.spots == draft.stencil.spots

  outlines = draft.finished().map(stencil.outlines_of) else []
  hidden = outlines.flat_map(outline => outline)
  expect outlines.all(outline => not outline.is_empty())
  expect every index, spot in draft.stencil.spots { hidden.has(index) == (spot is :wet | :dry) }
}

test "Undo leaves the drawing and the buffer as they were before the stroke" (
  strokes: [(Bool, [(Reach, Reach); 3]); 5],
) {
  var draft = Draft(40, 40, 1), before = List<Draft>()
  for (is_next, path) in strokes {
    if is_next { draft.begin_secret() }
    was = copy draft
    draw(edit draft, path.map(((x, y)) => (Int(x), Int(y))))
    if draft != was { before.push(was) }
  }

  while before.pop() is some(was) {
    draft.undo()
    expect draft == was
  }
}

// The garden's drawings are largest in a tray of this shape, and their lines are 3.3 cells wide.
// The keyboard's steps of four cells are the dearest way to draw.
test "there's buffer to spare after six drawings like the garden's, of eight strokes each" {
  var draft = Draft(238, 159, 1)
  for k, secret in World.new(238, 159, :garden, 1).secrets {
    length = secret.outline.size * 10 / 33
    for row in 0..8 {
      (left, top) = (10 + k % 3 * 75, 10 + k / 3 * 75 + row * 6)
      draw(edit draft, List.filled_by(length / 8 / 4 + 2, step => (left + step * 4, top)))
    }

    draft.begin_secret()
  }

  expect draft.place() == 5 and draft.buffer_left() > supply / 10
}
