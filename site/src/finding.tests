// What it takes to find a drawing. Places are pixels, in a window of 800 by 520.
import shading { Vec2, vec2 }
import ./draft { Draft, draw }
import ./grid { Point }
import ./hunt { ring }
import ./layout { Viewport }
import ./world { World }

pub type Path = List<(Int, Int)>

fn in_cells(pixel: (Int, Int)) -> Vec2 {
  Viewport(vec2(800, 520), vec2(281, 134)).place_at(vec2(F32(pixel.0), F32(pixel.1)))
}

fn hidden(picture: [Path]) -> World {
  (width, height) = layout.tray_shape(vec2(800, 520))
  var draft = Draft(width, height, 1)
  for path in picture {
    draw(edit draft, path.map(pixel => Point.under(in_cells(pixel))).map(at => (at.x, at.y)))
  }

  World.of_hunt(draft.finished() else panic("it has a stroke"))
}

// Drips at each place, and says if the secret is found within the time.
fn is_found_by(edit world: World, places: [(Int, Int)], seconds: Int = 3) -> Bool {
  for place in places {
    world.player.aim(in_cells(place))
    world.player.press()
    world.player.release()
  }

  for _ in 0..seconds * 60 { world.step() }
  world.secrets[0].is_found
}

fn across(y: Int) -> Path { [(40, y), (760, y)] }

pub fn row(y: Int) -> Path { List.filled_by(14, k => (75 + k * 50, y)) }

pub fn tree() -> List<Path> { [across(380), [(400, 380), (400, 190)], ring(400, 140, 52)] }

pub fn round_tree() -> Path {
  trunk = [310, 265, 220].flat_map(y => [(378, y), (422, y)])
  trunk + [(350, 195), (325, 150), (335, 105), (450, 195), (475, 150), (465, 105)]
}

fn house() -> List<Path> {
  [across(120), across(385), [(330, 385), (330, 260), (400, 200), (470, 260), (470, 385)]]
}

test "a tree that joins the ground to the top wall isn't found until color goes round it" {
  set_time_limit(10m)
  var world = hidden(tree())
  expect not is_found_by(edit world, row(408), seconds: 30) and world.score is none
  expect not is_found_by(edit world, row(355))
  expect is_found_by(edit world, round_tree())
}

test "a house between the sky and the ground isn't found until color goes round it" {
  set_time_limit(10m)
  var world = hidden(house())
  expect not is_found_by(edit world, row(100) + row(404), seconds: 30)

  above_ground = row(362).filter(((x, _)) => not (330 < x < 470))
  walls = [315, 270].flat_map(y => [(308, y), (492, y)])
  roof = [(340, 220), (400, 178), (460, 220)]
  expect is_found_by(edit world, row(143) + above_ground + walls + roof)
}

test "a ring, and a house that stands on a wall, are found from the outside alone" {
  set_time_limit(10m)
  (path, drips, middle) = each(
    (ring(400, 250, 70), ring(400, 250, 95)[..40].chunks(4).map(four => four[0]), (400, 250)),
    (
      [(330, 425), (330, 320), (400, 260), (470, 320), (470, 425)],
      [(305, 390), (305, 330), (345, 275), (400, 235), (455, 275), (495, 330), (495, 390)],
      (400, 360),
    ),
  )
  var world = hidden([path])
  expect is_found_by(edit world, drips)
  expect world.tray.cells[world.tray.index_under(in_cells(middle))].balance == 0
}

test "a line right across the tray needs color on both sides" {
  set_time_limit(10m)
  var world = hidden([across(250)])
  expect not is_found_by(edit world, row(225), seconds: 10)
  expect is_found_by(edit world, row(275))
}

test "a frame along the walls is found from within" {
  set_time_limit(10m)
  var world = hidden([[(56, 89), (744, 89), (744, 414), (56, 414), (56, 89)]])
  sides = [165, 220, 280, 335].flat_map(y => [(85, y), (715, y)])
  expect is_found_by(edit world, row(118) + row(385) + sides)
}

test "given time, the child finds the tree and the house" {
  set_time_limit(30m)
  var world = hidden(each(tree(), house()))
  world.may_child_play = true
  for _ in 0..600 * 60 {
    if world.score is none { world.step() }
  }

  expect world.score?.has_child_helped == true
}

// The lines are so long that the house has only a sixth of the jelly round the secret.
test "color along both sides of its long lines doesn't find a house that's less than half shown" {
  var world = hidden(house())
  var tray = copy world.tray, secret = copy world.secrets[0]
  (top, bottom) = (in_cells((0, 160)).y, in_cells((0, 292)).y)
  (left, right) = (in_cells((300, 0)).x, in_cells((500, 0)).x)
  for index in 0..tray.cells.size {
    (x, y) = (F32(index % tray.width), F32(index / tray.width))
    if not (left < x < right and top < y < bottom) { _ = tray.pour(index, :acid, 5000) }
  }

  secret.look_in(tray)
  expect not secret.is_found
}
