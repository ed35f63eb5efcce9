// What it takes to find a drawing. Places are pixels, in a window of 800 by 520.
import ./world { World }
import ./helpers/hunts { across, drawn, hidden, house, in_cells, ring, round_tree, row, tree }
import ./helpers/worlds { run_for, use_tool }

// Drips at each place, and says if the secret is found within the time.
fn is_found_by(edit world: World, places: [(Int, Int)], seconds: Int = 3) -> Bool {
  for place in places { use_tool(edit world, :juice, in_cells(place)) }
  run_for(edit world, seconds)
  world.secrets[0].is_found
}

test "a tree that joins the ground to the top wall isn't found until color goes round it" {
  set_time_limit(10m)
  var world = hidden(drawn(tree()))
  expect not is_found_by(edit world, row(408), seconds: 30) and world.score is none
  expect not is_found_by(edit world, row(355))
  expect is_found_by(edit world, round_tree())
}

test "a house between the sky and the ground isn't found until color goes round it" {
  set_time_limit(10m)
  var world = hidden(drawn(house()))
  expect not is_found_by(edit world, row(100) + row(404), seconds: 30)

  above_ground = row(362).filter(((x, _)) => not (330 < x < 470))
  walls = [315, 270].flat_map(y => [(308, y), (492, y)])
  roof = [(340, 220), (400, 178), (460, 220)]
  expect is_found_by(edit world, row(143) + above_ground + walls + roof)
}

test "a ring, and a house that stands on a wall, are found from the outside alone" {
  set_time_limit(10m)
  (path, drips, middle) = each(
    (ring(400, 250, 70), ring(400, 250, 95)[..40].chunks(4).map(four => four[0]), (400, 250)),
    (
      [(330, 425), (330, 320), (400, 260), (470, 320), (470, 425)],
      [(305, 390), (305, 330), (345, 275), (400, 235), (455, 275), (495, 330), (495, 390)],
      (400, 360),
    ),
  )
  var world = hidden(drawn([path]))
  expect is_found_by(edit world, drips)
  expect world.tray.cells[world.tray.index_under(in_cells(middle))].balance == 0
}

test "a line right across the tray needs color on both sides" {
  set_time_limit(10m)
  var world = hidden(drawn([across(250)]))
  expect not is_found_by(edit world, row(225), seconds: 10)
  expect is_found_by(edit world, row(275))
}

test "a frame along the walls is found from within" {
  set_time_limit(10m)
  var world = hidden(drawn([[(56, 89), (744, 89), (744, 414), (56, 414), (56, 89)]]))
  sides = [165, 220, 280, 335].flat_map(y => [(85, y), (715, y)])
  expect is_found_by(edit world, row(118) + row(385) + sides)
}

test "given time, the child finds the tree and the house" {
  set_time_limit(30m)
  var world = hidden(drawn(each(tree(), house())))
  world.may_child_play = true
  for _ in 0..600 * 60 {
    if world.score is none { world.step() }
  }

  expect world.score?.has_child_helped == true
}

// The lines are so long that the house has only a sixth of the jelly round the secret.
test "color along both sides of its long lines doesn't find a house that's less than half shown" {
  var world = hidden(drawn(house()))
  var tray = copy world.tray, secret = copy world.secrets[0]
  (top, bottom) = (in_cells((0, 160)).y, in_cells((0, 292)).y)
  (left, right) = (in_cells((300, 0)).x, in_cells((500, 0)).x)
  for index in 0..tray.cells.size {
    (x, y) = (F32(index % tray.width), F32(index / tray.width))
    if not (left < x < right and top < y < bottom) { _ = tray.pour(index, :acid, 5000) }
  }

  secret.look_in(tray)
  expect not secret.is_found
}
