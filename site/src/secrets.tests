import math
import random
import shading { vec2 }
import test_tabs { becomes_true, css, wait }
import ./cell { Liquid }
import ./draft { Draft }
import ./drawings { Drawing }
import ./recipes { Recipe }
import ./world { World }
import ./helpers/hunts {
  across, draw, drawn, hidden, house, in_cells, ring, round_tree, row, three_secrets, tree,
}
import ./helpers/looking { hue_at, look }
import ./helpers/page {
  draw_path, finds, found_in, open_easel, open_garden, pour_fresh, press_at, progress,
}
import ./helpers/trays { even_tray, two_row_secret, wash }
import ./helpers/worlds { centers_of_drawings, names_found, run_for, tap, use_tool, which_found }

fn is_found_in(take secret: Secret, tray: Tray) -> Bool {
  secret.look_in(tray)
  secret.is_found
}

test "a secret is found while it's an island: not before, nor once its buffer is used up" {
  (width, height) = each((289, 131), (195, 195), (144, 262))
  var tray = even_tray(width, height)
  var rng = random.new(each(1, 2))
  hidden = drawings.hide(edit tray, each(Drawing.all[..6], Drawing.all[6..]), edit rng)
    .map(placed => placed.secret)
  expect hidden.size == 6 and hidden.all(secret => not is_found_in(secret, tray))

  wash(edit tray, :acid, 5000)
  expect hidden.all(secret => is_found_in(secret, tray))

  wash(edit tray, :acid, 56_000)
  expect hidden.all(secret => not is_found_in(secret, tray))

  // The other liquid brings the drawings back.
  wash(edit tray, :alkali, 50_000)
  expect hidden.all(secret => is_found_in(secret, tray))
}

test "a trace of color that's drawn as purple doesn't find a secret" {
  var tray = even_tray(266, 142)
  var rng = random.new(1)
  hidden = drawings.hide(edit tray, Drawing.all[..6], edit rng).map(placed => placed.secret)
  wash(edit tray, each(Liquid.acid, Liquid.alkali), 40)
  expect hidden.all(secret => not is_found_in(secret, tray))
}

// Purple has about 0.06 of red and 0.16 of blue.
test "the faintest color that counts is far from purple" {
  (pink, blue) = (F32(visible_tint), -F32(visible_tint))
  expect colors.at_level(colors.level_of(pink)).r > colors.purple.r * 3
  expect colors.at_level(colors.level_of(blue)).b > colors.purple.b * 2
}

test "a secret needs six tenths of its outline purple, and nine tenths of its surround colored" {
  (purple, colored, tint, is_found) =
    each((6, 9, 90, true), (5, 10, 90, false), (10, 8, 90, false), (10, 10, 89, false))
  var tray = even_tray(10, 2)
  for index in purple..10 + colored {
    _ = tray.pour(index, :alkali, if index < 10 { 1 } else { tint })
  }

  expect is_found_in(two_row_secret(), tray) == is_found
}

test "one ring of drops round a hidden drawing finds it, whichever it is" {
  set_time_limit(10m)
  recipe = each(Recipe.garden, Recipe.sea)
  (fresh, centers) = (World.new(266, 142, recipe, 1), centers_of_drawings(266, 142, recipe, 1))
  for k in [0, 2, 3, 4, 5] {
    var world = copy fresh
    for turn in 0..12 {
      at = centers[k] + shading.direction(F32(turn) * math.tau / 12) * 28
      tap(edit world, :juice, at.x, at.y)
    }

    run_for(edit world, 4)
    expect which_found(world)[k]
  }
}

test "a ring is found from the outside, and not from the inside" {
  set_time_limit(5m)
  (radius, found) = each((14, List<Text>()), (35, ["moon"]))
  var world = hidden(three_secrets(1))
  for (x, y) in ring(60, 60, F32(radius))[..40].chunks(2).map(pair => pair[0]) {
    use_tool(edit world, :juice, vec2(F32(x), F32(y)))
  }

  run_for(edit world, 2)
  expect names_found(world) == found
  expect radius == 14 or world.tray.cells[60 * 266 + 60].tint() == 0
}

// Drips on purple jelly beside the secrets, as someone who knew them would.
fn search(edit world: World) {
  for _ in 0..600 {
    secret = world.secrets.first_where(secret => not secret.is_found) else return
    gaps = secret.surround.cells.filter(index => world.tray.cells[index].tint() < 90)
    index = gaps.first() else panic("it has melted before it was found")
    use_tool(edit world, :juice, world.tray.grid().point_of(index).center())
    for _ in 0..11 { world.step() }
  }
}

type Place = Int where -5 <= it < 55
data Scrawl { is_next: Bool, path: [(Place, Place); 4] }

test "every secret that can be hidden can be found, and none is found before" (
  scrawls: [Scrawl; 6],
) {
  set_time_limit(10m)
  var draft = Draft(50, 50, 1)
  for scrawl in scrawls {
    if scrawl.is_next { draft.begin_secret() }
    draw(edit draft, scrawl.path.map(((x, y)) => (Int(x), Int(y))))
  }

  if not draft.has_stroke() { return }
  var world = hidden(draft)
  world.step()
  expect names_found(world).is_empty()

  search(edit world)
  expect world.score is not none
}

type Awkward = frame | speck | maze | blot | nest_of_rings

fn Awkward.draft(self) -> Draft {
  var draft = Draft(266, 142, 1)
  match self {
    :frame => draw(edit draft, [(0, 0), (265, 0), (265, 141), (0, 141), (0, 0)])
    :speck => draw(edit draft, [(-2, 0)])
    :maze => draw(edit draft, List.filled_by(36, k => ((k + 1) / 2 % 2 * 265, 3 + k / 2 * 8)))
    :blot => draw(edit draft, List.filled_by(140, k => (90 + k % 2 * 60, 30 + k / 2)))
    :nest_of_rings => for k in 0..6 {
      draw(edit draft, ring(133, 71, 4 + F32(k) * 13))
      draft.begin_secret()
    }
  }

  draft
}

test "a frame, a speck, a maze, a blot and a nest of rings can all be found" {
  set_time_limit(20m)
  var world = hidden(each(Awkward.all).draft())
  world.step()
  expect names_found(world).is_empty()

  search(edit world)
  expect world.score is not none
}

// Drips at each place, which is a pixel in a window of 800 by 520, and says if the secret is found
// within the time.
fn is_found_by(edit world: World, places: [(Int, Int)], seconds: Int = 3) -> Bool {
  for place in places { use_tool(edit world, :juice, in_cells(place)) }
  run_for(edit world, seconds)
  world.secrets[0].is_found
}

test "a tree that joins the ground to the top wall isn't found until color goes round it" {
  set_time_limit(10m)
  var world = hidden(drawn(tree()))
  expect not is_found_by(edit world, row(408), seconds: 30) and world.score is none
  expect not is_found_by(edit world, row(355))
  expect is_found_by(edit world, round_tree())
}

test "a house between the sky and the ground isn't found until color goes round it" {
  set_time_limit(10m)
  var world = hidden(drawn(house()))
  expect not is_found_by(edit world, row(100) + row(404), seconds: 30)

  above_ground = row(362).filter(((x, _)) => not (330 < x < 470))
  walls = [315, 270].flat_map(y => [(308, y), (492, y)])
  roof = [(340, 220), (400, 178), (460, 220)]
  expect is_found_by(edit world, row(143) + above_ground + walls + roof)
}

test "a ring, and a house that stands on a wall, are found from the outside alone" {
  set_time_limit(10m)
  (path, drips, middle) = each(
    (ring(400, 250, 70), ring(400, 250, 95)[..40].chunks(4).map(four => four[0]), (400, 250)),
    (
      [(330, 425), (330, 320), (400, 260), (470, 320), (470, 425)],
      [(305, 390), (305, 330), (345, 275), (400, 235), (455, 275), (495, 330), (495, 390)],
      (400, 360),
    ),
  )
  var world = hidden(drawn([path]))
  expect is_found_by(edit world, drips)
  expect world.tray.cells[world.tray.index_under(in_cells(middle))].balance == 0
}

test "a line right across the tray needs color on both sides" {
  set_time_limit(10m)
  var world = hidden(drawn([across(250)]))
  expect not is_found_by(edit world, row(225), seconds: 10)
  expect is_found_by(edit world, row(275))
}

test "a frame along the walls is found from within" {
  set_time_limit(10m)
  var world = hidden(drawn([[(56, 89), (744, 89), (744, 414), (56, 414), (56, 89)]]))
  sides = [165, 220, 280, 335].flat_map(y => [(85, y), (715, y)])
  expect is_found_by(edit world, row(118) + row(385) + sides)
}

// The lines are so long that the house has only a sixth of the jelly round the secret.
test "color along both sides of its long lines doesn't find a house that's less than half shown" {
  var world = hidden(drawn(house()))
  var tray = copy world.tray, secret = copy world.secrets[0]
  (top, bottom) = (in_cells((0, 160)).y, in_cells((0, 292)).y)
  (left, right) = (in_cells((300, 0)).x, in_cells((500, 0)).x)
  for index in 0..tray.cells.size {
    (x, y) = (F32(index % tray.width), F32(index / tray.width))
    if not (left < x < right and top < y < bottom) { _ = tray.pour(index, :acid, 5000) }
  }

  secret.look_in(tray)
  expect not secret.is_found
}

// On the page.

test "dripping over a secret drawing finds it, and a fresh tray hides new ones" with test_tabs {
  set_time_limit(10m)
  tab = open_garden()
  wait(3s)
  expect progress(tab) == "1 of 6"
  [given_away] = found_in(tab, :garden) else panic("one is given away")

  for y in [110, 170, 230] {
    for x in [70, 130, 190, 250] { press_at(tab, x, y) }
  }

  wait(2s)
  expect progress(tab) == "2 of 6"
  [first, second] = found_in(tab, :garden) else panic("two are found")
  expect first == given_away and second != given_away
  expect finds(tab) == [first, second, "?", "?", "?", "?"]

  pour_fresh(tab, "Secret sea")
  wait(3s)
  look(tab)
  expect progress(tab) == "1 of 6"
  expect found_in(tab, :sea).size == 1 and hue_at(tab, 70, 110) == :purple

  pour_fresh(tab, "Plain jelly")
  expect tab.count(css(".secrets")) == 0
}

test "a stripe of color below a tree's ground gives no name and no score, and the tree does"
    with test_tabs {
  set_time_limit(20m)
  tab = open_easel()
  for path in tree() { draw_path(tab, path) }
  tab.type("Name of secret 1", "tree")
  tab.click("Hide them")
  tab.set_frame_rate(15)
  wait(300ms)
  for place in row(408) { draw_path(tab, [place]) }
  wait(30s)
  expect progress(tab) == "0 of 1" and finds(tab) == ["?"] and tab.count(css(".score")) == 0

  for place in row(355) + round_tree() { draw_path(tab, [place]) }
  wait(3s)
  expect finds(tab) == ["tree"] and tab.count(css(".score")) == 1
}

test "a face is found from outside its ring, with its eyes unseen" with test_tabs {
  set_time_limit(10m)
  tab = open_easel()
  for path in [ring(400, 250, 100), [(370, 230)], [(430, 230)]] { draw_path(tab, path) }
  tab.type("Name of secret 1", "face")
  tab.click("Hide them")
  wait(300ms)
  for pair in ring(400, 250, 125)[..40].chunks(2) { draw_path(tab, [pair[0]]) }
  expect becomes_true(3s, () => finds(tab) == ["face"])
  expect tab.texts(css(".score")) == ["All found, with 20 drops and 0 lumps"]

  look(tab)
  expect [(370, 230), (430, 230), (400, 200), (400, 250), (400, 300)].all(
    ((x, y)) => hue_at(tab, x, y) == :purple
  )
}
