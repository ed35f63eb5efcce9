// However thin a secret is, it's plain to see when it's found.
import random
import shading { Vec2, direction, vec2 }
import test_tabs { BrowserTab, becomes_true, css, wait }
import ./chance
import ./draft { Draft }
import ./layout { Viewport }
import ./link
import ./stencil
import ./world { World }
import ./helpers/hunts { dot_in_ring, draw, ring }
import ./helpers/looking { Hue, hue_at, look }
import ./helpers/page { draw_path, open_easel, open_page, percent_of, progress, said, said_at }
import ./helpers/trays { wash }

test "only a secret's thin parts are widened, once color has reached it and until they melt" {
  var draft = Draft(60, 40, 1)
  draw(edit draft, ring(20, 20, 12))
  draft.begin_secret()
  draw(edit draft, [(50, -2), (54, -2)])
  world = World.of_hunt(draft.hunt)
  [thin] = world.slivers else panic("the ring has no thin part")
  outline = world.secrets[1].outline
  expect thin.place == 1 and outline.size == 7

  var tray = copy world.tray
  _ = tray.pour(2 * 60 + 52, :acid, 5000)
  expect thin.fringe_in(tray, world.secrets).is_empty()

  // By a wall, it's five cells deep.
  wash(edit tray, :acid, 5000)
  expect Set.of(thin.fringe_in(tray, world.secrets))
    == Set.of(List.filled_by(9 * 5, k => Size(k / 9 * 60 + 48 + k % 9)))

  for index in outline { _ = tray.pour(index, :acid, 56_000) }
  expect thin.fringe_in(tray, world.secrets).is_empty()
}

// On the page.

// The tester is much smaller than a dropper, and is put beside the tray.
fn look_with_tester(tab: BrowserTab) {
  tab.press("6")
  tab.point_at(css("canvas"), 780, 420)
  look(tab)
}

fn purple_down(tab: BrowserTab, x: Int, y: Int) -> Int {
  List.filled_by(17, k => hue_at(tab, x, y - 8 + k)).count(hue => hue == :purple)
}

test "a line along the edge of the shading shows in purple, wherever it's still buffer"
    with test_tabs {
  set_time_limit(10m)
  (liquid, color) = each(("Lemon juice", Hue.pink), ("Soapy water", Hue.green))
  tab = open_easel()
  draw_path(tab, [(250, 200), (550, 200)])
  tab.click("Next secret")
  tab.type("Name of secret 2", "worm")
  draw_path(tab, [(300, 222), (500, 222)])
  tab.click("Hide them")
  wait(100ms)
  tab.click(liquid)
  for x in 300..=500 by 25 { draw_path(tab, [(x, 226)]) }
  expect becomes_true(2s, () => tab.texts(css(".found")) == ["worm"])

  // At first, each drop's ripple pinches the line where it fell.
  look_with_tester(tab)
  expect List.filled_by(200, k => hue_at(tab, 300 + k, 226)).count(hue => hue == :purple) > 150

  wait(500ms)
  look(tab)
  places = [310, 355, 400, 445, 490]
  expect places.all(x => purple_down(tab, x, 226) >= 5 and hue_at(tab, x, 236) != :purple)
  for x in places { expect said_at(tab, x, 226).starts_with("Buffer") }

  // Once it has melted, it's gone.
  expect becomes_true(30s, () => said(tab) != "" and not said(tab).starts_with("Buffer"))
  wait(3s)
  look_with_tester(tab)
  expect hue_at(tab, 445, 226) == color
}

test "a dot in a small ring shows in purple, from a link that was sent long ago" with test_tabs {
  set_time_limit(10m)
  tab = open_page(dot_in_ring, 800, 520)
  tab.click(each("Lemon juice", "Soapy water"))
  look(tab)
  expect progress(tab) == "0 of 2" and every x in 360..440 { hue_at(tab, x, 250) == :purple }

  draw_path(tab, [(400, 250)])
  expect becomes_true(2s, () => progress(tab) == "1 of 2")

  look_with_tester(tab)
  expect purple_down(tab, 400, 250) >= 5
  expect [388, 412].all(x => hue_at(tab, x, 250) != :purple)
}

test "a widened sliver's fringe is drawn purple, but the tester reads the cell that's there"
    with test_tabs {
  set_time_limit(10m)
  code = "BnEZCGD9CxxBvBNttttttttttttttttttttmtttttttttttttttttttt__xCDBWtttttttmtttttttttttttmtttttt_AB3ABvAByABt_1ZA_JP"
  world = World.of_hunt(link.hunt_of(code) else panic("it's whole"))
  expect (world.tray.width, world.tray.height) == (281, 134)
  expect world.secrets.map(secret => secret.name) == ["secret 1", "worm"]
  expect world.secrets.map(secret => secret.outline.size) == [631, 85]

  tab = open_page("/#{code}", 800, 520)
  for x in 300..=500 by 25 { draw_path(tab, [(x, 226)]) }
  wait(1s)
  look_with_tester(tab)
  expect [224, 226].all(y => hue_at(tab, 410, y) == :purple)
  expect said_at(tab, 410, 224) == "Sour"
  expect percent_of("acid", said_at(tab, 410, 226)) is some(1..=99)
}

fn draw_between(edit draft: Draft, from: Vec2, to: Vec2) {
  draw(edit draft, [from, to].map(Point.under).map(at => (at.x, at.y)))
  draft.begin_secret()
}

// Two strokes that graze the shading of others, at any slant, one that grazes a wall, and a speck
// in a corner. The shading and the walls are all that can make a secret thin.
fn grazing_strokes(seed: u16) -> Draft {
  var draft = Draft(281, 134, seed), rng = random.new(seed)
  for center in [vec2(75, 67), vec2(205, 67)] {
    along = direction(chance.between(edit rng, 0, 6.3))
    beside = center + along.perpendicular() * chance.between(edit rng, 9, 10.5)
    reach = along * chance.between(edit rng, 0, 20)
    draw_between(edit draft, center - along * 25, center + along * 25)
    draw_between(edit draft, beside - reach, beside + reach)
  }

  (wall, corner) = if seed % 2 == 0 { (-2, vec2(282, 133)) } else { (135, vec2(-2, 0)) }
  draw_between(edit draft, vec2(120, F32(wall)), vec2(160, F32(wall)))
  draw_between(edit draft, corner, corner)
  draft
}

fn is_purple_patch(tab: BrowserTab, x: Int, y: Int) -> Bool {
  [(x - 2, y), (x + 2, y), (x, y - 2), (x, y + 2)].all(at => hue_at(tab, at.0, at.1) == :purple)
}

// Whether this cell is at the middle or the edge of some purple, or is just under the rim from it.
fn shows_purple(tab: BrowserTab, index: Size) -> Bool {
  grid = Grid { width: 281, height: 134 }
  cell = grid.point_of(index).center().max(vec2(3.5, 3.5)).min(grid.size() - 3.5)
  Point { x, y } = Point.under(Viewport(vec2(800, 520), grid.size()).pixel_at(cell))
  [0, -3, 3].any(right => [0, -3, 3].any(down => is_purple_patch(tab, x + right, y + down)))
}

test "all of any secret that has just been found shows in purple" with test_tabs {
  set_time_limit(20m)
  seed = u16(each(0..4))
  hunt = grazing_strokes(seed).finished() else panic("it has strokes")
  tab = open_page("/#{link.code_of(hunt)}", 800, 520)
  if seed >= 2 { tab.click("Soapy water") }

  // These cover the whole tray, and are too weak to melt anything so soon.
  for k in 0..13 * 7 { draw_path(tab, [(76 + k % 13 * 54, 108 + k / 13 * 48)]) }
  wait(1500ms)
  look_with_tester(tab)
  expect tab.count(css(".score")) == 1 and hue_at(tab, 400, 250) != :purple
  for outline in stencil.outlines_of(hunt) {
    for k in 0..outline.size by outline.size / 12 + 1 { expect shows_purple(tab, outline[k]) }
  }
}
