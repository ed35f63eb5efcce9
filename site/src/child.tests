import test_tabs { BrowserTab, becomes_true, css, wait }
import ./brush
import ./recipes { Recipe }
import ./world { World, tray_of }
import ./helpers/hunts { drawn, hidden, house, link_to_three_secrets, three_secrets, tree }
import ./helpers/looking { hue_at, look }
import ./helpers/page {
  draw_line, figures, finds, found_in, is_child_on, open_garden, open_page, open_plain_tray,
  pour_fresh, press_at, progress,
}
import ./helpers/worlds { centers_of_drawings, run_for, small_world, tap, which_found }

test "the child waits while someone else plays, and does nothing when it may not" {
  var world = small_world()
  run_for(edit world, 5)
  world.may_child_play = true
  tap(edit world, :buffer, 30, -9)  // This misses the jelly, so it doesn't send the child away.
  run_for(edit world, 9)
  expect world.tray.acid_poured + world.tray.alkali_poured == 0

  run_for(edit world, 4)
  expect world.tray.acid_poured + world.tray.alkali_poured > 0
}

test "the child waits while a person who has laid a lump still holds on" {
  var world = small_world()
  world.may_child_play = true
  world.player.tool = :slice
  world.player.press()
  run_for(edit world, 15)
  expect world.lumps.size == 1
}

test "when a person draws, the child's drops still land and its lumps still lie there" {
  var world = small_world()
  world.may_child_play = true
  while world.drops.is_empty() { world.step() }
  (drops, lumps) = (world.drops.size, world.lumps.size)
  tap(edit world, :buffer, 30, 20)
  expect not world.may_child_play and world.drops.size == drops and world.lumps.size == lumps > 0
}

fn share_of(world: World, is_counted: fn(Int) -> Bool) -> F64 {
  F64(world.tray.cells.count(cell => is_counted(cell.tint()))) / F64(world.tray.cells.size)
}

test "left alone, the child keeps both colors in the tray, and doodles only a few times" {
  set_time_limit(5m)
  var world = World.new(140, 80, :plain, each(1, 2))
  world.may_child_play = true

  // By chance, one color may all but vanish for a moment.
  var two_color_looks = 0
  for _ in 0..18 {
    run_for(edit world, 10)
    if share_of(world, tint => tint > 0) > 0.05 and share_of(world, tint => tint < 0) > 0.05 {
      two_color_looks += 1
    }
  }

  expect two_color_looks >= 14
  expect 100 < world.tray.cells.count(cell => cell.capacity == brush.painted_capacity) < 1500
  expect world.may_child_play
}

test "in stained glass, the child only drips, and colors panes that were bare" {
  set_time_limit(5m)
  var played = World.new(140, 80, :glass, each(1, 2))
  var untouched = copy played
  played.may_child_play = true
  run_for(edit played, 20)
  run_for(edit untouched, 20)
  expect share_of(played, tint => tint != 0) > share_of(untouched, tint => tint != 0) + 0.05
  expect played.lumps.is_empty()
  expect played.tray.cells.map(cell => cell.capacity)
    == untouched.tray.cells.map(cell => cell.capacity)
}

test "given time, the child finds every secret" {
  set_time_limit(10m)
  var world = World.new(281, 134, :garden, 1)

  // In the second run, one drawing has melted before anyone has seen it.
  if each(false, true) {
    world.tray.grid()
      .each_cell_near(centers_of_drawings(281, 134, :garden, 1)[5], 33, (index, _) => {
        if world.tray.cells[index].capacity == 60_000 {
          _ = tray_of(edit world).pour(index, :acid, 65_000)
        }
      })
  }

  world.may_child_play = true
  for _ in 0..600 {
    if which_found(world).has(false) { run_for(edit world, 1) }
  }

  expect which_found(world) == [true; 6]
}

test "the child tires of a tray after three minutes, but never of one that a person touched" {
  set_time_limit(5m)
  var alone = small_world(), shared = small_world(), still = small_world()
  (alone.may_child_play, shared.may_child_play) = (true, true)
  tap(edit shared, :juice, 30, 20)
  run_for(edit alone, 175)
  expect not alone.is_played_out()

  run_for(edit alone, 10)
  run_for(edit shared, 200)
  run_for(edit still, 200)
  expect alone.is_played_out() and not shared.is_played_out() and not still.is_played_out()
}

test "a press saves a tray that the child has just tired of, before any step has seen it" {
  var world = World.new(24, 16, :plain, 1)
  world.may_child_play = true
  run_for(edit world, 181)
  expect world.is_played_out()

  world.player.press()
  world.player.release()
  expect not world.is_played_out()
}

test "given time, the child finds every secret of a hunt, and never tires of it" {
  set_time_limit(20m)
  var world = hidden(three_secrets(each(1, 2)))
  capacities = world.tray.cells.map(cell => cell.capacity)
  world.may_child_play = true
  run_for(edit world, 200)
  expect world.score?.has_child_helped == true and not world.is_played_out()
  expect world.tray.cells.map(cell => cell.capacity) == capacities
}

test "given time, the child finds the tree and the house" {
  set_time_limit(30m)
  var world = hidden(drawn(each(tree(), house())))
  world.may_child_play = true
  for _ in 0..600 * 60 {
    if world.score is none { world.step() }
  }

  expect world.score?.has_child_helped == true
}

// On the page.

fn colored_spots(tab: BrowserTab) -> Int {
  look(tab)
  List
    .filled_by(40, k => hue_at(tab, 85 + k % 10 * 70, 125 + k / 10 * 85))
    .count(hue => hue != :purple)
}

test "the child plays only while it's allowed to" with test_tabs {
  set_time_limit(10m)
  tab = open_plain_tray()
  wait(5s)
  expect colored_spots(tab) == 0

  tab.click("Play by itself")
  wait(12s)
  expect colored_spots(tab) > 5
}

// The child's hand starts in the middle of the tray, so at first its dropper is in this square.
fn has_dropper_near_middle(tab: BrowserTab) -> Bool {
  look(tab)
  any k in 0..100 { hue_at(tab, 410 + k % 10 * 10, 120 + k / 10 * 10) != :purple }
}

test "the child's dropper shows as it takes its turn" with test_tabs {
  set_time_limit(10m)
  tab = open_plain_tray()

  // With two lumps on the tray already, it reaches for a dropper.
  tab.click("Lemon slice")
  for y in [110, 390] { press_at(tab, 80, y) }
  wait(50ms)
  expect not has_dropper_near_middle(tab)

  tab.click("Play by itself")
  wait(550ms)
  expect has_dropper_near_middle(tab)
}

test "the child leaves a tray that a person has just asked for alone for ten seconds"
    with test_tabs {
  set_time_limit(10m)
  tab = open_garden()
  tab.click("Play by itself")
  tab.set_frame_rate(20)
  pour_fresh(tab, "Plain jelly")
  wait(9500ms)
  expect figures(tab) == ["0.0", "0.0", "0.0"]
  expect becomes_true(5s, () => figures(tab)[2] != "0.0")
}

test "choosing the buffer dropper, or dripping, leaves the child to begin ten seconds later"
    with test_tabs {
  set_time_limit(10m)
  tab = open_plain_tray()
  tab.click("Play by itself")
  tab.click("Secret buffer")
  tab.point_at(css("canvas"), 300, 252)
  wait(100ms)
  tab.click("Lemon juice")
  press_at(tab, 400, 252)
  tab.set_frame_rate(20)
  wait(9500ms)
  expect is_child_on(tab) and figures(tab) == ["1.0", "0.0", "1.0"]
  expect becomes_true(5s, () => figures(tab)[2] != "1.0") and is_child_on(tab)
}

test "drawing in buffer sends the child away until it's switched on again" with test_tabs {
  set_time_limit(20m)
  tab = open_garden()
  tab.click("Play by itself")
  pour_fresh(tab, "Plain jelly")
  tab.click("Secret buffer")
  draw_line(tab, (200, 252), (600, 252))
  expect not is_child_on(tab)

  tab.set_frame_rate(15)
  wait(1m)
  expect figures(tab) == ["0.0", "0.0", "0.0"]

  tab.click("Play by itself")
  expect becomes_true(5s, () => figures(tab)[2] != "0.0") and is_child_on(tab)

  // This stroke goes over the first, so no cell gets any more buffer.
  tab.set_frame_rate(60)
  wait(100ms)
  draw_line(tab, (300, 252), (500, 252))
  expect not is_child_on(tab)
}

test "a dab of buffer from the keyboard sends the child away, from later trays too" with test_tabs {
  set_time_limit(10m)
  tab = open_plain_tray()
  tab.click("Play by itself")
  tab.focus(css("canvas"))
  tab.press("3")
  tab.press("space")
  wait(50ms)
  expect not is_child_on(tab)

  pour_fresh(tab, "Plain jelly")
  tab.set_frame_rate(15)
  wait(15s)
  expect not is_child_on(tab) and figures(tab) == ["0.0", "0.0", "0.0"]
}

test "left alone, the child finds the garden's secrets, and moves on to the stained glass"
    with test_tabs {
  set_time_limit(30m)
  tab = open_garden()
  tab.click("Play by itself")
  tab.set_frame_rate(15)
  wait(175s)

  // It usually has all six by now, and a test above gives it the time to make sure.
  count = found_in(tab, :garden).size
  expect is_child_on(tab)  // Its own doodles don't send it away.
  expect count >= 4 and progress(tab) == "{count} of 6"

  // A frame takes at most four steps, so at this rate the world's three minutes run a little over.
  wait(10s)
  tab.set_frame_rate(60)
  wait(100ms)
  look(tab)
  expect [400, 430, 480].map(x => hue_at(tab, x, 252)) == [:green, :purple, :pink]
  expect tab.count(css(".secrets")) == 0
}

test "the child follows stained glass with a sea, and a sea or plain jelly with a garden"
    with test_tabs {
  set_time_limit(30m)
  (first, next) = each((Recipe.glass, Recipe.sea), (:sea, :garden), (:plain, :garden))
  tab = open_page("/", 800, 520)
  pour_fresh(tab, first.label)
  tab.set_frame_rate(15)
  wait(175s)
  expect tab.count(css(".secrets")) == (if first == :sea { 1 } else { 0 })
  expect found_in(tab, next).is_empty()
  expect becomes_true(25s, () => not found_in(tab, next).is_empty())
}

test "the child finds a hunt's secrets, says that it helped, and pours nothing over it"
    with test_tabs {
  set_time_limit(30m)
  tab = open_page(link_to_three_secrets(), 800, 520)
  tab.click("Play by itself")
  tab.set_frame_rate(15)
  wait(5m)
  expect progress(tab) == "3 of 3" and tab.address() == link_to_three_secrets()
  expect finds(tab).sorted() == ["moon", "secret 2", "ёжик 🦔"]
  expect tab.texts(css(".score")) == ["All found, with 0 drops and 0 lumps. The child helped."]
}
