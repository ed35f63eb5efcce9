import shading { vec2 }
import test_tabs { css, wait }
import ./brush
import ./splash
import ./tool { Tool }
import ./world { World, tray_of }
import ./helpers/looking { hue_at, hues_across, hues_round, look }
import ./helpers/page { figures, open_plain_tray, press_at }
import ./helpers/worlds { changes_over, difference_in, run_for, small_world, tap }

test "a drop adds nothing while it falls, and then one drop's worth, once" {
  (tool, sign) = each((Tool.juice, 1), (Tool.suds, -1))
  var world = small_world()
  tap(edit world, tool, 30, 20)
  expect difference_in(world) == 0

  changes = changes_over(edit world, 60)
  expect changes.count(change => change != 0) == 1
  expect changes[8] * sign == splash.units_per_drop
}

test "a tray that's full of acid takes no more, but takes a whole drop of alkali" {
  var world = World.new(24, 16, :plain, 1)
  for index in 0..24 * 16 {
    for _ in 0..2 { _ = tray_of(edit world).pour(index, :acid, 60_000) }
  }

  full = world.tray.totals()
  tap(edit world, :juice, 12, 8)
  run_for(edit world, 1)
  expect world.tray.totals() == full and world.drops.is_empty()

  tap(edit world, :suds, 12, 8)
  run_for(edit world, 1)
  expect difference_in(world) == full.acid - splash.units_per_drop
}

type Place = Int where 0 <= it < 48
data Drips { is_acid: Bool, x: Place, y: Place, count: Int } where 1 <= count <= 8
type Shower = List<Drips> where it.size <= 8

// The tray is full after about 12 drops, and the line of buffer makes some cells deeper than
// others.
test "wherever a drop lands, it goes in whole, or else no cell has room for more" (shower: Shower) {
  var world = World.new(24, 24, :plain, 1)
  _ = brush.paint(edit tray_of(edit world), vec2(3, 5), vec2(9, 5))
  for drips in shower {
    (tool, sign) = if drips.is_acid { (Tool.juice, 1) } else { (Tool.suds, -1) }
    for _ in 0..drips.count {
      tap(edit world, tool, F32(drips.x) / 2, F32(drips.y) / 2)
      change = changes_over(edit world, 10).sum() * sign
      is_full = world.tray.cells.all(cell => cell.tint() * sign == 60_000)
      expect change == splash.units_per_drop or (is_full and 0 <= change < splash.units_per_drop)
    }
  }
}

// On the page.

test "lemon juice turns the jelly pink where it's dripped, and soapy water turns it green"
    with test_tabs {
  set_time_limit(10m)
  tab = open_plain_tray()
  press_at(tab, 100, 370)
  tab.click("Soapy water")
  press_at(tab, 700, 130)
  wait(600ms)
  look(tab)
  expect [hue_at(tab, 100, 370), hue_at(tab, 700, 130)] == [:pink, :green]
  expect [hue_at(tab, 100, 130), hue_at(tab, 700, 370)] == [:purple, :purple]
}

test "the chosen dropper follows the pointer, and a drop falls from it" with test_tabs {
  set_time_limit(10m)
  tab = open_plain_tray()
  tab.click("Soapy water")
  tab.point_at(css("canvas"), 100, 370)
  wait(1s)
  look(tab)
  expect hue_at(tab, 167, 270) == :green  // This is the rubber bulb.
  expect hue_at(tab, 100, 370) == :purple

  tab.click("Lemon juice")
  press_at(tab, 100, 370, 100ms)
  look(tab)
  expect [hue_at(tab, 167, 270), hue_at(tab, 102, 364)] == [:pink, :yellow]
}

test "a drop in a corner counts in full, and one of the other kind cancels it" with test_tabs {
  set_time_limit(10m)
  tab = open_plain_tray()
  press_at(tab, 58, 91)
  wait(400ms)
  expect figures(tab) == ["1.0", "0.0", "1.0"]

  tab.click("Soapy water")
  press_at(tab, 400, 252)
  for _ in 0..10 {
    wait(400ms)
    expect figures(tab)[2] == "0.0"
  }
}

test "ten drops in one place count ten, and ten in other places cancel them" with test_tabs {
  set_time_limit(10m)
  tab = open_plain_tray()
  for _ in 0..10 {
    press_at(tab, 400, 252)
    wait(230ms)
  }

  wait(200ms)
  expect figures(tab) == ["10.0", "0.0", "10.0"]

  tab.click("Soapy water")
  for k in 0..10 { press_at(tab, 60 + k * 75, 95 + k % 2 * 310) }
  wait(400ms)
  expect figures(tab)[2] == "0.0"
}

test "a dropper that's held still grows a puddle, and every drop of it counts" with test_tabs {
  set_time_limit(10m)
  tab = open_plain_tray()
  tab.set_frame_rate(30)

  // A drop falls at once, and then one every 14 steps.
  press_at(tab, 400, 252, 20s)
  tab.point_at(css("canvas"), 780, 60)
  wait(1s)
  expect figures(tab) == ["86.0", "0.0", "86.0"]

  // The middle is at full strength, which is the palest pink.
  tab.set_frame_rate(60)
  wait(100ms)
  look(tab)
  expect hues_round(tab, 400, 252, 60).all(hue => hue is :pink | :pale)
  expect hues_across(tab, 60, 740, 252).count(hue => hue == :purple) == 2
  expect [(62, 95), (738, 95), (62, 408), (738, 408)].all(((x, y)) => hue_at(tab, x, y) == :purple)
}
