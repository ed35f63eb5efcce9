import test_tabs { css, wait }
import ./tool { Tool }
import ./helpers/looking { hue_at, look }
import ./helpers/page { open_plain_tray, press_at }
import ./helpers/worlds { changes_over, difference_in, run_for, small_world, tap }

test "a lump is drawn smaller as it dissolves" (liquid: Liquid) {
  fresh = Lump { at: vec2(0, 0), liquid, turn: 0, lift: 0 }
  worn = Lump { ..fresh, age: lifetime * 0.95 }
  expect [fresh, worn].map(lump => lump.color_at(vec2(-6, 0), 0.2).a) == [1, 0]
  expect worn.color_at(vec2(0, 0), 0.2).a == 1
}

test "a lump adds a little at every step for 40 seconds, and less as it shrinks" {
  (tool, sign) = each((Tool.slice, 1), (Tool.bar, -1))
  var world = small_world()
  tap(edit world, tool, 30, 20)
  changes = changes_over(edit world, 41 * 60).map(change => change * sign)
  expect changes[..2398].all(change => change > 0) and changes[2401..].all(change => change == 0)
  expect changes[0] > changes[30 * 60] > changes[39 * 60]
}

test "a lump adds its liquid until it's gone, and then the difference stays as it is" {
  var world = small_world()
  tap(edit world, :slice, 10, 20)
  run_for(edit world, 38)
  late = difference_in(world)
  run_for(edit world, 3)
  gone = difference_in(world)
  expect world.lumps.is_empty() and 0 < late < gone

  run_for(edit world, 5)
  expect difference_in(world) == gone
}

test "a lemon's border advances, and retreats when a bar of soap is laid" {
  var world = small_world(each(1, 2, 3, 4))
  tap(edit world, :slice, 5, 20)
  run_for(edit world, 1)
  expect world.tray.cells[20 * 60 + 45].tint() == 0

  // The veins decide how long that takes.
  for _ in 0..20 {
    if world.tray.cells[20 * 60 + 45].tint() == 0 { run_for(edit world, 1) }
  }

  expect world.tray.cells[20 * 60 + 45].tint() > 0

  tap(edit world, :bar, 58, 20)
  run_for(edit world, 8)
  expect world.tray.cells[20 * 60 + 45].tint() < 0 < world.tray.cells[20 * 60 + 10].tint()
}

test "one lump too many takes the oldest away" {
  var world = small_world()
  for k in 0..17 { tap(edit world, :bar, F32(k), 20) }
  expect world.lumps.size == 16 and world.lumps[0].at.x == 1
}

// On the page.

test "a lemon slice and a bar of soap lie where they're put, and each colors the jelly round it"
    with test_tabs {
  set_time_limit(10m)
  tab = open_plain_tray()
  tab.click("Lemon slice")
  press_at(tab, 200, 252)
  tab.click("Bar of soap")
  press_at(tab, 600, 252)
  tab.point_at(css("canvas"), 400, 130)
  wait(2s)
  look(tab)
  expect [hue_at(tab, 217, 252), hue_at(tab, 200, 282)] == [:yellow, :pink]
  expect [hue_at(tab, 600, 252), hue_at(tab, 600, 282)] == [:pale, :green]

  // The next bar is in the hand, and colors nothing.
  expect [hue_at(tab, 400, 130), hue_at(tab, 400, 100)] == [:pale, :purple]
}
