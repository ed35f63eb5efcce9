import test_tabs { css, wait }
import ./recipes { Recipe }
import ./tool { Tool }
import ./world { World, tray_of }
import ./helpers/page {
  draw_path, drench, figures, finds, open_easel, open_garden, pour_fresh, press_at, progress,
}
import ./helpers/worlds { run_for, small_world, tap, which_found }

test "the tally has a person's drops once they've landed, and nothing that missed the jelly" {
  var world = small_world()
  for (tool, y) in [(Tool.juice, 20), (:suds, 20), (:suds, -9), (:bar, 20), (:slice, -9)] {
    tap(edit world, tool, 30, F32(y))
  }

  expect world.tally == Score { lumps: 1 }

  run_for(edit world, 1)
  expect world.tally == Score { drops: 2, lumps: 1 } and world.score is none
}

test "the child's drops and lumps count as help, and not as the person's" {
  var world = small_world()
  world.may_child_play = true
  while world.tray.acid_poured + world.tray.alkali_poured == 0 {
    expect not world.tally.has_child_helped
    world.step()
  }

  expect world.tally.has_child_helped

  run_for(edit world, 20)
  expect world.tally == Score { has_child_helped: true }
}

test "the score is taken as the last secret is found, and then stands still" {
  var world = World.new(90, 60, each(Recipe.garden, Recipe.sea), 1)
  tap(edit world, :slice, 1, 1)
  while which_found(world).has(false) {
    expect world.score is none
    for index in 0..90 * 60 { _ = tray_of(edit world).pour(index, :acid, 100) }
    world.step()
  }

  expect world.score == Score { lumps: 1 }

  tap(edit world, :juice, 45, 30)
  world.may_child_play = true
  run_for(edit world, 15)
  expect world.score == Score { lumps: 1 } and world.tally.drops == 1
}

// On the page.

test "finding a garden's last secret gives a score, which a fresh tray takes away" with test_tabs {
  set_time_limit(10m)
  tab = open_garden()
  tab.click("Lemon slice")
  press_at(tab, 60, 92)
  tab.click("Lemon juice")
  expect tab.count(css(".score, .confetti")) == 0

  drench(tab)
  wait(4s)
  expect progress(tab) == "6 of 6"
  expect tab.texts(css(".score")) == ["All found, with 136 drops and 1 lump"]
  expect tab.count(css(".confetti")) == 1

  pour_fresh(tab, "Secret sea")
  expect tab.count(css(".score, .confetti")) == 0
}

test "two secrets may share a name, and the score counts the drops that found them" with test_tabs {
  set_time_limit(10m)
  tab = open_easel()
  for x in [150, 650] {
    draw_path(tab, [(x - 8, 250), (x + 8, 250)])
    tab.type(css(".label input"), "cat")
    tab.click("Next secret")
  }

  tab.click("Hide them")
  wait(100ms)
  for (x, y) in [(20, 250), (400, 350), (150, 250)] { press_at(tab, x, y) }
  wait(3s)
  expect progress(tab) == "1 of 2" and tab.count(css(".score")) == 0

  press_at(tab, 650, 250)
  wait(3s)
  expect finds(tab) == ["cat", "cat"] and figures(tab)[0] == "3.0"
  expect tab.texts(css(".score")) == ["All found, with 3 drops and 0 lumps"]

  for _ in 0..5 { press_at(tab, 400, 150) }
  wait(1s)
  expect figures(tab)[0] == "8.0"
  expect tab.texts(css(".score")) == ["All found, with 3 drops and 0 lumps"]
}
