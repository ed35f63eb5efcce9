import test_tabs { becomes_true }
import ./world { World }
import ./helpers/looking { hue_at, look }
import ./helpers/page { figures, open_garden, pour_fresh }
import ./helpers/worlds { run_for, tap }

test "each pane of stained glass keeps its color to itself for a while" {
  set_time_limit(5m)
  var world = World.new(289, 131, :glass, 1)
  tap(edit world, :suds, 222, 65)
  run_for(edit world, 3)
  row = world.tray.cells[65 * 289..66 * 289].map(cell => cell.tint())
  expect row[176] > 0 and row[212] < 0 and row[232] < 0 and row[250..].all(tint => tint == 0)
}

// On the page.

test "stained glass begins as a rose, with purple leads between its colors" with test_tabs {
  set_time_limit(10m)
  tab = open_garden()
  pour_fresh(tab, "Stained glass")
  look(tab)
  expect [400, 430, 480, 600].map(x => hue_at(tab, x, 252)) == [:green, :purple, :pink, :purple]
  expect hue_at(tab, 510, 297) == :green

  before = figures(tab)[2]
  tab.click("Play by itself")
  expect becomes_true(10s, () => figures(tab)[2] != before)
}
