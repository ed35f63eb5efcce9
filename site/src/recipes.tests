import test_tabs { wait }
import ./layout
import ./world { World }
import ./helpers/looking { Hue, hue_at, hues_across, look }
import ./helpers/page { open_garden, pour_fresh, progress }
import ./helpers/worlds { run_for, which_found }

test "plain jelly starts empty, and is a weak buffer all over" (seed: u16) {
  tray = World.new(20, 20, :plain, seed).tray
  expect tray.cells.all(cell => cell.balance == 0 and 100 <= cell.capacity <= 500)
}

test "a tray of secrets opens with the second one given away, and no other" {
  set_time_limit(5m)
  (width, height, recipe) = each((281, 134, Recipe.garden), (144, 262, Recipe.sea))
  var world = World.new(width, height, recipe, each(1, 2))
  run_for(edit world, 3)
  expect which_found(world) == [false, true, false, false, false, false]
}

test "a tray of secrets that's left alone still has one found after three minutes" {
  set_time_limit(20m)
  window = each(vec2(1100, 720), vec2(800, 860), vec2(800, 520), vec2(390, 780))
  (width, height) = layout.tray_shape(window)
  (recipe, seed) = each((Recipe.garden, 4), (Recipe.sea, 3))
  var world = World.new(width, height, recipe, u16(seed))
  run_for(edit world, 3)
  expect which_found(world).count(is_found => is_found) == 1

  run_for(edit world, 177)
  expect which_found(world).count(is_found => is_found) == 1
}

fn percent_round(secret: Secret, tray: Tray, is_counted: fn(Int) -> Bool) -> Int {
  secret.surround.cells.count(index => is_counted(tray.cells[index].tint())) * 100
    / secret.surround.cells.size
}

type Pixels = Int where 200 <= it <= 2000

test "in any window, a fresh tray shows one drawing between pink and green" (
  window: (Pixels, Pixels),
  is_sea: Bool,
  seed: u16,
) {
  set_time_limit(10m)
  (width, height) = layout.tray_shape(vec2(F32(window.0), F32(window.1)))
  var world = World.new(width, height, if is_sea { :sea } else { :garden }, seed)
  world.step()
  [shown] = world.secrets.filter(secret => secret.is_found) else panic("just one is found")
  expect percent_round(shown, world.tray, tint => tint > 1000) >= 20
  expect percent_round(shown, world.tray, tint => tint < -1000) >= 20
}

// This goes by the eye and not by the count, so a tint of 40 is color here. It also leaves a wide
// margin for the seeds that aren't tried.
test "left alone, the opening colors never get two thirds of the way round another drawing" {
  set_time_limit(20m)
  (width, height, recipe) = each(
    (289, 131, Recipe.sea),
    (238, 159, Recipe.garden),
    (196, 193, Recipe.sea),
    (194, 195, Recipe.garden),
    (160, 237, Recipe.sea),
    (144, 262, Recipe.garden),
  )
  var world = World.new(width, height, recipe, u16(width))
  world.step()
  others = world.secrets.filter(secret => not secret.is_found)
  expect others.size == 5

  for _ in 0..120 {
    expect others.all(secret => percent_round(secret, world.tray, tint => tint.abs() >= 40) < 66)
    for _ in 0..60 { world.step() }
  }
}

// On the page.

// Purple with one color on both sides is buffer, and not just a border.
fn has_island(hues: [Hue]) -> Bool {
  any k in 2..hues.size { hues[k - 1] == :purple and hues[k - 2] == hues[k] }
}

test "the first screen has a purple drawing between two blooms, in an enamel tray on a cloth"
    with test_tabs {
  set_time_limit(10m)
  tab = open_garden()
  look(tab)
  rows = [140, 170, 200].map(y => hues_across(tab, 270, 530, y))
  expect rows.all(row => row.first_where(hue => hue != :purple) == :pink)
  expect rows.all(row => row.last_where(hue => hue != :purple) == :green)
  expect rows.any(row => has_island(row))
  expect hue_at(tab, 100, 380) == :purple
  expect [421, 430, 445].map(y => hue_at(tab, 400, y)) == [:pale, :blue, :pale]
}

test "a fresh garden and a fresh sea each give one drawing away, in any window" with test_tabs {
  set_time_limit(20m)
  (width, height) = each((1100, 720), (800, 860), (800, 520), (390, 780))
  tab = open_garden(width, height)
  tab.set_frame_rate(15)
  for recipe in ["Secret garden", "Secret sea"] {
    pour_fresh(tab, recipe)
    wait(3s)
    expect progress(tab) == "1 of 6"
  }
}

test "a garden that nobody touches still says 1 of 6 after three minutes" with test_tabs {
  set_time_limit(30m)
  tab = open_garden(1100, 720)
  tab.set_frame_rate(15)
  wait(3m)
  expect progress(tab) == "1 of 6"
}
