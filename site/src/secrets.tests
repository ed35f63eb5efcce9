import random
import shading { vec2 }
import ./cell { Liquid }
import ./drawings { Drawing }
import ./layout
import ./recipes { Recipe }
import ./world { World }
import ./helpers/trays { even_tray, two_row_secret, wash }

fn is_found_in(take secret: Secret, tray: Tray) -> Bool {
  secret.look_in(tray)
  secret.is_found
}

test "a secret is found while it's an island: not before, nor once its buffer is used up" {
  (width, height) = each((289, 131), (195, 195), (144, 262))
  var tray = even_tray(width, height)
  var rng = random.new(each(1, 2))
  hidden = drawings.hide(edit tray, each(Drawing.all[..6], Drawing.all[6..]), edit rng)
    .map(placed => placed.secret)
  expect hidden.size == 6 and hidden.all(secret => not is_found_in(secret, tray))

  wash(edit tray, :acid, 5000)
  expect hidden.all(secret => is_found_in(secret, tray))

  wash(edit tray, :acid, 56_000)
  expect hidden.all(secret => not is_found_in(secret, tray))

  // The other liquid brings the drawings back.
  wash(edit tray, :alkali, 50_000)
  expect hidden.all(secret => is_found_in(secret, tray))
}

test "a trace of color that's drawn as purple doesn't find a secret" {
  var tray = even_tray(266, 142)
  var rng = random.new(1)
  hidden = drawings.hide(edit tray, Drawing.all[..6], edit rng).map(placed => placed.secret)
  wash(edit tray, each(Liquid.acid, Liquid.alkali), 40)
  expect hidden.all(secret => not is_found_in(secret, tray))
}

// Purple has about 0.06 of red and 0.16 of blue.
test "the faintest color that counts is far from purple" {
  (pink, blue) = (F32(visible_tint), -F32(visible_tint))
  expect colors.at_level(colors.level_of(pink)).r > colors.purple.r * 3
  expect colors.at_level(colors.level_of(blue)).b > colors.purple.b * 2
}

fn percent_round(secret: Secret, tray: Tray, is_counted: fn(Int) -> Bool) -> Int {
  secret.surround.cells.count(index => is_counted(tray.cells[index].tint())) * 100
    / secret.surround.cells.size
}

type Pixels = Int where 200 <= it <= 2000

test "in any window, a fresh tray shows one drawing between pink and green" (
  window: (Pixels, Pixels),
  is_sea: Bool,
  seed: u16,
) {
  set_time_limit(10m)
  (width, height) = layout.tray_shape(vec2(F32(window.0), F32(window.1)))
  var world = World.new(width, height, if is_sea { :sea } else { :garden }, seed)
  world.step()
  [shown] = world.secrets.filter(secret => secret.is_found) else panic("just one is found")
  expect percent_round(shown, world.tray, tint => tint > 1000) >= 20
  expect percent_round(shown, world.tray, tint => tint < -1000) >= 20
}

// This goes by the eye and not by the count, so a tint of 40 is color here. It also leaves a wide
// margin for the seeds that aren't tried.
test "left alone, the opening colors never get two thirds of the way round another drawing" {
  set_time_limit(20m)
  (width, height, recipe) = each(
    (289, 131, Recipe.sea),
    (238, 159, Recipe.garden),
    (196, 193, Recipe.sea),
    (194, 195, Recipe.garden),
    (160, 237, Recipe.sea),
    (144, 262, Recipe.garden),
  )
  var world = World.new(width, height, recipe, u16(width))
  world.step()
  others = world.secrets.filter(secret => not secret.is_found)
  expect others.size == 5

  for _ in 0..120 {
    expect others.all(secret => percent_round(secret, world.tray, tint => tint.abs() >= 40) < 66)
    for _ in 0..60 { world.step() }
  }
}

test "a secret needs six tenths of its outline purple, and nine tenths of its surround colored" {
  (purple, colored, tint, is_found) =
    each((6, 9, 90, true), (5, 10, 90, false), (10, 8, 90, false), (10, 10, 89, false))
  var tray = even_tray(10, 2)
  for index in purple..10 + colored {
    _ = tray.pour(index, :alkali, if index < 10 { 1 } else { tint })
  }

  expect is_found_in(two_row_secret(), tray) == is_found
}
