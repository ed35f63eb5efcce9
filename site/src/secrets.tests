import random
import ./cell { Liquid }
import ./drawings { Drawing }
import ./helpers/trays { even_tray, two_row_secret, wash }

fn is_found_in(take secret: Secret, tray: Tray) -> Bool {
  secret.look_in(tray)
  secret.is_found
}

test "a secret is found while it's an island: not before, nor once its buffer is used up" {
  (width, height) = each((289, 131), (195, 195), (144, 262))
  var tray = even_tray(width, height)
  var rng = random.new(each(1, 2))
  hidden = drawings.hide(edit tray, each(Drawing.all[..6], Drawing.all[6..]), edit rng)
    .map(placed => placed.secret)
  expect hidden.size == 6 and hidden.all(secret => not is_found_in(secret, tray))

  wash(edit tray, :acid, 5000)
  expect hidden.all(secret => is_found_in(secret, tray))

  wash(edit tray, :acid, 56_000)
  expect hidden.all(secret => not is_found_in(secret, tray))

  // The other liquid brings the drawings back.
  wash(edit tray, :alkali, 50_000)
  expect hidden.all(secret => is_found_in(secret, tray))
}

test "a trace of color that's drawn as purple doesn't find a secret" {
  var tray = even_tray(266, 142)
  var rng = random.new(1)
  hidden = drawings.hide(edit tray, Drawing.all[..6], edit rng).map(placed => placed.secret)
  wash(edit tray, each(Liquid.acid, Liquid.alkali), 40)
  expect hidden.all(secret => not is_found_in(secret, tray))
}

// Purple has about 0.06 of red and 0.16 of blue.
test "the faintest color that counts is far from purple" {
  (pink, blue) = (F32(visible_tint), -F32(visible_tint))
  expect colors.at_level(colors.level_of(pink)).r > colors.purple.r * 3
  expect colors.at_level(colors.level_of(blue)).b > colors.purple.b * 2
}

test "a secret needs six tenths of its outline purple, and nine tenths of its surround colored" {
  (purple, colored, tint, is_found) =
    each((6, 9, 90, true), (5, 10, 90, false), (10, 8, 90, false), (10, 10, 89, false))
  var tray = even_tray(10, 2)
  for index in purple..10 + colored {
    _ = tray.pour(index, :alkali, if index < 10 { 1 } else { tint })
  }

  expect is_found_in(two_row_secret(), tray) == is_found
}
