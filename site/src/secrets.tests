import ./cell { Dose, Liquid }
import ./layout
import ./recipes { Recipe }
import ./tray { Grain }
import ./world { World }

fn wash(edit tray: Tray, liquid: Liquid, dose: Dose) {
  for index in 0..tray.cells.size { _ = tray.pour(index, liquid, dose) }
}

fn is_found_in(take secret: Secret, tray: Tray) -> Bool {
  secret.look_in(tray)
  secret.is_found
}

test "a secret is found while it's an island: not before, nor once its buffer is used up" {
  (width, height) = each((289, 131), (195, 195), (144, 262))
  var tray = Tray.new(width, height, (_, _) => Grain { capacity: 0, ease: 64 })
  var rng = random.new(each(1, 2))
  hidden = hide(edit tray, each(Drawing.all[..6], Drawing.all[6..]), edit rng)
  expect hidden.size == 6 and hidden.all(secret => not is_found_in(secret, tray))

  wash(edit tray, :acid, 5000)
  expect hidden.all(secret => is_found_in(secret, tray))

  wash(edit tray, :acid, 56_000)
  expect hidden.all(secret => not is_found_in(secret, tray))

  // The other liquid brings the drawings back.
  wash(edit tray, :alkali, 50_000)
  expect hidden.all(secret => is_found_in(secret, tray))
}

test "a trace of color that's drawn as purple doesn't find a secret" {
  var tray = Tray.new(266, 142, (_, _) => Grain { capacity: 0, ease: 64 })
  var rng = random.new(1)
  hidden = hide(edit tray, Drawing.all[..6], edit rng)
  wash(edit tray, each(Liquid.acid, Liquid.alkali), 40)
  expect hidden.all(secret => not is_found_in(secret, tray))
}

// Purple has about 0.06 of red and 0.16 of blue.
test "the faintest color that counts is far from purple" {
  (pink, blue) = (F32(visible_tint), -F32(visible_tint))
  expect colors.at_level(colors.level_of(pink)).r > colors.purple.r * 3
  expect colors.at_level(colors.level_of(blue)).b > colors.purple.b * 2
}

test "no drawing touches another, or the tray's wall" {
  (width, height) = each((289, 131), (195, 195), (196, 194), (144, 262))
  var tray = Tray.new(width, height, (_, _) => Grain { capacity: 0, ease: 64 })
  var rng = random.new(each(0..4))
  painted = hide(edit tray, each(Drawing.all[..6], Drawing.all[6..]), edit rng)
    .flat_map(secret => secret.outline)
  expect Set.of(painted).size == painted.size > 2000
  expect painted.all(index => 0 < index % width < width - 1 and 0 < index / width < height - 1)
}

fn percent_round(secret: Secret, tray: Tray, is_counted: fn(Int) -> Bool) -> Int {
  secret.surround.count(index => is_counted(tray.cells[index].tint())) * 100 / secret.surround.size
}

type Pixels = Int where 200 <= it <= 2000

test "in any window, a fresh tray shows one drawing between pink and green" (
  window: (Pixels, Pixels),
  is_sea: Bool,
  seed: u16,
) {
  set_time_limit(10m)
  (width, height) = layout.tray_shape(vec2(F32(window.0), F32(window.1)))
  var world = World.new(width, height, if is_sea { :sea } else { :garden }, seed)
  world.step()
  [shown] = world.secrets.filter(secret => secret.is_found) else panic("just one is found")
  expect percent_round(shown, world.tray, tint => tint > 1000) >= 20
  expect percent_round(shown, world.tray, tint => tint < -1000) >= 20
}

// This goes by the eye and not by the count, so a tint of 40 is color here. It also leaves a wide
// margin for the seeds that aren't tried.
test "left alone, the opening colors never get two thirds of the way round another drawing" {
  set_time_limit(20m)
  (width, height, recipe) = each(
    (289, 131, Recipe.sea),
    (238, 159, Recipe.garden),
    (196, 193, Recipe.sea),
    (194, 195, Recipe.garden),
    (160, 237, Recipe.sea),
    (144, 262, Recipe.garden),
  )
  var world = World.new(width, height, recipe, u16(width))
  world.step()
  others = world.secrets.filter(secret => not secret.is_found)
  expect others.size == 5

  for _ in 0..120 {
    expect others.all(secret => percent_round(secret, world.tray, tint => tint.abs() >= 40) < 66)
    for _ in 0..60 { world.step() }
  }
}

fn two_row_secret() -> Secret {
  Secret {
    name: "crab",
    center: vec2(5, 1),
    radius: 5,
    outline: List.filled_by(10, k => k),
    surround: List.filled_by(10, k => 10 + k),
  }
}

test "a secret needs six tenths of its outline purple, and nine tenths of its surround colored" {
  (purple, colored, tint, is_found) =
    each((6, 9, 90, true), (5, 10, 90, false), (10, 8, 90, false), (10, 10, 89, false))
  var tray = Tray.new(10, 2, (_, _) => Grain { capacity: 0, ease: 64 })
  for index in purple..10 + colored {
    _ = tray.pour(index, :alkali, if index < 10 { 1 } else { tint })
  }

  expect is_found_in(two_row_secret(), tray) == is_found
}

test "a secret's flaws are its last gaps, or else the cells of its outline that have melted" {
  (purple, colored, flaws) =
    each((6, 6, List<Int>()), (6, 7, [17, 18, 19]), (5, 7, [5, 6, 7, 8, 9]))
  var tray = Tray.new(10, 2, (_, _) => Grain { capacity: 0, ease: 64 })
  for index in purple..10 + colored { _ = tray.pour(index, :acid, 500) }
  expect two_row_secret().flaws_in(tray).map(index => Int(index)) == flaws
  expect Secret { ..two_row_secret(), is_found: true }.flaws_in(tray).is_empty()
}

test "two secrets that share a name are each listed, in the order that they were found" {
  (hidden, shown) = (two_row_secret(), Secret { ..two_row_secret(), is_found: true })
  var found = List<Int>()
  list_found(edit found, [hidden, shown, hidden])
  list_found(edit found, [shown, shown, hidden])
  expect found == [1, 0]
}

fn rabbit_row(y: Int) -> Text {
  places = List.filled_by(32, x => vec2(F32(x) / 15, F32(y) / 7.5) - 1.04)
  places.map(at => if distance_to(:rabbit, at) <= 0 { "#" } else { "." }).join("")
}

test "the drawing that's called a rabbit is one" {
  expect List.filled_by(14, k => rabbit_row(k + 1)).join("\n") == """
    ......................##........
    ..............###....###........
    ...............####..###........
    ................####.###........
    .................#######........
    ...................########.....
    ..................##########....
    ...........#################....
    ........###################.....
    ......#################.........
    ...####################.........
    ..#####################.........
    ..####.##############...........
    ........##################......
    """
}
