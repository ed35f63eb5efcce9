import ./helpers/trays { even_tray }

test "no drawing touches another, or the tray's wall" {
  (width, height) = each((289, 131), (195, 195), (196, 194), (144, 262))
  var tray = even_tray(width, height)
  var rng = random.new(each(0..4))
  painted = hide(edit tray, each(Drawing.all[..6], Drawing.all[6..]), edit rng)
    .flat_map(placed => placed.secret.outline)
  expect Set.of(painted).size == painted.size > 2000
  expect painted.all(index => 0 < index % width < width - 1 and 0 < index / width < height - 1)
}

fn rabbit_row(y: Int) -> Text {
  places = List.filled_by(32, x => vec2(F32(x) / 15, F32(y) / 7.5) - 1.04)
  places.map(at => if distance_to(:rabbit, at) <= 0 { "#" } else { "." }).join("")
}

test "the drawing that's called a rabbit is one" {
  expect List.filled_by(14, k => rabbit_row(k + 1)).join("\n") == """
    ......................##........
    ..............###....###........
    ...............####..###........
    ................####.###........
    .................#######........
    ...................########.....
    ..................##########....
    ...........#################....
    ........###################.....
    ......#################.........
    ...####################.........
    ..#####################.........
    ..####.##############...........
    ........##################......
    """
}
