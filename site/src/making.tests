import test_tabs { becomes_true, css, wait }
import ./helpers/hunts { ring, round_tree, row, tree }
import ./helpers/looking { hue_at, is_painted, look, picture, pixel }
import ./helpers/page {
  draw_line, draw_path, drip_round_moon, figures, finds, gauge, hide_three_secrets, is_child_on,
  open_easel, open_page, pour_fresh, press_at, progress, reload, slide, touch,
}

with test_tabs

test "a drawing stays in sight, nothing drips on it, and typing its name presses no shortcut" {
  set_time_limit(20m)
  tab = open_easel()
  expect is_child_on(tab) and tab.is_disabled("Hide them") and tab.is_disabled("Next secret")

  draw_path(tab, [(200, 250), (200, 350), (350, 350), (350, 250)])
  draw_path(tab, [(200, 250), (275, 170), (350, 250)])
  draw_line(tab, (200, 250), (350, 250))
  tab.set_frame_rate(15)
  wait(1m)
  tab.set_frame_rate(60)
  tab.press("1")
  press_at(tab, 600, 300)
  tab.point_at(css("canvas"), 700, 200)
  wait(1s)
  look(tab)
  expect [(200, 300), (275, 350), (275, 172), (275, 250), (600, 300)].all(
    ((x, y)) => is_painted(tab, x, y)
  )
  expect hue_at(tab, 275, 300) == :purple and hue_at(tab, 600, 315) == :purple
  expect figures(tab) == ["0.0", "0.0", "0.0"]

  tab.focus("Name of secret 1")
  for key in ["p", "o", "p", "space", "1", "2", "3", "?"] {
    tab.press(key)
    expect is_child_on(tab) and tab.count(css("dialog")) == 0
  }

  expect tab.value("Name of secret 1") == "pop 123?"

  tab.click("Hide them")
  expect tab.attribute("Lemon juice", "aria-pressed") == "true"
}

test "a stroke leaves a gap round another secret, and Undo takes strokes back, after a reload too" {
  set_time_limit(20m)
  tab = open_easel()
  (empty, full) = (picture(tab), gauge(tab))
  draw_path(tab, [(200, 260), (470, 260)])
  (first, after_first) = (picture(tab), gauge(tab))
  expect first != empty and after_first < full

  draw_path(tab, [(200, 140), (260, 140)])
  tab.click("Next secret")
  draw_path(tab, [(350, 180), (350, 340)])
  _ = picture(tab)
  expect [220, 245, 260, 275, 300].map(y => is_painted(tab, 350, y))
    == [true, false, true, false, true]

  // Shaded jelly is darker than bare jelly ever is.
  expect any x in 400..412 { pixel(tab, x, 245).b < 80 }
  expect every x in 400..412 { pixel(tab, x, 220).b > 90 }

  for _ in 0..2 { tab.click("Undo") }
  expect picture(tab) == first and gauge(tab) == after_first

  reload(tab)
  pour_fresh(tab, "Make a hunt")
  expect picture(tab) == first and gauge(tab) == after_first

  tab.click("Undo")
  expect picture(tab) == empty and gauge(tab) == full and tab.is_disabled("Undo")
}

test "a finger and the keyboard draw too, and nothing does while there's no GPU" {
  set_time_limit(10m)
  tab = open_easel()
  touch(tab, 100, 370)
  slide(tab, 200, 370)
  tab.finger_up()
  tab.focus(css("canvas"))
  for _ in 0..10 { tab.press("up") }
  tab.key_down("space")
  for _ in 0..10 { tab.press("right") }
  tab.key_up("space")
  _ = picture(tab)
  expect is_painted(tab, 150, 370) and is_painted(tab, 250, 270) and not is_painted(tab, 200, 320)

  before = gauge(tab)
  tab.lose_gpu()
  wait(50ms)
  draw_path(tab, [(400, 200), (500, 200)])
  expect gauge(tab) == before
}

test "Start over asks first, and then gives empty jelly in the window's shape" {
  set_time_limit(10m)
  tab = open_easel()
  draw_path(tab, [(200, 260), (470, 260)])
  tab.type("Name of secret 1", "worm")
  tab.resize(420, 760)
  pour_fresh(tab, "Secret sea")
  pour_fresh(tab, "Make a hunt")
  tab.click("Start over")
  tab.press("escape")
  look(tab)
  expect gauge(tab) < supply and tab.value("Name of secret 1") == "worm"
  expect hue_at(tab, 210, 150) == :pale

  tab.click("Start over")
  tab.click("Wipe the jelly")
  wait(100ms)
  look(tab)
  expect gauge(tab) == supply and tab.value("Name of secret 1") == ""
  expect hue_at(tab, 210, 150) == :purple

  reload(tab)
  pour_fresh(tab, "Make a hunt")
  expect gauge(tab) == supply
}

test "a name stops at 20 characters" {
  set_time_limit(10m)
  tab = open_easel()
  for extra in ["b", "cd"] {
    tab.type("Name of secret 1", "🦔".repeat(19) + "a" + extra)
    expect tab.value("Name of secret 1") == "🦔".repeat(19) + "a"
  }
}

test "two tabs work on the same hunt, and neither loses the other's strokes" {
  set_time_limit(10m)
  (one, other) = (open_easel(), open_easel())
  draw_path(one, [(200, 260)])
  wait(100ms)
  draw_path(other, [(400, 260)])
  wait(100ms)
  draw_path(one, [(600, 260)])
  wait(100ms)
  expect gauge(one) == gauge(other) == supply - 15
}

test "work outlasts another tray, though the browser has no room to keep it" {
  set_time_limit(10m)
  tab = open_easel()
  tab.set_storage_full(true)
  draw_path(tab, [(200, 260)])
  pour_fresh(tab, "Plain jelly")
  pour_fresh(tab, "Make a hunt")
  expect gauge(tab) == supply - 5
}

test "hidden secrets show nothing, until each is found and gives its name" {
  set_time_limit(20m)
  tab = open_easel(1100, 720)
  empty = picture(tab)
  hide_three_secrets(tab)
  expect progress(tab) == "0 of 3" and not is_child_on(tab) and picture(tab) == empty

  tab.set_frame_rate(15)
  wait(1m)
  tab.set_frame_rate(60)
  wait(100ms)
  expect progress(tab) == "0 of 3" and finds(tab) == ["?", "?", "?"] and picture(tab) == empty
  expect figures(tab) == ["0.0", "0.0", "0.0"]
  expect ["moon", "ёжик"].all(name => not "{tab.screen()}{tab.address()}".contains(name))

  drip_round_moon(tab)
  look(tab)
  expect progress(tab) == "1 of 3" and finds(tab) == ["moon", "?", "?"]
  expect [300, 390, 415].map(x => hue_at(tab, x, 300)) == [:purple, :purple, :pink]

  for y in [490, 530, 570, 600] { press_at(tab, 600, y) }
  wait(2s)
  press_at(tab, 850, 250)
  wait(2s)
  expect progress(tab) == "3 of 3" and finds(tab) == ["moon", "secret 2", "ёжик 🦔"]

  pour_fresh(tab, "Make a hunt")
  expect tab.address() == "/" and tab.is_visible("Name of secret 4")
}

test "a stripe of color below a tree's ground gives no name and no score, and the tree does" {
  set_time_limit(20m)
  tab = open_easel()
  for path in tree() { draw_path(tab, path) }
  tab.type("Name of secret 1", "tree")
  tab.click("Hide them")
  tab.set_frame_rate(15)
  wait(300ms)
  for place in row(408) { draw_path(tab, [place]) }
  wait(30s)
  expect progress(tab) == "0 of 1" and finds(tab) == ["?"] and tab.count(css(".score")) == 0

  for place in row(355) + round_tree() { draw_path(tab, [place]) }
  wait(3s)
  expect finds(tab) == ["tree"] and tab.count(css(".score")) == 1
}

test "a face is found from outside its ring, with its eyes unseen" {
  set_time_limit(10m)
  tab = open_easel()
  for path in [ring(400, 250, 100), [(370, 230)], [(430, 230)]] { draw_path(tab, path) }
  tab.type("Name of secret 1", "face")
  tab.click("Hide them")
  wait(300ms)
  for pair in ring(400, 250, 125)[..40].chunks(2) { draw_path(tab, [pair[0]]) }
  expect becomes_true(3s, () => finds(tab) == ["face"])
  expect tab.texts(css(".score")) == ["All found, with 20 drops and 0 lumps"]

  look(tab)
  expect [(370, 230), (430, 230), (400, 200), (400, 250), (400, 300)].all(
    ((x, y)) => hue_at(tab, x, y) == :purple
  )
}

test "a link opens the hunt from its start in another browser, and leaves the work there alone" {
  set_time_limit(20m)
  maker = open_easel(1100, 720)
  hide_three_secrets(maker)
  (hidden, code) = (picture(maker), maker.address())
  drip_round_moon(maker)
  maker.click("Secret buffer")
  draw_line(maker, (500, 200), (700, 200))
  maker.click("Copy link")
  copied = maker.copied() else panic("it was copied")
  expect progress(maker) == "1 of 3" and copied.ends_with(code)
  maker.close()

  friend = open_page(code, 390, 780, browser: "phone")
  expect progress(friend) == "0 of 3" and figures(friend) == ["0.0", "0.0", "0.0"]
  expect not is_child_on(friend)

  friend.resize(1100, 720)
  expect picture(friend) == hidden

  drip_round_moon(friend)
  friend.resize(390, 780)
  expect finds(friend) == ["moon", "?", "?"] and friend.is_visible("moon")

  pour_fresh(friend, "Make a hunt")
  expect gauge(friend) == supply and friend.value("Name of secret 1") == ""

  draw_path(friend, [(200, 300)])
  friend.visit(code)
  reload(friend)
  pour_fresh(friend, "Make a hunt")
  expect gauge(friend) == supply - 5
}

test "the largest hunt has a link of at most 4,000 characters, which opens it" {
  set_time_limit(20m)
  name = "👩🏻‍❤️‍💋‍👨🏼".repeat(20)
  tab = open_easel()
  for k in 0..6 {
    if k > 0 { tab.click("Next secret") }
    draw_path(tab, [(100 + k * 100, 110)])
    tab.type("Name of secret {k + 1}", name)
  }

  draw_path(tab, List.filled_by(24, k => (80 + k % 2 * 640, 170 + k * 5)))
  expect gauge(tab) == 0 and tab.has_text(css(".gauge"), "No buffer left")
  expect tab.is_disabled("Next secret")

  draw_path(tab, [(200, 380), (400, 380)])
  _ = picture(tab)
  expect is_painted(tab, 80, 170) and not is_painted(tab, 300, 380)

  tab.click("Hide them")
  tab.click("Copy link")
  copied = tab.copied() else panic("it was copied")
  opened = link.hunt_of(copied.cut('#').1 else "") else panic("it's whole")
  expect 3600 < copied.size <= 4000 and opened.sketches.map(sketch => sketch.name) == [name; 6]

  reload(tab)
  press_at(tab, 100, 110)
  wait(1s)
  expect progress(tab) == "1 of 6" and finds(tab)[0] == name
}

test "two secrets may share a name, and the score counts the drops that found them" {
  set_time_limit(10m)
  tab = open_easel()
  for x in [150, 650] {
    draw_path(tab, [(x - 8, 250), (x + 8, 250)])
    tab.type(css(".label input"), "cat")
    tab.click("Next secret")
  }

  tab.click("Hide them")
  wait(100ms)
  for (x, y) in [(20, 250), (400, 350), (150, 250)] { press_at(tab, x, y) }
  wait(3s)
  expect progress(tab) == "1 of 2" and tab.count(css(".score")) == 0

  press_at(tab, 650, 250)
  wait(3s)
  expect finds(tab) == ["cat", "cat"] and figures(tab)[0] == "3.0"
  expect tab.texts(css(".score")) == ["All found, with 3 drops and 0 lumps"]

  for _ in 0..5 { press_at(tab, 400, 150) }
  wait(1s)
  expect figures(tab)[0] == "8.0"
  expect tab.texts(css(".score")) == ["All found, with 3 drops and 0 lumps"]
}
