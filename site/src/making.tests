import test_tabs { css, wait }
import ./helpers/looking { hue_at, is_painted, look, picture, pixel }
import ./helpers/page {
  draw_line, draw_path, figures, gauge, is_child_on, open_easel, pour_fresh, press_at, reload,
}

with test_tabs

test "a drawing stays in sight, nothing drips on it, and typing its name presses no shortcut" {
  set_time_limit(20m)
  tab = open_easel()
  expect is_child_on(tab) and tab.is_disabled("Hide them") and tab.is_disabled("Next secret")

  draw_path(tab, [(200, 250), (200, 350), (350, 350), (350, 250)])
  draw_path(tab, [(200, 250), (275, 170), (350, 250)])
  draw_line(tab, (200, 250), (350, 250))
  tab.set_frame_rate(15)
  wait(1m)
  tab.set_frame_rate(60)
  tab.press("1")
  press_at(tab, 600, 300)
  tab.point_at(css("canvas"), 700, 200)
  wait(1s)
  look(tab)
  expect [(200, 300), (275, 350), (275, 172), (275, 250), (600, 300)].all(
    ((x, y)) => is_painted(tab, x, y)
  )
  expect hue_at(tab, 275, 300) == :purple and hue_at(tab, 600, 315) == :purple
  expect figures(tab) == ["0.0", "0.0", "0.0"]

  tab.focus("Name of secret 1")
  for key in ["p", "o", "p", "space", "1", "2", "3", "?"] {
    tab.press(key)
    expect is_child_on(tab) and tab.count(css("dialog")) == 0
  }

  expect tab.value("Name of secret 1") == "pop 123?"

  tab.click("Hide them")
  expect tab.attribute("Lemon juice", "aria-pressed") == "true"
}

test "a stroke leaves a gap round another secret, and Undo takes strokes back, after a reload too" {
  set_time_limit(20m)
  tab = open_easel()
  (empty, full) = (picture(tab), gauge(tab))
  draw_path(tab, [(200, 260), (470, 260)])
  (first, after_first) = (picture(tab), gauge(tab))
  expect first != empty and after_first < full

  draw_path(tab, [(200, 140), (260, 140)])
  tab.click("Next secret")
  draw_path(tab, [(350, 180), (350, 340)])
  _ = picture(tab)
  expect [220, 245, 260, 275, 300].map(y => is_painted(tab, 350, y))
    == [true, false, true, false, true]

  // Shaded jelly is darker than bare jelly ever is.
  expect any x in 400..412 { pixel(tab, x, 245).b < 80 }
  expect every x in 400..412 { pixel(tab, x, 220).b > 90 }

  for _ in 0..2 { tab.click("Undo") }
  expect picture(tab) == first and gauge(tab) == after_first

  reload(tab)
  pour_fresh(tab, "Make a hunt")
  expect picture(tab) == first and gauge(tab) == after_first

  tab.click("Undo")
  expect picture(tab) == empty and gauge(tab) == full and tab.is_disabled("Undo")
}

test "Start over asks first, and then gives empty jelly in the window's shape" {
  set_time_limit(10m)
  tab = open_easel()
  draw_path(tab, [(200, 260), (470, 260)])
  tab.type("Name of secret 1", "worm")
  tab.resize(420, 760)
  pour_fresh(tab, "Secret sea")
  pour_fresh(tab, "Make a hunt")
  tab.click("Start over")
  tab.press("escape")
  look(tab)
  expect gauge(tab) < supply and tab.value("Name of secret 1") == "worm"
  expect hue_at(tab, 210, 150) == :pale

  tab.click("Start over")
  tab.click("Wipe the jelly")
  wait(100ms)
  look(tab)
  expect gauge(tab) == supply and tab.value("Name of secret 1") == ""
  expect hue_at(tab, 210, 150) == :purple

  reload(tab)
  pour_fresh(tab, "Make a hunt")
  expect gauge(tab) == supply
}

test "a name stops at 20 characters" {
  set_time_limit(10m)
  tab = open_easel()
  for extra in ["b", "cd"] {
    tab.type("Name of secret 1", "🦔".repeat(19) + "a" + extra)
    expect tab.value("Name of secret 1") == "🦔".repeat(19) + "a"
  }
}

test "two tabs work on the same hunt, and neither loses the other's strokes" {
  set_time_limit(10m)
  (one, other) = (open_easel(), open_easel())
  draw_path(one, [(200, 260)])
  wait(100ms)
  draw_path(other, [(400, 260)])
  wait(100ms)
  draw_path(one, [(600, 260)])
  wait(100ms)
  expect gauge(one) == gauge(other) == supply - 15
}

test "work outlasts another tray, though the browser has no room to keep it" {
  set_time_limit(10m)
  tab = open_easel()
  tab.set_storage_full(true)
  draw_path(tab, [(200, 260)])
  pour_fresh(tab, "Plain jelly")
  pour_fresh(tab, "Make a hunt")
  expect gauge(tab) == supply - 5
}
