// The tester, on the page.
import test_tabs { css, wait }
import ./looking { figures, hue_at, look, open_plain_tray, pixel, press_at }

with test_tabs

test "the tester is a probe that follows the pointer, and puts nothing on the jelly" {
  set_time_limit(10m)
  tab = open_plain_tray()
  tab.press("6")
  expect tab.attribute("Tester", "aria-pressed") == "true"

  press_at(tab, 300, 300, 1s)
  look(tab)
  handle = pixel(tab, 347, 265)
  expect handle.r > 200 and handle.b < 120

  tab.point_at(css("canvas"), 600, 300)
  wait(1s)
  look(tab)
  expect [hue_at(tab, 347, 265), hue_at(tab, 300, 300)] == [:purple, :purple]
  expect figures(tab) == ["0.0", "0.0", "0.0"]
}
