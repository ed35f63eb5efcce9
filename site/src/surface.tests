import test_tabs { wait }
import ./helpers/looking { look, pixel }
import ./helpers/page { draw_line, open_plain_tray, press_at }

with test_tabs

test "a drop sends a ripple through jelly that it hasn't colored" {
  set_time_limit(10m)
  tab = open_plain_tray()
  look(tab)
  before = List.filled_by(6, k => pixel(tab, 100, 340 - k * 3))

  // Buffer keeps those pixels purple, even if a vein carries the color that far.
  tab.click("Secret buffer")
  draw_line(tab, (100, 348), (100, 315))
  tab.click("Lemon juice")
  wait(3s)
  press_at(tab, 100, 380)
  wait(900ms)
  look(tab)
  expect List.filled_by(6, k => pixel(tab, 100, 340 - k * 3)) != before

  wait(1s)
  look(tab)
  expect List.filled_by(6, k => pixel(tab, 100, 340 - k * 3)) == before
}
