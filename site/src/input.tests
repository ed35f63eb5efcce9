// Several pointers at once, on the page.
import test_tabs { BrowserTab, css, wait }
import ./looking { gauge, is_painted, look, open_easel, pour_fresh }

with test_tabs

fn touch(tab: BrowserTab, x: Int, y: Int, finger: Int = 1) {
  tab.finger_down(css("canvas"), F64(x), F64(y), finger)
}

fn slide(tab: BrowserTab, x: Int, y: Int, finger: Int = 1) {
  tab.finger_move(css("canvas"), F64(x), F64(y), finger)
}

fn tap(tab: BrowserTab, x: Int, y: Int) {
  touch(tab, x, y)
  tab.finger_up()
}

test "a tap makes a dot, though a finger was down when the hunt was hidden" {
  set_time_limit(10m)
  (resting_x, own_mark) = each((785, 0), (700, 5))
  tab = open_easel()
  touch(tab, 150, 150)
  slide(tab, 250, 150)
  tab.finger_up()
  after_line = gauge(tab)

  touch(tab, resting_x, 300)
  tab.click("Hide them")
  tab.finger_up()
  pour_fresh(tab, "Make a hunt")
  tap(tab, 150, 350)
  expect gauge(tab) == after_line - own_mark - 5

  wait(1s)
  look(tab)
  expect is_painted(tab, 200, 150) and is_painted(tab, 150, 350)
  expect every y in 310..345 { not is_painted(tab, 450, y) }
}
