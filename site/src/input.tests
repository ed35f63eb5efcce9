// Several pointers at once, on the page.
import test_tabs { BrowserTab, css, wait }
import ./looking { gauge, is_painted, look, open_easel, pour_fresh }

with test_tabs

fn touch(tab: BrowserTab, x: Int, y: Int, finger: Int = 1) {
  tab.finger_down(css("canvas"), F64(x), F64(y), finger)
}

fn slide(tab: BrowserTab, x: Int, y: Int, finger: Int = 1) {
  tab.finger_move(css("canvas"), F64(x), F64(y), finger)
}

fn tap(tab: BrowserTab, x: Int, y: Int) {
  touch(tab, x, y)
  tab.finger_up()
}

test "a tap makes a dot, though a finger was down when the hunt was hidden" {
  set_time_limit(10m)
  (resting_x, own_mark) = each((785, 0), (700, 5))
  tab = open_easel()
  touch(tab, 150, 150)
  slide(tab, 250, 150)
  tab.finger_up()
  after_line = gauge(tab)

  touch(tab, resting_x, 300)
  tab.click("Hide them")
  tab.finger_up()
  pour_fresh(tab, "Make a hunt")
  tap(tab, 150, 350)
  expect gauge(tab) == after_line - own_mark - 5

  wait(1s)
  look(tab)
  expect is_painted(tab, 200, 150) and is_painted(tab, 150, 350)
  expect every y in 310..345 { not is_painted(tab, 450, y) }
}

type Holder = finger_on_cloth | finger_on_jelly | space_bar

// Each of the page's buttons that a hunt's maker can press, and the other things that can come in
// the middle of a stroke.
fn interrupt(tab: BrowserTab, kind: Int) {
  match kind {
    0 => for label in ["Fresh tray", "Plain jelly"] { tab.click(label) }
    1 => for label in ["Fresh tray", "Make a hunt"] { tab.click(label) }
    2 => for label in ["Start over", "Wipe the jelly"] { tab.click(label) }
    3 => for label in ["How it works", "Back to the jelly"] { tab.click(label) }
    4 => tab.click("Hide them")
    5 => tab.click("Undo")
    6 => tab.click("Next secret")
    7 => tab.visit("/#damaged")
    else => tab.lose_gpu(missing_for: 1s)
  }

  wait(100ms)
}

test "whatever came while something else was held down, a tap makes just a dot" {
  set_time_limit(20m)
  holder = each(Holder.all)
  tab = open_easel()
  tab.set_frame_rate(15)
  for kind in 0..9 {
    tap(tab, 400, 110 + kind * 33)

    // A finger that stays down doesn't give the tray the focus, so the tray never hears it go.
    tab.focus("Fresh tray")
    match holder {
      :finger_on_cloth => touch(tab, 785, 300)
      :finger_on_jelly => touch(tab, 700, 300)
      :space_bar => {
        tab.focus(css("canvas"))
        tab.key_down("space")
      }
    }

    interrupt(tab, kind)
    if holder == :space_bar { tab.key_up("space") } else { tab.finger_up() }
    wait(2500ms)
    if tab.count(css(".gauge")) == 0 { pour_fresh(tab, "Make a hunt") }

    before = gauge(tab)
    tap(tab, 100, 110 + kind * 33)
    expect (kind, before - gauge(tab)) == (kind, 5)
  }
}
