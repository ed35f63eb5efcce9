// Every control is wholly in the window, and clear of the others.
import test_tabs { BrowserTab, css, open_blank_tab, wait }
import ./looking { draw_path, figures, is_child_on, pour_fresh }

with test_tabs

const hunt_address = "/#AuEZCGD9CxxC3BibNGEEKJCHHVWWjjsmluuwpaa__xCsBi__BrhNME"

type Activity = garden | making | hunt

fn open(activity: Activity, has_touch_screen: Bool) -> BrowserTab {
  tab = open_blank_tab()
  if has_touch_screen { tab.add_touch_screen() }
  tab.add_gpu()
  tab.resize(800, 520)
  tab.visit(if activity == :hunt { hunt_address } else { "/" })
  tab.set_gpu_drawing(false)
  wait(100ms)
  if activity == :making { pour_fresh(tab, "Make a hunt") }
  tab
}

// The footer's margin has to stay clear too, since another device's fonts may need it.
fn fits_in(tab: BrowserTab, width: Int, height: Int) -> Bool {
  tab.resize(width, height)
  boxes = tab.bounding_boxes(css("h1, button, input, .gauge, .secrets p, .ledger"))
  boxes.size >= 11
    and not tab.overflows_horizontally(css("main > footer"))
    and every k, box in boxes {
      0 <= box.x <= F64(width) - box.width
        and 0 <= box.y <= F64(height) - box.height
        and boxes[..k].all(other => not other.overlaps(box))
    }
}

test "every control fits on a tablet that's a little over 1330 pixels wide" {
  set_time_limit(10m)
  tab = open(each(Activity.all), has_touch_screen: true)
  for width in [1358, 1340, 1333] { expect fits_in(tab, width, 800) }

  tab.tap("How it works")
  expect tab.has_text(css("dialog"), "Red cabbage juice turns pink")
}

const style_sheet: [u8] = embed "../style.css"

// The bars are at their tightest on one side or the other of a width at which the style changes.
fn widths_to_try() -> List<Int> {
  rules = style_sheet.utf8_lossy().split_text("(max-width: ").list()[1..]
  changes = rules.map(rule => rule.cut('p').0.to_int() else panic("it's in pixels"))
  changes.flat_map(width => [width, width + 1]) + List.filled_by(22, k => 320 + k * 60)
}

test "every control fits at any width, with a touch screen or a mouse" {
  set_time_limit(10m)
  (activity, has_touch_screen) = (each(Activity.all), each(true, false))
  tab = open(activity, has_touch_screen)

  // This makes the figures wider, and finds some names.
  if activity != :making {
    if is_child_on(tab) { tab.click("Play by itself") }
    tab.click("Soapy water")
    for k in 0..17 * 8 { draw_path(tab, [(72 + k % 17 * 41, 108 + k / 17 * 41)]) }
    wait(1s)
    expect figures(tab)[2].char_count() == 6 and tab.count(css(".found")) > 0
  }

  misfits = widths_to_try().filter(width => not fits_in(tab, width, 640))
  expect misfits == []
}
