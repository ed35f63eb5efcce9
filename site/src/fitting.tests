// Every control is wholly in the window, and clear of the others.
import test_tabs { BrowserTab, css, open_blank_tab, wait }
import ./looking { pour_fresh }

with test_tabs

const hunt_address = "/#AuEZCGD9CxxC3BibNGEEKJCHHVWWjjsmluuwpaa__xCsBi__BrhNME"

type Activity = garden | making | hunt

fn open(activity: Activity, has_touch_screen: Bool) -> BrowserTab {
  tab = open_blank_tab()
  if has_touch_screen { tab.add_touch_screen() }
  tab.add_gpu()
  tab.resize(800, 520)
  tab.visit(if activity == :hunt { hunt_address } else { "/" })
  tab.set_gpu_drawing(false)
  wait(100ms)
  if activity == :making { pour_fresh(tab, "Make a hunt") }
  tab
}

fn fits_in(tab: BrowserTab, width: Int, height: Int) -> Bool {
  tab.resize(width, height)
  boxes = tab.bounding_boxes(css("h1, button, input, .gauge, .secrets p, .ledger"))
  boxes.size >= 11 and every k, box in boxes {
    0 <= box.x <= F64(width) - box.width
      and 0 <= box.y <= F64(height) - box.height
      and boxes[..k].all(other => not other.overlaps(box))
  }
}

test "every control fits on a tablet that's a little over 1330 pixels wide" {
  set_time_limit(10m)
  tab = open(each(Activity.all), has_touch_screen: true)
  for width in [1358, 1340, 1333] { expect fits_in(tab, width, 800) }

  tab.tap("How it works")
  expect tab.has_text(css("dialog"), "Red cabbage juice turns pink")
}
