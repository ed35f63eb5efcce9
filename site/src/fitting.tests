// Every control is wholly in the window, and clear of the others.
import test_tabs { BrowserTab, css, wait }
import ./tool { Tool }
import ./helpers/hunts { dot_in_ring }
import ./helpers/page {
  draw_path, drench, figures, is_child_on, open_easel, open_garden, open_page, pour_fresh, press_at,
  progress,
}

with test_tabs

type Activity = garden | making | hunt

fn Activity.open(self, has_touch_screen: Bool) -> BrowserTab {
  tab = open_page(
    if self == :hunt { dot_in_ring } else { "/" },
    800,
    520,
    has_touch_screen: has_touch_screen,
  )
  if self == :making { pour_fresh(tab, "Make a hunt") }
  tab
}

// The page's parts, with the footer's buttons taken one by one, and then in their groups. Each
// list says how many it has to match.
const layouts: List<(Text, Int)> = [
  ("h1, input, .gauge, .secrets p, .score, .ledger, button", 11),
  ("h1, input, .gauge, .secrets p, .score, .ledger, .copy-link, .tool, .extras", 9),
  ("h1, input, .gauge, .secrets p, .score, .ledger, .copy-link, .tools, .extras", 5),
]

// Whether every part is wholly in a window of this size, and clear of the others. The footer's
// margin has to stay clear too, since another device's fonts may need it.
fn fits(tab: BrowserTab, width: Int, height: Int) -> Bool {
  tab.resize(width, height)
  not tab.overflows_horizontally(css("main > footer")) and layouts.all(((parts, fewest)) => {
    boxes = tab.bounding_boxes(css(parts))
    boxes.size >= fewest and every k, box in boxes {
      0 <= box.x <= F64(width) - box.width
        and 0 <= box.y <= F64(height) - box.height
        and boxes[..k].all(other => not other.overlaps(box))
    }
  })
}

test "every control fits on a tablet that's a little over 1330 pixels wide" {
  set_time_limit(10m)
  tab = each(Activity.all).open(has_touch_screen: true)
  for width in [1358, 1340, 1333] { expect fits(tab, width, 800) }

  tab.tap("How it works")
  expect tab.has_text(css("dialog"), "Red cabbage juice turns pink")
}

const style_sheet: [u8] = embed "../style.css"

// The bars are at their tightest on one side or the other of a width at which the style changes.
fn widths_to_try() -> List<Int> {
  rules = style_sheet.utf8_lossy().split_text("(max-width: ").list()[1..]
  changes = rules.map(rule => rule.cut('p').0.to_int() else panic("it's in pixels"))
  changes.flat_map(width => [width, width + 1]) + List.filled_by(22, k => 320 + k * 60)
}

test "every control fits at any width, with a touch screen or a mouse" {
  set_time_limit(10m)
  (activity, has_touch_screen) = (each(Activity.all), each(true, false))
  tab = activity.open(has_touch_screen)

  // This makes the figures wider, and finds some names.
  if activity != :making {
    if is_child_on(tab) { tab.click("Play by itself") }
    tab.click("Soapy water")
    drench(tab)
    wait(1s)
    expect figures(tab)[2].char_count() == 6 and tab.count(css(".found")) > 0
  }

  misfits = widths_to_try().filter(width => not fits(tab, width, 640))
  expect misfits == []
}

test "every control is on the screen and clear of its neighbors, in any window" {
  set_time_limit(10m)
  tab = open_garden()
  windows = [
    (320, 640), (760, 900), (761, 390), (861, 520), (1131, 700), (1201, 700), (1331, 800),
    (1441, 900),
  ]
  for (width, height) in windows {
    expect fits(tab, width, height)

    (ledger, extras) = (tab.bounding_box(css(".ledger")), tab.bounding_box(css(".extras")))
    expect ledger.x + ledger.width <= extras.x and tab.is_visible("How it works")

    // A finger can press each of the six tools, and its name stays inside it.
    tools = tab.bounding_boxes(css(".tool"))
    expect tools.size == 6 and tools.all(box => box.width >= 44)
    expect Tool.all.all(tool => not tab.overflows_horizontally(tool.label))
  }
}

test "making, hunting and the score fit any window, with long names" {
  set_time_limit(10m)
  windows = [(320, 640), (390, 780), (760, 900), (761, 390), (1131, 700), (1331, 800)]
  tab = open_easel()
  for k in 0..6 {
    if k > 0 { tab.click("Next secret") }
    draw_path(tab, [(100 + k * 100, 250)])
    tab.type(css(".label input"), "a very long name no{k}")
  }

  for (width, height) in windows {
    expect fits(tab, width, height)
    expect tab.bounding_box(css(".label input")).width > 100
  }

  tab.resize(800, 520)
  tab.click("Hide them")
  wait(100ms)
  for k in 0..6 { press_at(tab, 100 + k * 100, 250) }
  wait(2s)
  (list, newest) =
    (tab.bounding_box(css(".secrets ul")), tab.bounding_box(css(".found:last-child")))
  expect progress(tab) == "6 of 6" and newest.x >= list.x
  expect newest.x + newest.width <= list.x + list.width + 1

  for (width, height) in windows {
    expect fits(tab, width, height)
    expect tab.bounding_boxes(css("h1, .secrets p, .copy-link, .score, .tools, .extras")).size == 6
  }
}
