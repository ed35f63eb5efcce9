import test_tabs { BrowserTab, css, wait }
import ./tool { Tool }
import ./helpers/hunts { dot_in_ring }
import ./helpers/looking { Hue, hue_at, hues_round, look }
import ./helpers/page {
  draw_path, drench, figures, is_child_on, open_easel, open_garden, open_page, open_plain_tray,
  pour_fresh, press_at, progress,
}

test "the whole tray shows, unstretched, however the window is resized" {
  windows = [vec2(1920, 1080), vec2(800, 520), vec2(390, 800), vec2(844, 390), vec2(1, 1)]
  (width, height) = tray_shape(windows[each(0..5)])
  window = windows[each(0..4)]
  tray_size = vec2(F32(width), F32(height))
  shown = Viewport(window, tray_size).camera
  spare = (Vec2.zero() - shown.top_left).min(shown.top_left + shown.size - tray_size)
  expect min(spare.x, spare.y) > rim_width
  expect (shown.size.x / shown.size.y - window.x / window.y).abs() < 0.001
}

test "the jelly's place in the window is where the tests see it" {
  Area { center, half_size } = Viewport(vec2(800, 520), vec2(281, 134)).jelly()
  expect ((center - half_size) - vec2(54, 87)).length() < 2
  expect ((center + half_size) - vec2(746, 416)).length() < 2
}

test "a pixel is turned into a place on the tray, and back" (x: u8, y: u8) {
  viewport = Viewport(each(vec2(800, 520), vec2(390, 780)), vec2(281, 134))
  pixel = vec2(F32(x), F32(y)) * 3
  expect (viewport.pixel_at(viewport.place_at(pixel)) - pixel).length() < 0.001
}

type Place = Int where -8 <= it <= 8

// The area's edges lie between the places, and a line's points are tried finely enough.
test "a line meets an area just when some point of it is inside" (ends: [Place; 4]) {
  area = Area { center: vec2(1, -1), half_size: vec2(3.513, 2.257) }
  (from, to) = (vec2(F32(ends[0]), F32(ends[1])), vec2(F32(ends[2]), F32(ends[3])))
  expect area.meets(from, to) == any k in 0..=20_000 {
    at = from.mix(to, F32(k) / 20_000)
    -2.513 <= at.x <= 4.513 and -3.257 <= at.y <= 1.257
  }
}

// On the page.

// The tray keeps its shape, so it's now small and has wide margins. The places are near two of its
// corners, where a wrong scale would miss by most.
test "after the window changes shape, a drop and a dab of buffer land under the pointer"
    with test_tabs {
  set_time_limit(10m)
  (window, pixel_ratio, drop, dab) =
    each(((420, 760), 2.0, (62, 403), (375, 295)), ((1200, 400), 1.0, (783, 130), (405, 270)))
  tab = open_plain_tray()
  press_at(tab, 400, 252)
  tab.resize(window.0, window.1, pixel_ratio)
  wait(100ms)
  tab.click("Soapy water")
  press_at(tab, drop.0, drop.1)
  tab.click("Secret buffer")
  press_at(tab, dab.0, dab.1)

  // The dropper moves out of the way, and the look comes before the drop has run along a vein.
  tab.point_at(css("canvas"), F64(window.0 / 2), 100)
  wait(300ms)
  look(tab)
  expect hues_round(tab, drop.0, drop.1, 6) == [Hue.green; 5]
  expect hues_round(tab, drop.0, drop.1, 40)[1..] == [Hue.purple; 4]
  expect figures(tab) == ["1.0", "1.0", "0.0"]

  // A dab is less than five cells across, so this is right to within a few pixels.
  expect hues_round(tab, dab.0, dab.1, 6).map(hue => hue == :purple)
    == [false, true, true, true, true]
}

test "a tray keeps its shape in a new window, and a fresh one takes the window's" with test_tabs {
  set_time_limit(10m)
  tab = open_plain_tray()
  tab.resize(420, 760)
  look(tab)
  expect [150, 358, 570].map(y => hue_at(tab, 210, y)) == [:pale, :purple, :pale]

  pour_fresh(tab, "Plain jelly")
  look(tab)
  expect [150, 358, 570].map(y => hue_at(tab, 210, y)) == [:purple, :purple, :purple]
}

type Activity = garden | making | hunt

fn Activity.open(self, has_touch_screen: Bool) -> BrowserTab {
  tab = open_page(
    if self == :hunt { dot_in_ring } else { "/" },
    800,
    520,
    has_touch_screen: has_touch_screen,
  )
  if self == :making { pour_fresh(tab, "Make a hunt") }
  tab
}

// The page's parts, with the footer's buttons taken one by one, and then in their groups. Each
// list says how many it has to match.
const layouts: List<(Text, Int)> = [
  ("h1, input, .gauge, .secrets p, .score, .ledger, button", 11),
  ("h1, input, .gauge, .secrets p, .score, .ledger, .copy-link, .tool, .extras", 9),
  ("h1, input, .gauge, .secrets p, .score, .ledger, .copy-link, .tools, .extras", 5),
]

// Whether every part is wholly in a window of this size, and clear of the others. The footer's
// margin has to stay clear too, since another device's fonts may need it.
fn fits(tab: BrowserTab, width: Int, height: Int) -> Bool {
  tab.resize(width, height)
  not tab.overflows_horizontally(css("main > footer")) and layouts.all(((parts, fewest)) => {
    boxes = tab.bounding_boxes(css(parts))
    boxes.size >= fewest and every k, box in boxes {
      0 <= box.x <= F64(width) - box.width
        and 0 <= box.y <= F64(height) - box.height
        and boxes[..k].all(other => not other.overlaps(box))
    }
  })
}

test "every control fits on a tablet that's a little over 1330 pixels wide" with test_tabs {
  set_time_limit(10m)
  tab = each(Activity.all).open(has_touch_screen: true)
  for width in [1358, 1340, 1333] { expect fits(tab, width, 800) }

  tab.tap("How it works")
  expect tab.has_text(css("dialog"), "Red cabbage juice turns pink")
}

const style_sheet: [u8] = embed "../style.css"

// The bars are at their tightest on one side or the other of a width at which the style changes.
fn widths_to_try() -> List<Int> {
  rules = style_sheet.utf8_lossy().split_text("(max-width: ").list()[1..]
  changes = rules.map(rule => rule.cut('p').0.to_int() else panic("it's in pixels"))
  changes.flat_map(width => [width, width + 1]) + List.filled_by(22, k => 320 + k * 60)
}

test "every control fits at any width, with a touch screen or a mouse" with test_tabs {
  set_time_limit(10m)
  (activity, has_touch_screen) = (each(Activity.all), each(true, false))
  tab = activity.open(has_touch_screen)

  // This makes the figures wider, and finds some names.
  if activity != :making {
    if is_child_on(tab) { tab.click("Play by itself") }
    tab.click("Soapy water")
    drench(tab)
    wait(1s)
    expect figures(tab)[2].char_count() == 6 and tab.count(css(".found")) > 0
  }

  misfits = widths_to_try().filter(width => not fits(tab, width, 640))
  expect misfits == []
}

test "every control is on the screen and clear of its neighbors, in any window" with test_tabs {
  set_time_limit(10m)
  tab = open_garden()
  windows = [
    (320, 640), (760, 900), (761, 390), (861, 520), (1131, 700), (1201, 700), (1331, 800),
    (1441, 900),
  ]
  for (width, height) in windows {
    expect fits(tab, width, height)

    (ledger, extras) = (tab.bounding_box(css(".ledger")), tab.bounding_box(css(".extras")))
    expect ledger.x + ledger.width <= extras.x and tab.is_visible("How it works")

    // A finger can press each of the six tools, and its name stays inside it.
    tools = tab.bounding_boxes(css(".tool"))
    expect tools.size == 6 and tools.all(box => box.width >= 44)
    expect Tool.all.all(tool => not tab.overflows_horizontally(tool.label))
  }
}

test "making, hunting and the score fit any window, with long names" with test_tabs {
  set_time_limit(10m)
  windows = [(320, 640), (390, 780), (760, 900), (761, 390), (1131, 700), (1331, 800)]
  tab = open_easel()
  for k in 0..6 {
    if k > 0 { tab.click("Next secret") }
    draw_path(tab, [(100 + k * 100, 250)])
    tab.type(css(".label input"), "a very long name no{k}")
  }

  for (width, height) in windows {
    expect fits(tab, width, height)
    expect tab.bounding_box(css(".label input")).width > 100
  }

  tab.resize(800, 520)
  tab.click("Hide them")
  wait(100ms)
  for k in 0..6 { press_at(tab, 100 + k * 100, 250) }
  wait(2s)
  (list, newest) =
    (tab.bounding_box(css(".secrets ul")), tab.bounding_box(css(".found:last-child")))
  expect progress(tab) == "6 of 6" and newest.x >= list.x
  expect newest.x + newest.width <= list.x + list.width + 1

  for (width, height) in windows {
    expect fits(tab, width, height)
    expect tab.bounding_boxes(css("h1, .secrets p, .copy-link, .score, .tools, .extras")).size == 6
  }
}
