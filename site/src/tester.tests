// The tester, on the page.
import test_tabs { BoundingBox, BrowserTab, becomes_true, css, wait }
import ./helpers/hunts { ring }
import ./helpers/looking { hue_at, look, pixel }
import ./helpers/page {
  draw_line, draw_path, drip_round_moon, figures, is_child_on, open_easel, open_garden, open_page,
  open_plain_tray, percent_of, pour_fresh, press_at, progress, said, said_at, touch,
}

with test_tabs

test "the tester is a probe that follows the pointer, and puts nothing on the jelly" {
  set_time_limit(10m)
  tab = open_plain_tray()
  tab.press("6")
  expect tab.attribute("Tester", "aria-pressed") == "true"

  press_at(tab, 300, 300, 1s)
  look(tab)
  handle = pixel(tab, 347, 265)
  expect handle.r > 200 and handle.b < 120

  tab.point_at(css("canvas"), 600, 300)
  wait(1s)
  look(tab)
  expect [hue_at(tab, 347, 265), hue_at(tab, 300, 300)] == [:purple, :purple]
  expect figures(tab) == ["0.0", "0.0", "0.0"]
}

test "pink reads Sour, green reads Soapy and purple reads Neither, and only with the tester" {
  set_time_limit(10m)
  tab = open_plain_tray()
  press_at(tab, 150, 252)
  tab.click("Soapy water")
  press_at(tab, 650, 252)
  wait(600ms)
  expect said(tab) == ""

  tab.press("6")
  wait(34ms)
  expect said(tab) == "Soapy"
  expect [150, 650, 400, 20].map(x => said_at(tab, x, 252)) == ["Sour", "Soapy", "Neither", ""]

  tab.pointer_down()
  expect [150, 400, 650, 780].map(x => said_at(tab, x, 252)) == ["Sour", "Neither", "Soapy", ""]

  tab.pointer_up()
  wait(1s)
  expect figures(tab) == ["1.0", "1.0", "0.0"] and said_at(tab, 400, 252) == "Neither"

  for key in ["1", "2", "3", "4", "5"] {
    tab.press(key)
    expect said_at(tab, 400, 252) == ""
  }
}

// Keeps still until the reading is `last`. Returns the buffer's readings on the way, as
// percentages that are above zero for acid and below it for alkali.
fn watch_until(tab: BrowserTab, last: Str, seconds: Int) -> List<Int> {
  var levels = List<Int>()
  for _ in 0..seconds * 10 {
    words = said(tab)
    if words == last { return levels }
    if words == "Buffer, empty" { levels.push(0) }
    if percent_of("acid", words) is some(percent) { levels.push(percent) }
    if percent_of("alkali", words) is some(percent) { levels.push(-percent) }
    wait(100ms)
  }

  panic("it never read {last}")
}

test "a line of buffer is empty, fills with acid and melts, and then does the same with alkali" {
  set_time_limit(20m)
  tab = open_plain_tray()
  tab.press("3")
  draw_line(tab, (400, 150), (400, 350))
  wait(3s)
  tab.press("6")
  expect [400, 440].map(x => said_at(tab, x, 252)) == ["Buffer, empty", "Neither"]

  tab.set_frame_rate(20)
  tab.press("4")
  draw_path(tab, [(370, 252)])
  tab.press("6")
  tab.point_at(css("canvas"), 400, 252)
  rising = watch_until(tab, "Sour", 30)
  expect rising == rising.sorted() and rising[0] == 0 and Set.of(rising).size > 10

  wait(40s)
  tab.press("5")
  draw_path(tab, [(370, 252)])
  tab.press("6")
  tab.point_at(css("canvas"), 400, 252)
  falling = watch_until(tab, "Soapy", 60)
  expect falling == falling.sorted().reversed()
  expect falling.any(level => level > 50) and falling.any(level => level < -50)
}

test "a hunt's ring reads Neither until it's reached, and testing it leaves the score alone" {
  set_time_limit(20m)
  tab = open_easel(1100, 720)
  draw_path(tab, ring(300, 300, 90))
  tab.click("Hide them")
  wait(300ms)
  tab.press("6")
  expect every x in 0..10 { said_at(tab, 380 + x * 3, 300) == "Neither" }

  tab.press("1")
  drip_round_moon(tab)
  (score, before) = (tab.texts(css(".score")), figures(tab))
  expect progress(tab) == "1 of 1" and score == ["All found, with 21 drops and 0 lumps"]

  tab.press("6")
  edge = List.filled_by(20, k => 410 - k).first_where(x => said_at(tab, x, 300) != "Sour")
    else panic("the ring is purple")
  expect percent_of("acid", said(tab)) is some(1..=99)

  for _ in 0..10 { press_at(tab, edge, 300) }
  wait(1s)
  expect (tab.texts(css(".score")), figures(tab)) == (score, before)
}

test "a press with the tester makes the child wait ten seconds, and leaves it switched on" {
  set_time_limit(10m)
  tab = open_page("/", 800, 520)
  tab.set_frame_rate(20)
  tab.press("6")
  press_at(tab, 100, 380)
  waiting = figures(tab)[2]
  wait(9500ms)
  expect is_child_on(tab) and figures(tab)[2] == waiting
  expect becomes_true(5s, () => figures(tab)[2] != waiting) and is_child_on(tab)
}

test "the tester can't be chosen while a hunt is being made, and reads nothing there" {
  set_time_limit(10m)
  tool = each("Lemon juice", "Tester")
  tab = open_garden()
  tab.click(tool)
  _ = said_at(tab, 300, 252)
  pour_fresh(tab, "Make a hunt")
  tab.press("6")
  draw_line(tab, (200, 252), (400, 252))
  expect said_at(tab, 300, 252) == "" and not tab.is_visible("Tester")

  tab.click("Hide them")
  expect tab.attribute(tool, "aria-pressed") == "true"
  expect said_at(tab, 300, 252) == (if tool == "Tester" { "Neither" } else { "" })
}

// A fingertip is about 44 pixels across.
fn is_well_placed(tab: BrowserTab, x: Int, y: Int) -> Bool {
  box = tab.bounding_box(css(".reading"))
  0 <= box.x <= 320 - box.width
    and 0 <= box.y <= 640 - box.height
    and not box.overlaps(square(x, y, 30))
    and box.overlaps(square(x, y, 50))
}

fn square(x: Int, y: Int, reach: F64) -> BoundingBox {
  BoundingBox { x: F64(x) - reach, y: F64(y) - reach, width: reach * 2, height: reach * 2 }
}

test "on a phone, the reading is inside the window and clear of the finger, until that lifts" {
  set_time_limit(10m)
  tab = open_garden(320, 640)
  pour_fresh(tab, "Plain jelly")
  for (x, y) in [(20, 102), (300, 102), (20, 494), (300, 494)] {
    tab.tap("Tester")
    touch(tab, x, y)
    wait(34ms)
    expect said(tab) == "Neither" and is_well_placed(tab, x, y)

    tab.finger_up()
    wait(34ms)
    expect said(tab) == ""

    // The reading grows to its longest while the finger keeps still.
    for tool in ["Secret buffer", "Soapy water"] {
      tab.tap(tool)
      touch(tab, x, y)
      tab.finger_up()
    }

    tab.tap("Tester")
    touch(tab, x, y)
    wait(34ms)
    expect said(tab) == "Buffer, empty" and is_well_placed(tab, x, y)
    expect becomes_true(1s, () => said(tab) != "Buffer, empty") and is_well_placed(tab, x, y)

    tab.finger_up()
  }
}

test "the arrows aim the tester, which needs no Space" {
  set_time_limit(10m)
  tab = open_garden(320, 640)
  pour_fresh(tab, "Plain jelly")
  tab.press("6")
  for _ in 0..15 {
    if not tab.is_focused(css("canvas")) { tab.press("tab") }
  }

  wait(34ms)
  expect said(tab) == ""

  for _ in 0..30 { tab.press("left") }
  wait(34ms)
  expect said(tab) == "Neither" and is_well_placed(tab, 18, 298)

  tab.press("tab")
  wait(34ms)
  expect said(tab) == ""
}

test "a tester that's kept still goes on reading when the child pours a fresh tray" {
  set_time_limit(30m)
  tab = open_page("/", 800, 520)
  tab.press("6")
  expect said_at(tab, 400, 252) != ""

  // The middle of the stained glass is green.
  tab.set_frame_rate(15)
  wait(175s)
  expect becomes_true(15s, () => tab.count(css(".secrets")) == 0)
  expect said(tab) == "Soapy"
}

test "there's no reading while there's no GPU" {
  set_time_limit(10m)
  tab = open_plain_tray()
  tab.press("6")
  expect said_at(tab, 400, 252) == "Neither"

  tab.lose_gpu()
  wait(50ms)
  expect said(tab) == ""
}
