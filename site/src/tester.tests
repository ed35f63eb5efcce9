import shading { vec2 }
import test_tabs { BoundingBox, BrowserTab, becomes_true, css, wait }
import ./draft { Draft }
import ./world { World, tray_of }
import ./helpers/hunts { draw, hidden, ring, three_secrets }
import ./helpers/looking { hue_at, look, pixel }
import ./helpers/page {
  draw_line, draw_path, drip_round_moon, figures, is_child_on, open_easel, open_garden, open_page,
  open_plain_tray, percent_of, pour_fresh, press_at, progress, said, said_at, touch,
}
import ./helpers/worlds { names_found, run_for, small_world, use_tool }

test "the tester reads the cell at its tip, and only while it's over the jelly" {
  var world = small_world()
  tray_of(edit world).paint_buffer(20 * 60 + 59, brush.painted_capacity)
  _ = tray_of(edit world).pour(20 * 60 + 59, :acid, 16_000)
  world.player.tool = :tester
  expect world.reading() is none

  for (x, y, said) in [
    (59, 20, "Buffer, 40% full of acid"),
    (59.99, 20.99, "Buffer, 40% full of acid"),
    (58.99, 20, "Neither"),
    (59, 19.99, "Neither"),
    (59, 21, "Neither"),
    (60, 20, ""),
    (-0.01, 21, ""),
    (30, 40, ""),
    (0, 0, "Neither"),
  ] {
    world.player.aim(vec2(F32(x), F32(y)))
    expect (world.reading()?.written() else "") == said
  }

  world.player.tool = :juice
  expect world.reading() is none
}

test "the tester senses a garden's drawings, and goes by their own capacity" {
  var world = World.new(90, 60, :garden, 1)
  index = world.secrets
      .flat_map(secret => secret.outline)
      .first_where(index => world.tray.cells[index].balance == 0)
    else panic("some of it is dry")
  world.player.tool = :tester
  world.player.aim(vec2(F32(index % 90), F32(index / 90)))
  expect world.reading()?.written() == "Buffer, empty"

  _ = tray_of(edit world).pour(index, :alkali, 45_000)
  expect world.reading()?.written() == "Buffer, 75% full of alkali"
}

test "the tester senses a hunt's secret once plain color touches it, on any side" {
  (right, down) = each((1, 0), (-1, 0), (0, 1), (0, -1))
  var draft = Draft(20, 20, 1)
  draw(edit draft, [(10, 10)])
  var world = hidden(draft)
  world.player.tool = :tester
  world.player.aim(vec2(10.5, 10.5))

  // A dot reaches two cells from its middle.
  for (distance, tint, said) in [
    (4, 900, Reading.neither),
    (3, 89, :neither),
    (3, 90, :empty_buffer),
  ] {
    index = (10 + down * distance) * 20 + 10 + right * distance
    cell = world.tray.cells[index]
    _ = tray_of(edit world).pour(index, :acid, cell.capacity + tint - cell.balance)
    expect world.reading() == said
  }
}

type Place = Int where -5 <= it < 55

// What the tester says of each cell in turn.
fn readings(world: World) -> List<Reading> {
  var tested = copy world, said = List<Reading>()
  tested.player.tool = :tester
  for y in 0..world.tray.height {
    for x in 0..world.tray.width {
      tested.player.aim(vec2(F32(x), F32(y)) + 0.5)
      said.push(tested.reading() else panic("it's over the jelly"))
    }
  }

  said
}

test "until color reaches a secret, the tester reads as on plain jelly, even after painting" (
  secret: [(Place, Place); 3],
  stroke: [(Place, Place); 3],
) {
  var draft = Draft(50, 50, 1)
  draw(edit draft, secret.map(((x, y)) => (Int(x), Int(y))))
  if not draft.has_stroke() { return }

  var worlds = [hidden(draft), World.new(50, 50, :plain, 1)]
  expect readings(worlds[0]).all(said => said == :neither)

  for edit world in worlds {
    world.player.tool = :buffer
    for k, (x, y) in stroke {
      world.player.aim(vec2(F32(x), F32(y)))
      if k == 0 { world.player.press() }
    }

    world.player.release()
    world.step()
  }

  expect readings(worlds[0]) == readings(worlds[1])
}

test "a secret reads truly once color reaches it, and the others still don't" {
  set_time_limit(5m)
  var world = hidden(three_secrets(1))
  [moon, line, dot] = copy world.secrets else panic("there are three")

  // This drop stops short of the ring.
  use_tool(edit world, :juice, vec2(60, 60))
  for _ in 0..12 { world.step() }
  before = readings(world)
  expect before.has(:sour) and before.all(said => said is :sour | :neither)

  use_tool(edit world, :juice, vec2(30, 60))
  run_for(edit world, 1)
  after = readings(world)
  expect names_found(world).is_empty() and after[60 * 266 + 85] == :empty_buffer
  expect moon.outline.any(index => after[index] is :buffer(_, :acid))
  expect moon.outline.all(index => after[index] == reading.of(world.tray.cells[index]))
  expect (line.outline + dot.outline).all(index => after[index] == :neither)
}

// On the page.

test "the tester is a probe that follows the pointer, and puts nothing on the jelly"
    with test_tabs {
  set_time_limit(10m)
  tab = open_plain_tray()
  tab.press("6")
  expect tab.attribute("Tester", "aria-pressed") == "true"

  press_at(tab, 300, 300, 1s)
  look(tab)
  handle = pixel(tab, 347, 265)
  expect handle.r > 200 and handle.b < 120

  tab.point_at(css("canvas"), 600, 300)
  wait(1s)
  look(tab)
  expect [hue_at(tab, 347, 265), hue_at(tab, 300, 300)] == [:purple, :purple]
  expect figures(tab) == ["0.0", "0.0", "0.0"]
}

test "pink reads Sour, green reads Soapy and purple reads Neither, and only with the tester"
    with test_tabs {
  set_time_limit(10m)
  tab = open_plain_tray()
  press_at(tab, 150, 252)
  tab.click("Soapy water")
  press_at(tab, 650, 252)
  wait(600ms)
  expect said(tab) == ""

  tab.press("6")
  wait(34ms)
  expect said(tab) == "Soapy"
  expect [150, 650, 400, 20].map(x => said_at(tab, x, 252)) == ["Sour", "Soapy", "Neither", ""]

  tab.pointer_down()
  expect [150, 400, 650, 780].map(x => said_at(tab, x, 252)) == ["Sour", "Neither", "Soapy", ""]

  tab.pointer_up()
  wait(1s)
  expect figures(tab) == ["1.0", "1.0", "0.0"] and said_at(tab, 400, 252) == "Neither"

  for key in ["1", "2", "3", "4", "5"] {
    tab.press(key)
    expect said_at(tab, 400, 252) == ""
  }
}

// Keeps still until the reading is `last`. Returns the buffer's readings on the way, as
// percentages that are above zero for acid and below it for alkali.
fn watch_until(tab: BrowserTab, last: Str, seconds: Int) -> List<Int> {
  var levels = List<Int>()
  for _ in 0..seconds * 10 {
    words = said(tab)
    if words == last { return levels }
    if words == "Buffer, empty" { levels.push(0) }
    if percent_of("acid", words) is some(percent) { levels.push(percent) }
    if percent_of("alkali", words) is some(percent) { levels.push(-percent) }
    wait(100ms)
  }

  panic("it never read {last}")
}

test "a line of buffer is empty, fills with acid and melts, and then does the same with alkali"
    with test_tabs {
  set_time_limit(20m)
  tab = open_plain_tray()
  tab.press("3")
  draw_line(tab, (400, 150), (400, 350))
  wait(3s)
  tab.press("6")
  expect [400, 440].map(x => said_at(tab, x, 252)) == ["Buffer, empty", "Neither"]

  tab.set_frame_rate(20)
  tab.press("4")
  draw_path(tab, [(370, 252)])
  tab.press("6")
  tab.point_at(css("canvas"), 400, 252)
  rising = watch_until(tab, "Sour", 30)
  expect rising == rising.sorted() and rising[0] == 0 and Set.of(rising).size > 10

  wait(40s)
  tab.press("5")
  draw_path(tab, [(370, 252)])
  tab.press("6")
  tab.point_at(css("canvas"), 400, 252)
  falling = watch_until(tab, "Soapy", 60)
  expect falling == falling.sorted().reversed()
  expect falling.any(level => level > 50) and falling.any(level => level < -50)
}

test "a hunt's ring reads Neither until it's reached, and testing it leaves the score alone"
    with test_tabs {
  set_time_limit(20m)
  tab = open_easel(1100, 720)
  draw_path(tab, ring(300, 300, 90))
  tab.click("Hide them")
  wait(300ms)
  tab.press("6")
  expect every x in 0..10 { said_at(tab, 380 + x * 3, 300) == "Neither" }

  tab.press("1")
  drip_round_moon(tab)
  (score, before) = (tab.texts(css(".score")), figures(tab))
  expect progress(tab) == "1 of 1" and score == ["All found, with 21 drops and 0 lumps"]

  tab.press("6")
  edge = List.filled_by(20, k => 410 - k).first_where(x => said_at(tab, x, 300) != "Sour")
    else panic("the ring is purple")
  expect percent_of("acid", said(tab)) is some(1..=99)

  for _ in 0..10 { press_at(tab, edge, 300) }
  wait(1s)
  expect (tab.texts(css(".score")), figures(tab)) == (score, before)
}

test "a press with the tester makes the child wait ten seconds, and leaves it switched on"
    with test_tabs {
  set_time_limit(10m)
  tab = open_page("/", 800, 520)
  tab.set_frame_rate(20)
  tab.press("6")
  press_at(tab, 100, 380)
  waiting = figures(tab)[2]
  wait(9500ms)
  expect is_child_on(tab) and figures(tab)[2] == waiting
  expect becomes_true(5s, () => figures(tab)[2] != waiting) and is_child_on(tab)
}

test "the tester can't be chosen while a hunt is being made, and reads nothing there"
    with test_tabs {
  set_time_limit(10m)
  tool = each("Lemon juice", "Tester")
  tab = open_garden()
  tab.click(tool)
  _ = said_at(tab, 300, 252)
  pour_fresh(tab, "Make a hunt")
  tab.press("6")
  draw_line(tab, (200, 252), (400, 252))
  expect said_at(tab, 300, 252) == "" and not tab.is_visible("Tester")

  tab.click("Hide them")
  expect tab.attribute(tool, "aria-pressed") == "true"
  expect said_at(tab, 300, 252) == (if tool == "Tester" { "Neither" } else { "" })
}

// A fingertip is about 44 pixels across.
fn is_well_placed(tab: BrowserTab, x: Int, y: Int) -> Bool {
  box = tab.bounding_box(css(".reading"))
  0 <= box.x <= 320 - box.width
    and 0 <= box.y <= 640 - box.height
    and not box.overlaps(square(x, y, 30))
    and box.overlaps(square(x, y, 50))
}

fn square(x: Int, y: Int, reach: F64) -> BoundingBox {
  BoundingBox { x: F64(x) - reach, y: F64(y) - reach, width: reach * 2, height: reach * 2 }
}

test "on a phone, the reading is inside the window and clear of the finger, until that lifts"
    with test_tabs {
  set_time_limit(10m)
  tab = open_garden(320, 640)
  pour_fresh(tab, "Plain jelly")
  for (x, y) in [(20, 102), (300, 102), (20, 494), (300, 494)] {
    tab.tap("Tester")
    touch(tab, x, y)
    wait(34ms)
    expect said(tab) == "Neither" and is_well_placed(tab, x, y)

    tab.finger_up()
    wait(34ms)
    expect said(tab) == ""

    // The reading grows to its longest while the finger keeps still.
    for tool in ["Secret buffer", "Soapy water"] {
      tab.tap(tool)
      touch(tab, x, y)
      tab.finger_up()
    }

    tab.tap("Tester")
    touch(tab, x, y)
    wait(34ms)
    expect said(tab) == "Buffer, empty" and is_well_placed(tab, x, y)
    expect becomes_true(1s, () => said(tab) != "Buffer, empty") and is_well_placed(tab, x, y)

    tab.finger_up()
  }
}

test "the arrows aim the tester, which needs no Space" with test_tabs {
  set_time_limit(10m)
  tab = open_garden(320, 640)
  pour_fresh(tab, "Plain jelly")
  tab.press("6")
  for _ in 0..15 {
    if not tab.is_focused(css("canvas")) { tab.press("tab") }
  }

  wait(34ms)
  expect said(tab) == ""

  for _ in 0..30 { tab.press("left") }
  wait(34ms)
  expect said(tab) == "Neither" and is_well_placed(tab, 18, 298)

  tab.press("tab")
  wait(34ms)
  expect said(tab) == ""
}

test "a tester that's kept still goes on reading when the child pours a fresh tray" with test_tabs {
  set_time_limit(30m)
  tab = open_page("/", 800, 520)
  tab.press("6")
  expect said_at(tab, 400, 252) != ""

  // The middle of the stained glass is green.
  tab.set_frame_rate(15)
  wait(175s)
  expect becomes_true(15s, () => tab.count(css(".secrets")) == 0)
  expect said(tab) == "Soapy"
}

test "there's no reading while there's no GPU" with test_tabs {
  set_time_limit(10m)
  tab = open_plain_tray()
  tab.press("6")
  expect said_at(tab, 400, 252) == "Neither"

  tab.lose_gpu()
  wait(50ms)
  expect said(tab) == ""
}
