// Fingers, pens and mice, one at a time and several at once.
import random { Rng }
import test_tabs { BrowserTab, becomes_true, css, wait }
import ./hunt { Sketch, supply }
import ./link
import ./helpers/looking { hue_at, is_painted, look, picture }
import ./helpers/page {
  figures, gauge, is_child_on, open_easel, open_page, open_plain_tray, pour_fresh, slide, tap_at,
  touch,
}

with test_tabs

test "a finger drips too, and a second finger doesn't take its dropper" {
  set_time_limit(10m)
  tab = open_plain_tray()
  touch(tab, 100, 370)
  touch(tab, 700, 130, finger: 2)
  wait(500ms)
  tab.finger_up(2)
  tab.finger_up()
  wait(1s)
  look(tab)
  expect [hue_at(tab, 100, 370), hue_at(tab, 700, 130)] == [:pink, :purple]
}

test "a finger draws in a hunt, and the keyboard goes on from where it left off" {
  set_time_limit(10m)
  tab = open_easel()
  touch(tab, 100, 370)
  slide(tab, 200, 370)
  tab.finger_up()
  tab.focus(css("canvas"))
  for _ in 0..10 { tab.press("up") }
  tab.key_down("space")
  for _ in 0..10 { tab.press("right") }
  tab.key_up("space")
  _ = picture(tab)
  expect is_painted(tab, 150, 370) and is_painted(tab, 250, 270) and not is_painted(tab, 200, 320)
}

test "a tap makes a dot, though a finger was down when the hunt was hidden" {
  set_time_limit(10m)
  (resting_x, own_mark) = each((785, 0), (700, 5))
  tab = open_easel()
  touch(tab, 150, 150)
  slide(tab, 250, 150)
  tab.finger_up()
  after_line = gauge(tab)

  touch(tab, resting_x, 300)
  tab.click("Hide them")
  tab.finger_up()
  pour_fresh(tab, "Make a hunt")
  tap_at(tab, 150, 350)
  expect gauge(tab) == after_line - own_mark - 5

  wait(1s)
  look(tab)
  expect is_painted(tab, 200, 150) and is_painted(tab, 150, 350)
  expect every y in 310..345 { not is_painted(tab, 450, y) }
}

type Holder = finger_on_cloth | finger_on_jelly | space_bar

// Each of the page's buttons that a hunt's maker can press, and the other things that can come in
// the middle of a stroke.
type Interruption =
  | fresh_tray
  | making_again
  | start_over
  | help
  | hide_them
  | undo
  | next_secret
  | new_address
  | lost_gpu

fn Interruption.happen(self, tab: BrowserTab) {
  match self {
    :fresh_tray => for label in ["Fresh tray", "Plain jelly"] { tab.click(label) }
    :making_again => for label in ["Fresh tray", "Make a hunt"] { tab.click(label) }
    :start_over => for label in ["Start over", "Wipe the jelly"] { tab.click(label) }
    :help => for label in ["How it works", "Back to the jelly"] { tab.click(label) }
    :hide_them => tab.click("Hide them")
    :undo => tab.click("Undo")
    :next_secret => tab.click("Next secret")
    :new_address => tab.visit("/#damaged")
    :lost_gpu => tab.lose_gpu(missing_for: 1s)
  }

  wait(100ms)
}

test "whatever came while something else was held down, a tap makes just a dot" {
  set_time_limit(20m)
  holder = each(Holder.all)
  tab = open_easel()
  tab.set_frame_rate(15)
  for row, interruption in Interruption.all {
    tap_at(tab, 400, 110 + row * 33)

    // A finger that stays down doesn't give the tray the focus, so the tray never hears it go.
    tab.focus("Fresh tray")
    match holder {
      :finger_on_cloth => touch(tab, 785, 300)
      :finger_on_jelly => touch(tab, 700, 300)
      :space_bar => {
        tab.focus(css("canvas"))
        tab.key_down("space")
      }
    }

    interruption.happen(tab)
    if holder == :space_bar { tab.key_up("space") } else { tab.finger_up() }
    wait(2500ms)
    if tab.count(css(".gauge")) == 0 { pour_fresh(tab, "Make a hunt") }

    before = gauge(tab)
    tap_at(tab, 100, 110 + row * 33)
    expect (interruption, before - gauge(tab)) == (interruption, 5)
  }
}

test "a thumb on the cloth or the heading doesn't stop another finger's drops" {
  set_time_limit(10m)
  (part, x, y) = each(("canvas", 12.0, 260.0), ("h1", 10.0, 10.0))
  tab = open_plain_tray()
  tab.finger_down(css(part), x, y, finger: 2)
  tab.finger_move(css(part), x + 20, y + 10, finger: 2)
  for place in [200, 300, 400] { tap_at(tab, place, 250) }
  wait(1s)
  expect figures(tab) == ["3.0", "0.0", "3.0"]
}

fn saved_work(tab: BrowserTab) -> List<Sketch> {
  code = tab.stored(:local, "hunt in the making") else panic("it's kept")
  (link.hunt_of(code.replace("\"", "")) else panic("it's whole")).sketches
}

// A pointer that's down, which is finger 1 or the mouse.
type Pen = finger | mouse

fn Pen.down(self, tab: BrowserTab, x: Int, y: Int) {
  if self == :finger { return touch(tab, x, y) }
  tab.point_at(css("canvas"), F64(x), F64(y))
  tab.pointer_down()
}

fn Pen.to(self, tab: BrowserTab, x: Int, y: Int) {
  if self == :finger { slide(tab, x, y) } else { tab.point_at(css("canvas"), F64(x), F64(y)) }
}

fn Pen.up(self, tab: BrowserTab) {
  if self == :finger { tab.finger_up() } else { tab.pointer_up() }
}

test "a line is the same with a thumb that lifts halfway along, and one Undo takes it back" {
  set_time_limit(10m)
  pen = each(Pen.all)
  tab = open_easel()
  var drawn = List<(List<Sketch>, Int)>()
  for is_resting in [false, true] {
    if is_resting { touch(tab, 12, 260, finger: 2) }
    pen.down(tab, 150, 150)
    pen.to(tab, 200, 150)
    if is_resting { tab.finger_up(2) }
    pen.to(tab, 250, 150)
    pen.up(tab)
    drawn.push((saved_work(tab), gauge(tab)))
    expect gauge(tab) < supply - 15

    tab.click("Undo")
    expect gauge(tab) == supply
  }

  expect drawn[0] == drawn[1]
}

test "a finger that slides in from the cloth drips, and draws from the wall" {
  set_time_limit(10m)
  tab = open_plain_tray()
  touch(tab, 12, 200)
  slide(tab, 200, 200)
  wait(1s)
  tab.finger_up()
  wait(1s)
  look(tab)
  expect hue_at(tab, 200, 215) == :pink and figures(tab) == ["5.0", "0.0", "5.0"]

  pour_fresh(tab, "Make a hunt")
  touch(tab, 12, 200)
  slide(tab, 790, 200)
  tab.finger_up()
  wait(1s)
  look(tab)
  expect [60, 400, 738].all(x => is_painted(tab, x, 200))
}

test "a finger can press the buttons while a thumb rests, but not while another is on the jelly" {
  set_time_limit(10m)
  tab = open_plain_tray()
  touch(tab, 400, 250, finger: 2)
  tab.finger_down("Play by itself", 20, 20)
  tab.finger_up()
  expect not is_child_on(tab)

  slide(tab, 12, 260, finger: 2)
  for label in ["Play by itself", "Soapy water", "Fresh tray", "Make a hunt", "Name of secret 1"] {
    tab.finger_down(label, 20, 15)
    tab.finger_up()
    wait(100ms)
  }

  expect is_child_on(tab) and tab.is_focused("Name of secret 1")

  tab.finger_up(2)
  pour_fresh(tab, "Plain jelly")
  expect tab.attribute("Soapy water", "aria-pressed") == "true"
}

test "a finger that rests on a button, or slides off it, doesn't press it" {
  set_time_limit(10m)
  tab = open_plain_tray()
  touch(tab, 12, 260, finger: 2)
  tab.finger_down("Play by itself", 20, 20)
  wait(1s)
  tab.finger_up()
  expect not is_child_on(tab)

  tab.finger_down("Play by itself", 20, 20)
  tab.finger_move("Play by itself", -40, 20)
  tab.finger_up()
  expect not is_child_on(tab)

  // Alone, a tap still presses it just once.
  tab.finger_up(2)
  tab.tap("Play by itself")
  wait(500ms)
  expect is_child_on(tab)
}

test "a palm that brushes the heading doesn't end the mouse's stroke" {
  set_time_limit(10m)
  tab = open_easel()
  Pen.mouse.down(tab, 150, 150)
  tab.tap(css("h1"))
  Pen.mouse.to(tab, 250, 150)
  expect gauge(tab) < supply - 15
}

test "a stroke of the keyboard's isn't joined to a tap, or to the mouse" {
  set_time_limit(10m)
  tab = open_easel()
  tab.focus(css("canvas"))
  for is_tap in [true, false] {
    tab.press("up")
    tab.key_down("space")
    before = gauge(tab)
    if is_tap { tap_at(tab, 150, 350) } else { Pen.mouse.to(tab, 650, 150) }
    tab.key_up("space")
    expect before - gauge(tab) == (if is_tap { 5 } else { 0 })
  }
}

// One of two thumbs lands, shifts or lifts, on its own side of the tray. It may be on the rim.
fn fidget(tab: BrowserTab, edit is_down: [Bool; 2], edit rng: Rng) {
  side = rng.below(2)
  (x, y) = (2 + side * 746 + rng.below(50), 80 + rng.below(350))
  if not is_down[side] {
    touch(tab, x, y, finger: 2 + side)
    is_down[side] = true
  } else if rng.chance(0.5) {
    slide(tab, x, y, finger: 2 + side)
  } else {
    tab.finger_up(2 + side)
    is_down[side] = false
  }
}

// Draws three strokes, which may begin, turn and end on the cloth, and then takes them back.
fn scribble(tab: BrowserTab, seed: u16, has_thumbs: Bool) -> List<Sketch> {
  var rng = random.new(seed), thumbs = random.new(seed + 100), is_down = [false, false]
  for _ in 0..3 {
    pen = Pen.all[rng.below(2)]
    for k in 0..4 {
      if has_thumbs { fidget(tab, edit is_down, edit thumbs) }
      (x, y) = ((rng.below(1100) - 150).clamp(20, 780), 80 + rng.below(350))
      match k {
        0 => pen.down(tab, x, y)
        3 => pen.up(tab)
        else => pen.to(tab, x, y)
      }
    }
  }

  for side, is_resting in is_down {
    if is_resting { tab.finger_up(2 + side) }
  }

  drawn = saved_work(tab)
  while not tab.is_disabled("Undo") { tab.click("Undo") }
  drawn
}

test "whatever thumbs do beside the jelly, a finger and a mouse draw just what they would have" {
  set_time_limit(20m)
  tab = open_easel()
  for seed in 0..6 {
    alone = scribble(tab, u16(seed), has_thumbs: false)
    expect not alone[0].marks.is_empty() and scribble(tab, u16(seed), has_thumbs: true) == alone
  }
}

test "the right button drips nothing, and a touch that the browser cancels lets go" {
  set_time_limit(10m)
  tab = open_plain_tray()
  tab.right_click(css("canvas"))
  wait(1s)
  expect figures(tab) == ["0.0", "0.0", "0.0"]

  touch(tab, 200, 250)
  wait(100ms)
  tab.cancel_touch()
  wait(2s)
  expect figures(tab) == ["1.0", "0.0", "1.0"]

  tap_at(tab, 600, 250)
  wait(1s)
  expect figures(tab) == ["2.0", "0.0", "2.0"]
}

test "a finger that has slid off the jelly gives way, and begins a new stroke when it comes back" {
  set_time_limit(10m)
  tab = open_easel()
  touch(tab, 150, 150)
  slide(tab, 12, 150)
  expect gauge(tab) == 1477

  touch(tab, 400, 250, finger: 2)
  tab.finger_up(2)
  expect gauge(tab) == 1472

  slide(tab, 12, 350)
  slide(tab, 150, 350)
  tab.finger_up()
  expect gauge(tab) == 1449

  wait(1s)
  look(tab)
  expect [(100, 150), (400, 250), (100, 350)].all(((x, y)) => is_painted(tab, x, y))
  expect every x in 60..380 { [200, 250, 300].all(y => not is_painted(tab, x, y)) }

  for left in [1472, 1477, 1500] {
    tab.click("Undo")
    expect gauge(tab) == left
  }
}

test "a finger's tap on the cloth doesn't make the child wait, and a mouse's press there does" {
  set_time_limit(10m)
  pen = each(Pen.all)
  tab = open_page("/", 800, 520)
  tab.set_frame_rate(20)
  pour_fresh(tab, "Plain jelly")
  wait(8s)
  pen.down(tab, 12, 260)
  pen.up(tab)
  if pen == :mouse {
    wait(9500ms)
    expect figures(tab) == ["0.0", "0.0", "0.0"]
  }

  expect becomes_true(if pen == :mouse { 5s } else { 7s }, () => figures(tab)[2] != "0.0")
}
