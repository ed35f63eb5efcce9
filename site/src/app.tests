import test_tabs { BrowserTab, css, open_tab, role, wait }
import ./helpers/looking { Hue, hue_at, hues_round, look }
import ./helpers/page { figures, open_plain_tray, pour_fresh, press_at, touch }

with test_tabs

test "a browser with no GPU is told so" {
  tab = open_tab("/")
  wait(100ms)
  expect tab.is_visible("This page needs WebGPU.")
}

// The tray keeps its shape, so it's now small and has wide margins. The places are near two of its
// corners, where a wrong scale would miss by most.
test "after the window changes shape, a drop and a dab of buffer land under the pointer" {
  set_time_limit(10m)
  (window, pixel_ratio, drop, dab) =
    each(((420, 760), 2.0, (62, 403), (375, 295)), ((1200, 400), 1.0, (783, 130), (405, 270)))
  tab = open_plain_tray()
  press_at(tab, 400, 252)
  tab.resize(window.0, window.1, pixel_ratio)
  wait(100ms)
  tab.click("Soapy water")
  press_at(tab, drop.0, drop.1)
  tab.click("Secret buffer")
  press_at(tab, dab.0, dab.1)

  // The dropper moves out of the way, and the look comes before the drop has run along a vein.
  tab.point_at(css("canvas"), F64(window.0 / 2), 100)
  wait(300ms)
  look(tab)
  expect hues_round(tab, drop.0, drop.1, 6) == [Hue.green; 5]
  expect hues_round(tab, drop.0, drop.1, 40)[1..] == [Hue.purple; 4]
  expect figures(tab) == ["1.0", "1.0", "0.0"]

  // A dab is less than five cells across, so this is right to within a few pixels.
  expect hues_round(tab, dab.0, dab.1, 6).map(hue => hue == :purple)
    == [false, true, true, true, true]
}

test "a tray keeps its shape in a new window, and a fresh one takes the window's" {
  set_time_limit(10m)
  tab = open_plain_tray()
  tab.resize(420, 760)
  look(tab)
  expect [150, 358, 570].map(y => hue_at(tab, 210, y)) == [:pale, :purple, :pale]

  pour_fresh(tab, "Plain jelly")
  look(tab)
  expect [150, 358, 570].map(y => hue_at(tab, 210, y)) == [:purple, :purple, :purple]
}

test "a finger drips too, and a second finger doesn't take its dropper" {
  set_time_limit(10m)
  tab = open_plain_tray()
  touch(tab, 100, 370)
  touch(tab, 700, 130, finger: 2)
  wait(500ms)
  tab.finger_up(2)
  tab.finger_up()
  wait(1s)
  look(tab)
  expect [hue_at(tab, 100, 370), hue_at(tab, 700, 130)] == [:pink, :purple]
}

test "the tray keeps its colors when the GPU is taken away and comes back" {
  set_time_limit(10m)
  tab = open_plain_tray()
  press_at(tab, 100, 370)
  wait(500ms)
  tab.lose_gpu(missing_for: 3s)
  wait(2500ms)
  expect tab.is_visible("This page needs WebGPU.")

  wait(2s)
  look(tab)
  expect hue_at(tab, 100, 370) == :pink and not tab.is_visible("This page needs WebGPU.")
}

test "what's pressed while there's no GPU is forgotten, and a dropper that was held is let go" {
  set_time_limit(10m)
  tab = open_plain_tray()
  tab.point_at(css("canvas"), 100, 370)
  tab.pointer_down()
  wait(50ms)
  tab.lose_gpu(missing_for: 1s)
  wait(50ms)
  tab.pointer_up()
  for x in [300, 500, 700] { press_at(tab, x, 370) }
  wait(4s)
  expect figures(tab) == ["1.0", "0.0", "1.0"]
}

test "the arrows stop the dropper in a corner of the jelly" {
  set_time_limit(10m)
  tab = open_plain_tray()
  tab.focus(css("canvas"))
  for key in ["left", "up"] {
    for _ in 0..60 { tab.press(key) }
  }

  tab.press("space")
  wait(1s)
  look(tab)
  expect figures(tab) == ["1.0", "0.0", "1.0"]
  expect [hue_at(tab, 70, 100), hue_at(tab, 400, 252)] == [:pink, :purple]
}

test "the tray can be played with the keyboard alone" {
  set_time_limit(10m)
  tab = open_plain_tray()
  expect tab.is_visible("Press on the jelly to drip. What's hidden in it?")

  tab.focus(css("canvas"))
  tab.press("2")
  for _ in 0..12 { tab.press("left") }
  tab.press("space")
  wait(1s)
  look(tab)
  expect [hue_at(tab, 280, 252), hue_at(tab, 400, 252)] == [:green, :purple]
  expect figures(tab) == ["0.0", "1.0", "−1.0"]
  expect not tab.is_visible("Press on the jelly to drip. What's hidden in it?")
}

// The tips that show as someone presses Tab, all the way round the page.
fn tips_by_keyboard(tab: BrowserTab) -> Set<Text> {
  var tips = Set<Text>()
  for _ in 0..15 {
    tab.press("tab")
    wait(1s)
    for tip in tab.texts(role(:tooltip)) { _ = tips.add(tip) }
  }

  tips
}

test "the keyboard can find out what the figures count" {
  expect tips_by_keyboard(open_tab("/")).has("How many drops of each are in the jelly now")
}

test "the keyboard can reach every tip that the pointer can" {
  tab = open_tab("/")
  expect tips_by_keyboard(tab).size == tab.count(css("[data-tip]"))
}

test "holding P down switches the child off, and it stays off" {
  tab = open_tab("/")
  tab.key_down("p")
  tab.key_repeat("p")
  expect tab.attribute("Play by itself", "aria-pressed") == "false"
}

test "a shortcut that's held down does just what one press does" {
  shortcut = keys.commands[each(0..keys.commands.size)].keys
  tab = open_tab("/")
  tab.key_down(shortcut)
  once = tab.screen()
  tab.key_repeat(shortcut)
  expect tab.screen() == once
}

test "the help opens and closes" {
  tab = open_tab("/")
  tab.press("?")
  expect tab.has_text(css("dialog"), "they cancel, one for one")
  expect tab.has_text(css("dialog"), "Drawing sends the child away")
  expect tab.has_text(css("dialog"), "A secret must be drawn on purple jelly")
  expect tab.has_text(css("dialog"), "The tester reads the jelly at its tip")
  for words in ["Make a hunt", "Next secret", "Undo", "Hide them", "Copy link", "your score"] {
    expect tab.has_text(css("dialog"), words)
  }

  tab.click("Back to the jelly")
  expect tab.count(css("dialog")) == 0
}

test "the help opens at its beginning, in any window" {
  set_time_limit(10m)
  tab = open_tab("/")
  for (width, height) in [(844, 390), (800, 520), (320, 640), (1280, 800)] {
    tab.resize(width, height)
    tab.press("?")
    wait(500ms)
    expect tab.bounding_box(css("dialog h2")).y >= tab.bounding_box(css("dialog")).y
    tab.press("escape")
  }
}
