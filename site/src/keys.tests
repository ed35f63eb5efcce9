import test_tabs { BrowserTab, css, open_tab, role, wait }
import ./helpers/looking { hue_at, look }
import ./helpers/page { figures, open_plain_tray }

with test_tabs

test "the tray can be played with the keyboard alone" {
  set_time_limit(10m)
  tab = open_plain_tray()
  expect tab.is_visible("Press on the jelly to drip. What's hidden in it?")

  tab.focus(css("canvas"))
  tab.press("2")
  for _ in 0..12 { tab.press("left") }
  tab.press("space")
  wait(1s)
  look(tab)
  expect [hue_at(tab, 280, 252), hue_at(tab, 400, 252)] == [:green, :purple]
  expect figures(tab) == ["0.0", "1.0", "−1.0"]
  expect not tab.is_visible("Press on the jelly to drip. What's hidden in it?")
}

test "the arrows stop the dropper in a corner of the jelly" {
  set_time_limit(10m)
  tab = open_plain_tray()
  tab.focus(css("canvas"))
  for key in ["left", "up"] {
    for _ in 0..60 { tab.press(key) }
  }

  tab.press("space")
  wait(1s)
  look(tab)
  expect figures(tab) == ["1.0", "0.0", "1.0"]
  expect [hue_at(tab, 70, 100), hue_at(tab, 400, 252)] == [:pink, :purple]
}

// The tips that show as someone presses Tab, all the way round the page.
fn tips_by_keyboard(tab: BrowserTab) -> Set<Text> {
  var tips = Set<Text>()
  for _ in 0..15 {
    tab.press("tab")
    wait(1s)
    for tip in tab.texts(role(:tooltip)) { _ = tips.add(tip) }
  }

  tips
}

test "the keyboard can find out what the figures count" {
  expect tips_by_keyboard(open_tab("/")).has("How many drops of each are in the jelly now")
}

test "the keyboard can reach every tip that the pointer can" {
  tab = open_tab("/")
  expect tips_by_keyboard(tab).size == tab.count(css("[data-tip]"))
}

test "holding P down switches the child off, and it stays off" {
  tab = open_tab("/")
  tab.key_down("p")
  tab.key_repeat("p")
  expect tab.attribute("Play by itself", "aria-pressed") == "false"
}

test "a shortcut that's held down does just what one press does" {
  shortcut = commands[each(0..commands.size)].keys
  tab = open_tab("/")
  tab.key_down(shortcut)
  once = tab.screen()
  tab.key_repeat(shortcut)
  expect tab.screen() == once
}
