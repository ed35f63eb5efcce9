// Opening the page in a tab that has a GPU, playing with it, and reading what it says. Places are
// the window's pixels.
import test_tabs { BrowserTab, css, open_blank_tab, wait }
import ../recipes { Recipe, drawings_in }
import ./hunts { ring }

pub fn open_page(
  address: Str,
  width: Int,
  height: Int,
  browser: Str = "tab",
  has_touch_screen: Bool = false,
) -> BrowserTab {
  tab = open_blank_tab(browser)
  if has_touch_screen { tab.add_touch_screen() }
  tab.add_gpu()
  tab.resize(width, height)
  tab.visit(address)

  // Drawing in software is slow, so it's only turned on for a look.
  tab.set_gpu_drawing(false)
  wait(100ms)
  tab
}

// In a window of this size, the jelly reaches from about (54, 87) to (746, 416). The child is
// told not to play, so that only the test touches the tray.
pub fn open_garden(width: Int = 800, height: Int = 520) -> BrowserTab {
  tab = open_page("/", width, height)
  tab.click("Play by itself")
  tab
}

pub fn open_plain_tray() -> BrowserTab {
  tab = open_garden()
  pour_fresh(tab, "Plain jelly")
  tab
}

pub fn open_easel(width: Int = 800, height: Int = 520) -> BrowserTab {
  tab = open_page("/", width, height)
  pour_fresh(tab, "Make a hunt")
  tab
}

pub fn pour_fresh(tab: BrowserTab, recipe: Str) {
  tab.click("Fresh tray")
  tab.click(recipe)
  wait(100ms)
}

pub fn reload(tab: BrowserTab) {
  tab.reload()
  tab.set_gpu_drawing(false)
  wait(300ms)
}

pub fn press_at(tab: BrowserTab, x: Int, y: Int, time: Duration = 20ms) {
  tab.point_at(css("canvas"), F64(x), F64(y))
  tab.pointer_down()
  wait(time)
  tab.pointer_up()
}

pub fn draw_line(tab: BrowserTab, from: (Int, Int), to: (Int, Int)) {
  tab.point_at(css("canvas"), F64(from.0), F64(from.1))
  tab.pointer_down()
  wait(20ms)
  tab.point_at(css("canvas"), F64(to.0), F64(to.1))
  wait(20ms)
  tab.pointer_up()
}

// No frame comes during this stroke.
pub fn draw_path(tab: BrowserTab, path: [(Int, Int)]) {
  for k, (x, y) in path {
    tab.point_at(css("canvas"), F64(x), F64(y))
    if k == 0 { tab.pointer_down() }
  }

  tab.pointer_up()
}

// Drips all over the jelly, in a window of 800 by 520. The 136 drops all land in one step.
pub fn drench(tab: BrowserTab) {
  for k in 0..17 * 8 { draw_path(tab, [(72 + k % 17 * 41, 108 + k / 17 * 41)]) }
}

pub fn touch(tab: BrowserTab, x: Int, y: Int, finger: Int = 1) {
  tab.finger_down(css("canvas"), F64(x), F64(y), finger)
}

pub fn slide(tab: BrowserTab, x: Int, y: Int, finger: Int = 1) {
  tab.finger_move(css("canvas"), F64(x), F64(y), finger)
}

pub fn tap_at(tab: BrowserTab, x: Int, y: Int) {
  touch(tab, x, y)
  tab.finger_up()
}

// The tab is 1100 by 720.
pub fn hide_three_secrets(tab: BrowserTab) {
  draw_path(tab, ring(300, 300, 90))
  tab.type("Name of secret 1", "moon")
  tab.click("Next secret")
  draw_path(tab, [(600, 500), (600, 640)])
  tab.click("Next secret")
  draw_path(tab, [(850, 250)])
  tab.type("Name of secret 3", "ёжик 🦔")
  tab.click("Next secret")
  tab.click("Hide them")
  wait(300ms)
}

pub fn drip_round_moon(tab: BrowserTab) {
  for pair in ring(300, 300, 125).chunks(2) { draw_path(tab, [pair[0]]) }
  wait(2s)
}

pub fn figures(tab: BrowserTab) -> List<Text> { tab.texts(css(".ledger dd")) }

pub fn gauge(tab: BrowserTab) -> Int {
  tab.attribute(css(".gauge"), "aria-valuenow")?.to_int() else panic("it has a number")
}

pub fn is_child_on(tab: BrowserTab) -> Bool {
  tab.attribute("Play by itself", "aria-pressed") == "true"
}

// How many secrets the page says are found, as in "1 of 6".
pub fn progress(tab: BrowserTab) -> Text {
  [line] = tab.texts(css(".secrets p")) else return ""
  line.strip_suffix(" secret drawings found") else panic("it says {line}")
}

pub fn finds(tab: BrowserTab) -> List<Text> { tab.texts(css(".secrets li")) }

// The names on the page that belong to this kind of tray.
pub fn found_in(tab: BrowserTab, recipe: Recipe) -> List<Text> {
  finds(tab).filter(name => drawings_in(recipe).any(drawing => drawing.name == name))
}

// It's empty if there's no reading.
pub fn said(tab: BrowserTab) -> Text { tab.texts(css(".reading")).join("") }

pub fn said_at(tab: BrowserTab, x: Int, y: Int) -> Text {
  tab.point_at(css("canvas"), F64(x), F64(y))
  wait(34ms)
  said(tab)
}

// The percentage in a reading of buffer that holds this liquid.
pub fn percent_of(liquid: Str, words: Str) -> Int? {
  (try (try words.strip_prefix("Buffer, ")).strip_suffix("% full of {liquid}")).to_int()
}
