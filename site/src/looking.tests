// What the page's tests share: a tab that has a GPU, and names for the colors in its picture.
import test_tabs { BrowserTab, TestColor, css, open_blank_tab, wait }

pub type Hue = purple | pink | green | blue | yellow | pale | other

// In a window of this size, the jelly reaches from about (54, 87) to (746, 416). The child is
// told not to play, so that only the test touches the tray.
pub fn open_garden(width: Int = 800, height: Int = 520) -> BrowserTab {
  tab = open_page("/", width, height)
  tab.click("Play by itself")
  tab
}

pub fn open_page(address: Str, width: Int, height: Int, browser: Str = "tab") -> BrowserTab {
  tab = open_blank_tab(browser)
  tab.add_gpu()
  tab.resize(width, height)
  tab.visit(address)

  // Drawing in software is slow, so it's only turned on for a look.
  tab.set_gpu_drawing(false)
  wait(100ms)
  tab
}

pub fn pour_fresh(tab: BrowserTab, recipe: Str) {
  tab.click("Fresh tray")
  tab.click(recipe)
  wait(100ms)
}

pub fn open_plain_tray() -> BrowserTab {
  tab = open_garden()
  pour_fresh(tab, "Plain jelly")
  tab
}

pub fn open_easel(width: Int = 800, height: Int = 520) -> BrowserTab {
  tab = open_page("/", width, height)
  pour_fresh(tab, "Make a hunt")
  tab
}

pub fn gauge(tab: BrowserTab) -> Int {
  tab.attribute(css(".gauge"), "aria-valuenow")?.to_int() else panic("it has a number")
}

pub fn is_child_on(tab: BrowserTab) -> Bool {
  tab.attribute("Play by itself", "aria-pressed") == "true"
}

pub fn figures(tab: BrowserTab) -> List<Text> { tab.texts(css(".ledger dd")) }

// How many secrets the page says are found, as in "1 of 6".
pub fn progress(tab: BrowserTab) -> Text {
  tab.texts(css(".secrets p")).join("").replace(" secret drawings found", "")
}

// Draws a new picture, for the questions below.
pub fn look(tab: BrowserTab) {
  tab.set_gpu_drawing(true)
  wait(34ms)
  tab.set_gpu_drawing(false)
}

pub fn pixel(tab: BrowserTab, x: Int, y: Int) -> TestColor {
  tab.color_at(css("canvas"), F64(x), F64(y))
}

pub fn hue_at(tab: BrowserTab, x: Int, y: Int) -> Hue {
  TestColor { r, g, b, .. } = pixel(tab, x, y)
  if 40 < r < 120 and g < 65 and r + 15 < b < 155 { return :purple }
  if r > 170 and r > g + 40 and b > g { return :pink }
  if g > 140 and g > r + 20 and g > b - 15 { return :green }
  if b > r + 70 and b > g { return :blue }
  if min(r, g) > 180 and b < g - 60 { return :yellow }
  if min(r, min(g, b)) > 175 { :pale } else { :other }
}

pub fn is_painted(tab: BrowserTab, x: Int, y: Int) -> Bool {
  color = pixel(tab, x, y)
  color.g > 100 and color.b > 180
}

pub fn press_at(tab: BrowserTab, x: Int, y: Int, time: Duration = 20ms) {
  tab.point_at(css("canvas"), F64(x), F64(y))
  tab.pointer_down()
  wait(time)
  tab.pointer_up()
}

pub fn draw_line(tab: BrowserTab, from: (Int, Int), to: (Int, Int)) {
  tab.point_at(css("canvas"), F64(from.0), F64(from.1))
  tab.pointer_down()
  wait(20ms)
  tab.point_at(css("canvas"), F64(to.0), F64(to.1))
  wait(20ms)
  tab.pointer_up()
}

// No frame comes during this stroke.
pub fn draw_path(tab: BrowserTab, path: [(Int, Int)]) {
  for k, (x, y) in path {
    tab.point_at(css("canvas"), F64(x), F64(y))
    if k == 0 { tab.pointer_down() }
  }

  tab.pointer_up()
}

pub fn reload(tab: BrowserTab) {
  tab.reload()
  tab.set_gpu_drawing(false)
  wait(300ms)
}
