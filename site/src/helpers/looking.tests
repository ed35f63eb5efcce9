// Reading the page's picture, and names for the colors in it.
import test_tabs { BrowserTab, TestColor, css, wait }

pub type Hue = purple | pink | green | blue | yellow | pale | other

// Draws a new picture, for the questions below.
pub fn look(tab: BrowserTab) {
  tab.set_gpu_drawing(true)
  wait(34ms)
  tab.set_gpu_drawing(false)
}

pub fn pixel(tab: BrowserTab, x: Int, y: Int) -> TestColor {
  tab.color_at(css("canvas"), F64(x), F64(y))
}

pub fn hue_at(tab: BrowserTab, x: Int, y: Int) -> Hue {
  TestColor { r, g, b, .. } = pixel(tab, x, y)
  if 40 < r < 120 and g < 65 and r + 15 < b < 155 { return :purple }
  if r > 170 and r > g + 40 and b > g { return :pink }
  if g > 140 and g > r + 20 and g > b - 15 { return :green }
  if b > r + 70 and b > g { return :blue }
  if min(r, g) > 180 and b < g - 60 { return :yellow }
  if min(r, min(g, b)) > 175 { :pale } else { :other }
}

pub fn is_painted(tab: BrowserTab, x: Int, y: Int) -> Bool {
  color = pixel(tab, x, y)
  color.g > 100 and color.b > 180
}

// The hues along a row of the picture, with each run of one hue listed once.
pub fn hues_across(tab: BrowserTab, from_x: Int, to_x: Int, y: Int) -> List<Hue> {
  var hues = List<Hue>()
  for x in from_x..to_x by 3 {
    hue = hue_at(tab, x, y)
    if hue is :purple | :pink | :green and hues.last() != hue { hues.push(hue) }
  }

  hues
}

// The hues at a place, and then this far to its left, to its right, above it and below it.
pub fn hues_round(tab: BrowserTab, x: Int, y: Int, reach: Int) -> List<Hue> {
  [(0, 0), (-1, 0), (1, 0), (0, -1), (0, 1)].map(
    ((right, down)) => hue_at(tab, x + right * reach, y + down * reach)
  )
}

// The dropper is put out of the way first.
pub fn picture(tab: BrowserTab) -> List<TestColor> {
  tab.point_at(css("canvas"), 5, 200)
  wait(50ms)
  look(tab)
  List.filled_by(60, k => pixel(tab, 200 + k % 10 * 30, 140 + k / 10 * 40))
}
