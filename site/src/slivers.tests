// However thin a secret is, it's plain to see when it's found.
import test_tabs { BrowserTab, becomes_true, css, wait }
import ./looking { draw_path, hue_at, look, open_page, pour_fresh, progress }

with test_tabs

// The tester is much smaller than a dropper, and is put beside the tray.
fn look_with_tester(tab: BrowserTab) {
  tab.press("6")
  tab.point_at(css("canvas"), 780, 420)
  look(tab)
}

fn purple_down(tab: BrowserTab, x: Int, y: Int) -> Int {
  List.filled_by(17, k => hue_at(tab, x, y - 8 + k)).count(hue => hue == :purple)
}

test "a line along the edge of the shading shows in purple, wherever it's still buffer" {
  set_time_limit(10m)
  (liquid, color) = each(("Lemon juice", looking.Hue.pink), ("Soapy water", looking.Hue.green))
  tab = open_page("/", 800, 520)
  pour_fresh(tab, "Make a hunt")
  draw_path(tab, [(250, 200), (550, 200)])
  tab.click("Next secret")
  tab.type("Name of secret 2", "worm")
  draw_path(tab, [(300, 222), (500, 222)])
  tab.click("Hide them")
  wait(100ms)
  tab.click(liquid)
  for x in 300..=500 by 25 { draw_path(tab, [(x, 226)]) }
  expect becomes_true(2s, () => tab.texts(css(".found")) == ["worm"])

  look_with_tester(tab)
  places = [310, 355, 400, 445, 490]
  expect places.all(x => purple_down(tab, x, 226) >= 5 and hue_at(tab, x, 236) != :purple)
  for x in places {
    tab.point_at(css("canvas"), F64(x), 226)
    wait(34ms)
    expect tab.texts(css(".reading"))[0].starts_with("Buffer")
  }

  // Once it has melted, it's gone.
  expect becomes_true(30s, () => not tab.texts(css(".reading"))[0].starts_with("Buffer"))
  wait(3s)
  look_with_tester(tab)
  expect hue_at(tab, 445, 226) == color
}

test "a dot in a small ring shows in purple, from a link that was sent long ago" {
  set_time_limit(10m)
  tab = open_page("/#AuEZCGD9CxxC3BibNGEEKJCHHVWWjjsmluuwpaa__xCsBi__BrhNME", 800, 520)
  tab.click(each("Lemon juice", "Soapy water"))
  look(tab)
  expect progress(tab) == "0 of 2" and every x in 360..440 { hue_at(tab, x, 250) == :purple }

  draw_path(tab, [(400, 250)])
  expect becomes_true(2s, () => progress(tab) == "1 of 2")

  look_with_tester(tab)
  expect purple_down(tab, 400, 250) >= 5
  expect [388, 412].all(x => hue_at(tab, x, 250) != :purple)
}
