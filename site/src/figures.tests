import test_tabs { css, wait }
import ./helpers/page { figures, open_garden, open_plain_tray, press_at }

with test_tabs

fn tenths(figure: Str) -> Int {
  figure.replace(".", "").replace("−", "-").to_int() else panic("it isn't a figure")
}

test "acid and alkali count down together, and their difference waits for the next drop" {
  set_time_limit(10m)
  tab = open_plain_tray()
  expect tab.texts(css(".ledger dt")) == ["Acid", "Alkali", "Difference"]
  expect figures(tab) == ["0.0", "0.0", "0.0"]

  press_at(tab, 360, 252)
  tab.click("Soapy water")
  for y in [200, 252, 304] { press_at(tab, 440, y) }
  wait(400ms)
  expect figures(tab) == ["1.0", "3.0", "−2.0"]

  wait(10s)
  [acid, alkali, difference] = figures(tab) else panic("there are three figures")
  expect acid < "1.0" and difference == "−2.0"
  expect tenths(alkali) - tenths(acid) == 20
}

test "the figures add up while the two liquids cancel" {
  set_time_limit(10m)
  tab = open_garden()
  for _ in 0..20 {
    wait(200ms)
    [acid, alkali, difference] = figures(tab) else panic("there are three figures")
    expect tenths(acid) - tenths(alkali) == tenths(difference)
  }
}
