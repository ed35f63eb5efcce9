import test_tabs { open_tab, wait }
import ./looking { hue_at, look, open_garden }

with test_tabs

test "purple jelly lies in an enamel tray on a cloth, with a pink bloom and a green one" {
  tab = open_garden()
  wait(2s)
  look(tab)
  expect [hue_at(tab, 100, 380), hue_at(tab, 330, 252), hue_at(tab, 470, 252)]
    == [:purple, :pink, :green]
  expect [hue_at(tab, 400, 421), hue_at(tab, 400, 430), hue_at(tab, 8, 252)]
    == [:pale, :blue, :pale]
}

test "a browser with no GPU is told so" {
  tab = open_tab("/")
  wait(100ms)
  expect tab.is_visible("This page needs WebGPU.")
}
