import test_tabs { css, open_tab, wait }
import ./looking { hue_at, look, open_garden, press_at }

with test_tabs

test "purple jelly lies in an enamel tray on a cloth, with a pink bloom and a green one" {
  tab = open_garden()
  wait(2s)
  look(tab)
  expect [hue_at(tab, 100, 380), hue_at(tab, 330, 252), hue_at(tab, 470, 252)]
    == [:purple, :pink, :green]
  expect [hue_at(tab, 400, 421), hue_at(tab, 400, 430), hue_at(tab, 8, 252)]
    == [:pale, :blue, :pale]
}

test "a browser with no GPU is told so" {
  tab = open_tab("/")
  wait(100ms)
  expect tab.is_visible("This page needs WebGPU.")
}

test "lemon juice turns the jelly pink where it's dripped, and soapy water turns it green" {
  tab = open_garden()
  press_at(tab, 100, 370)
  tab.click("Soapy water")
  press_at(tab, 700, 130)
  wait(600ms)
  look(tab)
  expect [hue_at(tab, 100, 370), hue_at(tab, 700, 130)] == [:pink, :green]
  expect [hue_at(tab, 100, 130), hue_at(tab, 700, 370)] == [:purple, :purple]
}

test "the chosen dropper follows the pointer, and a drop falls from it" {
  tab = open_garden()
  tab.click("Soapy water")
  tab.point_at(css("canvas"), 100, 370)
  wait(1s)
  look(tab)
  expect hue_at(tab, 167, 270) == :green  // This is the rubber bulb.
  expect hue_at(tab, 100, 370) == :purple

  tab.click("Lemon juice")
  press_at(tab, 100, 370, 100ms)
  look(tab)
  expect [hue_at(tab, 167, 270), hue_at(tab, 102, 364)] == [:pink, :yellow]
}

test "a finger drips too, and a second finger doesn't take its dropper" {
  tab = open_garden()
  tab.finger_down(css("canvas"), 100, 370)
  tab.finger_down(css("canvas"), 700, 130, finger: 2)
  wait(500ms)
  tab.finger_up(2)
  tab.finger_up()
  wait(1s)
  look(tab)
  expect [hue_at(tab, 100, 370), hue_at(tab, 700, 130)] == [:pink, :purple]
}

test "the tray keeps its colors when the GPU is taken away and comes back" {
  tab = open_garden()
  press_at(tab, 100, 370)
  wait(500ms)
  tab.lose_gpu(missing_for: 3s)
  wait(2500ms)
  expect tab.is_visible("This page needs WebGPU.")

  wait(2s)
  look(tab)
  expect hue_at(tab, 100, 370) == :pink and not tab.is_visible("This page needs WebGPU.")
}
