import test_tabs { css, open_tab, wait }
import ./hunt { supply }
import ./helpers/looking { hue_at, look }
import ./helpers/page { draw_path, figures, gauge, open_easel, open_plain_tray, press_at }

with test_tabs

test "a browser with no GPU is told so" {
  tab = open_tab("/")
  wait(100ms)
  expect tab.is_visible("This page needs WebGPU.")
}

test "the tray keeps its colors when the GPU is taken away and comes back" {
  set_time_limit(10m)
  tab = open_plain_tray()
  press_at(tab, 100, 370)
  wait(500ms)
  tab.lose_gpu(missing_for: 3s)
  wait(2500ms)
  expect tab.is_visible("This page needs WebGPU.")

  wait(2s)
  look(tab)
  expect hue_at(tab, 100, 370) == :pink and not tab.is_visible("This page needs WebGPU.")
}

test "what's pressed while there's no GPU is forgotten, and a dropper that was held is let go" {
  set_time_limit(10m)
  tab = open_plain_tray()
  tab.point_at(css("canvas"), 100, 370)
  tab.pointer_down()
  wait(50ms)
  tab.lose_gpu(missing_for: 1s)
  wait(50ms)
  tab.pointer_up()
  for x in [300, 500, 700] { press_at(tab, x, 370) }
  wait(4s)
  expect figures(tab) == ["1.0", "0.0", "1.0"]
}

test "nothing is drawn in a hunt while there's no GPU" {
  set_time_limit(10m)
  tab = open_easel()
  draw_path(tab, [(100, 370), (200, 370)])
  before = gauge(tab)
  expect before < supply

  tab.lose_gpu()
  wait(50ms)
  draw_path(tab, [(400, 200), (500, 200)])
  expect gauge(tab) == before
}
