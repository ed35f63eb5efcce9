import test_tabs { becomes_true, css }
import ./helpers/hunts { dot_in_ring }
import ./helpers/looking { hue_at, look }
import ./helpers/page { figures, finds, open_page, press_at, progress }

with test_tabs

test "the example in README.md runs as it's shown" {
  set_time_limit(10m)
  (width, height, middle) = each((800, 520, (400, 252)), (1280, 800, (640, 392)))
  tab = open_page(dot_in_ring, width, height)
  expect progress(tab) == "0 of 2"

  press_at(tab, middle.0, middle.1)
  expect becomes_true(2s, () => progress(tab) == "1 of 2")
  expect finds(tab) == ["secret 2", "?"] and figures(tab) == ["1.0", "0.0", "1.0"]

  tab.point_at(css("canvas"), 5, 200)
  look(tab)
  expect [0, width / 60].map(right => hue_at(tab, middle.0 + right, middle.1 - 2))
    == [:purple, :pink]
}
