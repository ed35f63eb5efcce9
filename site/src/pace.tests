import test_tabs { wait }
import ./helpers/page { figures, open_plain_tray, press_at }

// How many steps each of these frames takes. Their times are in milliseconds.
fn steps_at(times: [F64]) -> List<Int> {
  var pace = Pace(0), counts = List<Int>()
  for time in times {
    var count = 0
    pace.advance_to(time)
    pace.spend(() => count += 1)
    counts.push(count)
  }

  counts
}

test "a frame that's a little early or late still takes one step" {
  expect steps_at([15, 35, 49, 67]) == [1, 1, 1, 1]
}

test "a long gap between frames is made up by four steps at most" {
  expect steps_at([60_000, 60_017]) == [4, 1]
}

// On the page.

test "a held dropper drips at one pace, whatever the screen's frame rate" with test_tabs {
  set_time_limit(10m)
  tab = open_plain_tray()
  tab.set_frame_rate(each(30, 60, 144))
  wait(100ms)

  // The first drop falls at once, and the rest nearly a quarter of a second apart.
  press_at(tab, 400, 252, 580ms)
  wait(1s)
  expect figures(tab) == ["3.0", "0.0", "3.0"]
}
