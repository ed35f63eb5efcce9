// How many steps each of these frames takes. Their times are in milliseconds.
fn steps_at(times: [F64]) -> List<Int> {
  var pace = Pace(0), counts = List<Int>()
  for time in times {
    var count = 0
    pace.advance_to(time)
    pace.spend(() => count += 1)
    counts.push(count)
  }

  counts
}

test "a frame that's a little early or late still takes one step" {
  expect steps_at([15, 35, 49, 67]) == [1, 1, 1, 1]
}

test "a long gap between frames is made up by four steps at most" {
  expect steps_at([60_000, 60_017]) == [4, 1]
}
