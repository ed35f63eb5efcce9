import ./cell { Liquid }
import ./helpers/trays { even_tray }

fn bubbles_after_meeting(other: Liquid) -> List<Bubble> {
  var tray = even_tray(40, 40)
  for index in 0..1600 {
    _ = tray.pour(index, if index % 40 < 10 { :acid } else { other }, 9000)
  }

  var fizz = Fizz(tray), rng = random.new(1)
  for _ in 0..30 {
    tray.spread()
    fizz.step(tray, 0.02, edit rng)
  }

  fizz.bubbles
}

test "bubbles rise along a border, and nowhere else" {
  bubbles = bubbles_after_meeting(:alkali)
  expect bubbles.size > 20 and bubbles.all(bubble => 7 < bubble.at.x < 12)
  expect bubbles_after_meeting(:acid).is_empty()
}
