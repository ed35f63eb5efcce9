import test_tabs { BrowserTab, wait }
import ./cell { Liquid }
import ./helpers/looking { look, pixel }
import ./helpers/page { open_plain_tray, pour_fresh, press_at }
import ./helpers/trays { even_tray }

fn bubbles_after_meeting(other: Liquid) -> List<Bubble> {
  var tray = even_tray(40, 40)
  for index in 0..1600 {
    _ = tray.pour(index, if index % 40 < 10 { :acid } else { other }, 9000)
  }

  var fizz = Fizz(tray), rng = random.new(1)
  for _ in 0..30 {
    tray.spread()
    fizz.step(tray, 0.02, edit rng)
  }

  fizz.bubbles
}

test "bubbles rise along a border, and nowhere else" {
  bubbles = bubbles_after_meeting(:alkali)
  expect bubbles.size > 20 and bubbles.all(bubble => 7 < bubble.at.x < 12)
  expect bubbles_after_meeting(:acid).is_empty()
}

// On the page.

// Green jelly has less blue in it than foam does, and pink has less green.
fn has_foam(tab: BrowserTab) -> Bool {
  List
    .filled_by(100, k => pixel(tab, 386 + k % 10 * 3, 238 + k / 10 * 3))
    .any(color => color.b > 190 and color.g > 220)
}

test "soapy water fizzes in pink jelly, and not in purple" with test_tabs {
  set_time_limit(10m)
  tab = open_plain_tray()
  tab.click("Soapy water")
  press_at(tab, 400, 252)
  wait(700ms)
  look(tab)
  expect not has_foam(tab)

  pour_fresh(tab, "Plain jelly")
  tab.click("Lemon juice")
  press_at(tab, 400, 252)
  tab.click("Soapy water")
  press_at(tab, 400, 252, 300ms)
  wait(700ms)
  look(tab)
  expect has_foam(tab)
}
