import shading { vec2 }
import test_tabs { css, wait }
import ./helpers/looking { hue_at, look }
import ./helpers/page { draw_path, figures, open_plain_tray }
import ./helpers/worlds { small_world, use_tool }

fn uses_in(edit hand: Hand, steps: Size) -> Int {
  var uses = 0
  for _ in 0..steps { uses += hand.step(0.02).size }
  uses
}

test "a tap that's over before the next step still drips once" {
  var hand = Hand(vec2(0, 0))
  hand.aim(vec2(5, 5))
  expect uses_in(edit hand, 50) == 0

  hand.press()
  hand.leave()
  expect uses_in(edit hand, 50) == 1
}

test "a held dropper drips steadily, and sooner when it's moved on" {
  var hand = Hand(vec2(0, 0))
  hand.press()
  expect uses_in(edit hand, 50) == 5

  hand.aim(vec2(20, 0))
  expect hand.step(0.02) == [Use { tool: :juice, from: vec2(20, 0), at: vec2(20, 0) }]
}

test "a quick tap drips where it was made, though the hand moves on before the next step" {
  var hand = Hand(vec2(0, 0))
  hand.aim(vec2(5, 5))
  hand.press()
  hand.release()
  hand.aim(vec2(90, 40))
  expect hand.step(0.02) == [Use { tool: :juice, from: vec2(5, 5), at: vec2(5, 5) }]
}

test "a quick stroke of buffer ends where it was let go" {
  var hand = Hand { tool: :buffer, at: vec2(5, 5) }
  hand.press()
  hand.aim(vec2(20, 5))
  hand.release()
  hand.aim(vec2(90, 40))
  expect hand.step(0.02) == [
    Use { tool: :buffer, from: vec2(5, 5), at: vec2(5, 5) },
    Use { tool: :buffer, from: vec2(5, 5), at: vec2(20, 5) },
  ]
}

test "two taps between steps make two drops, each of the liquid that it was made with" {
  var world = small_world()
  for (tool, x) in [(Tool.juice, 15), (Tool.suds, 45)] {
    use_tool(edit world, tool, vec2(F32(x), 20))
  }

  world.player.tool = :bar
  world.step()
  expect world.drops.map(drop => (drop.at.x, drop.liquid)) == [(15, :acid), (45, :alkali)]
  expect world.lumps.is_empty()
}

// On the page.

test "a tap lands where it was made, though the pointer has gone by the next frame" with test_tabs {
  set_time_limit(10m)
  tab = open_plain_tray()
  tab.point_at(css("canvas"), 100, 370)
  tab.pointer_down()
  tab.pointer_up()
  tab.point_at(css("canvas"), 600, 300)
  wait(600ms)
  look(tab)
  expect [hue_at(tab, 100, 370), hue_at(tab, 590, 310)] == [:pink, :purple]
}

test "each of several taps between two steps drips the liquid that was chosen when it was made"
    with test_tabs {
  set_time_limit(10m)
  tab = open_plain_tray()
  for (key, x) in [("1", 150), ("1", 400), ("2", 650)] {
    tab.press(key)
    draw_path(tab, [(x, 252)])
  }

  tab.press("3")
  wait(600ms)
  expect figures(tab) == ["2.0", "1.0", "1.0"]
}
