import shading { Vec2 }
import test_tabs { wait }
import ./draft { Draft }
import ./world { World }
import ./helpers/hunts { draw, hidden, ring, three_secrets }
import ./helpers/looking { hue_at, look, picture }
import ./helpers/page {
  drip_round_moon, figures, finds, hide_three_secrets, is_child_on, open_easel, pour_fresh,
  press_at, progress,
}
import ./helpers/worlds { names_found, run_for }

test "a hunt begins with no liquid and no finds, and its buffer is as strong as the garden's" {
  var world = hidden(three_secrets(7))
  run_for(edit world, 1)
  expect world.secrets.map(secret => secret.name) == ["moon", "secret 2", "ёжик 🦔"]
  expect names_found(world).is_empty() and world.tray.cells.all(cell => cell.balance == 0)

  painted = Set.of(world.secrets.flat_map(secret => secret.outline))
  for index, bare in World.new(266, 142, :plain, 7).tray.cells {
    expect world.tray.cells[index].capacity
      == (if painted.has(index) { 60_000 } else { bare.capacity })
  }
}

// What the picture is drawn from, until color reaches a secret.
fn sight_of(world: World) -> (List<Int>, Vec2) {
  (world.tray.cells.map(cell => Int(cell.tint())), world.child.hand.at)
}

fn is_reached(world: World) -> Bool {
  world.secrets.any(
    secret => secret.surround.cells.any(index => world.tray.cells[index].balance != 0)
  )
}

test "until color reaches a secret, the jelly and the child do just what they would without it" {
  set_time_limit(10m)
  seed = u16(each(0..12))
  var here = Draft(266, 142, seed), there = Draft(266, 142, seed)
  draw(edit here, ring(60, 60, 15))
  draw(edit there, [(200, 30), (220, 50)])
  var one = hidden(here), other = hidden(there)
  (one.may_child_play, other.may_child_play) = (true, true)
  while not is_reached(one) and not is_reached(other) {
    expect sight_of(one) == sight_of(other)
    for _ in 0..10 {
      one.step()
      other.step()
    }
  }
}

// On the page.

test "hidden secrets show nothing, until each is found and gives its name" with test_tabs {
  set_time_limit(20m)
  tab = open_easel(1100, 720)
  empty = picture(tab)
  hide_three_secrets(tab)
  expect progress(tab) == "0 of 3" and not is_child_on(tab) and picture(tab) == empty

  tab.set_frame_rate(15)
  wait(1m)
  tab.set_frame_rate(60)
  wait(100ms)
  expect progress(tab) == "0 of 3" and finds(tab) == ["?", "?", "?"] and picture(tab) == empty
  expect figures(tab) == ["0.0", "0.0", "0.0"]
  expect ["moon", "ёжик"].all(name => not "{tab.screen()}{tab.address()}".contains(name))

  drip_round_moon(tab)
  look(tab)
  expect progress(tab) == "1 of 3" and finds(tab) == ["moon", "?", "?"]
  expect [300, 390, 415].map(x => hue_at(tab, x, 300)) == [:purple, :purple, :pink]

  for y in [490, 530, 570, 600] { press_at(tab, 600, y) }
  wait(2s)
  press_at(tab, 850, 250)
  wait(2s)
  expect progress(tab) == "3 of 3" and finds(tab) == ["moon", "secret 2", "ёжик 🦔"]

  pour_fresh(tab, "Make a hunt")
  expect tab.address() == "/" and tab.is_visible("Name of secret 4")
}
