import shading { vec2 }
import test_tabs { wait }
import ./world { World }
import ./helpers/looking { hue_at, look, pixel }
import ./helpers/page { draw_line, open_plain_tray, press_at }
import ./helpers/trays { even_tray }
import ./helpers/worlds { small_world }

test "a quick stroke of buffer has no gaps, and paints nothing beside it" {
  var tray = even_tray(60, 20)
  expect paint(edit tray, vec2(-10, 10.5), vec2(50, 10.5))
  painted = tray.cells.map(cell => cell.capacity == painted_capacity)
  expect painted[8 * 60..13 * 60].chunks(60).all(row => not row[..50].has(false))
  expect not painted[..8 * 60].has(true) and not painted[13 * 60..].has(true)
}

fn has_buffer(world: World, x: Size, y: Size) -> Bool {
  world.tray.cells[y * world.tray.width + x].capacity == painted_capacity
}

test "a stroke of buffer turns its last corner, though it's let go before the next step" {
  var world = small_world()
  world.player.tool = :buffer
  world.player.aim(vec2(10, 10))
  world.player.press()
  world.step()
  world.player.aim(vec2(50, 10))
  world.player.aim(vec2(50, 30))
  world.player.release()
  world.step()
  expect has_buffer(world, 30, 10) and has_buffer(world, 50, 30) and not has_buffer(world, 30, 20)
}

test "changing to buffer in the middle of a drag doesn't paint the way that the hand came" {
  var world = small_world()
  world.player.tool = :slice
  world.player.aim(vec2(10, 20))
  world.player.press()
  world.step()
  world.player.aim(vec2(50, 20))
  world.step()
  world.player.tool = :buffer
  world.step()
  expect has_buffer(world, 50, 20) and not has_buffer(world, 30, 20)
}

// On the page.

test "buffer glistens, dries to nothing at all, and shows as a purple island in a drop"
    with test_tabs {
  set_time_limit(10m)
  tab = open_plain_tray()
  look(tab)
  before = pixel(tab, 110, 360)
  tab.click("Secret buffer")
  draw_line(tab, (100, 360), (120, 360))
  tab.click("Lemon juice")
  look(tab)
  expect pixel(tab, 110, 360).g > before.g + 50

  wait(3s)
  look(tab)
  expect pixel(tab, 110, 360) == before

  press_at(tab, 110, 360)
  wait(1800ms)
  look(tab)
  expect [346, 360, 374].map(y => hue_at(tab, 110, y)) == [:pink, :purple, :pink]

  // More drops use the buffer up.
  press_at(tab, 110, 360, 300ms)
  wait(1s)
  look(tab)
  expect hue_at(tab, 110, 360) == :pink
}
