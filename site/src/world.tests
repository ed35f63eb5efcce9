import ./tool { Tool }

// A real tray takes a test too long to run for minutes, so most of these use a small one.
fn small_world(recipe: Recipe = :plain) -> World { World.new(60, 40, recipe, 1) }

fn World.run_for(edit self, seconds: u16) {
  for _ in 0..Int(seconds) * 60 { @step() }
}

fn World.tap(edit self, tool: Tool, x: F32, y: F32) {
  @player.tool = tool
  @player.aim(vec2(x, y))
  @player.press()
  @player.release()
  @step()
}

fn World.difference(self) -> Int { @tray.totals().acid - @tray.totals().alkali }

test "a lump adds its liquid until it's gone, and then the difference stays as it is" {
  var world = small_world()
  world.tap(:slice, 10, 20)
  world.run_for(38)
  late = world.difference()
  world.run_for(3)
  gone = world.difference()
  expect world.lumps.is_empty() and 0 < late < gone

  world.run_for(5)
  expect world.difference() == gone
}

test "a lemon's border advances, and retreats when a bar of soap is laid" {
  var world = small_world()
  world.tap(:slice, 5, 20)
  world.run_for(1)
  expect world.tray.cells[20 * 60 + 45].tint() == 0

  world.run_for(8)
  expect world.tray.cells[20 * 60 + 45].tint() > 0

  world.tap(:bar, 58, 20)
  world.run_for(8)
  expect world.tray.cells[20 * 60 + 45].tint() < 0 < world.tray.cells[20 * 60 + 10].tint()
}

test "what misses the tray adds nothing" (tool: Tool) {
  var world = small_world()
  world.tap(tool, -4, 20)
  world.tap(tool, 30, 44)
  world.run_for(1)
  expect world.tray.cells == small_world().tray.cells
}

test "one lump too many takes the oldest away" {
  var world = small_world()
  for k in 0..=max_lumps { world.tap(:bar, F32(k), 20) }
  expect world.lumps.size == max_lumps and world.lumps[0].at.x == 1
}
