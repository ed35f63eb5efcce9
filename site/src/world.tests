import shading { vec2 }
import ./tool { Tool }
import ./helpers/worlds { difference_in, run_for, small_world, tap }

// Lets a test set a world's cells by hand. It can't be in helpers/, since only the world's own
// tests may change its tray.
pub fn tray_of(edit world: World) -> edit Tray { world.tray }

test "what misses the tray adds nothing" (tool: Tool) {
  var world = small_world()
  for (x, y) in [(-4, 20), (30, 44), (64, 20), (30, -4)] { tap(edit world, tool, F32(x), F32(y)) }
  run_for(edit world, 1)
  expect world.tray.cells == small_world().tray.cells
}

data Stroke { tool: Tool, from: (i8, i8), to: (i8, i8) }

// The strokes may be anywhere on the tray or off it, and they interrupt the child's own.
test "whatever is done to it, the tray settles to a difference that stays put" (
  strokes: [Stroke; 4],
) {
  var world = World.new(24, 16, :plain, 1)
  world.may_child_play = true
  run_for(edit world, 3)
  for stroke in strokes {
    tap(edit world, stroke.tool, F32(stroke.from.0), F32(stroke.from.1))
    world.player.press()
    world.player.aim(vec2(F32(stroke.to.0), F32(stroke.to.1)))
    world.step()
  }

  world.player.leave()
  world.may_child_play = false
  world.lumps = []
  run_for(edit world, 1)
  settled = difference_in(world)
  run_for(edit world, 1)
  expect difference_in(world) == settled == world.tray.acid_poured - world.tray.alkali_poured
}
