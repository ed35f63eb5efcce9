// Playing with a world directly, with no page.
import random
import shading { Vec2, vec2 }
import ../drawings
import ../grid { Side }
import ../recipes { Recipe }
import ../tool { Tool }
import ../world { World }

// A real tray takes a test too long to run for minutes, so most tests use a small one. What
// they expect has to hold for any seed, so that a change in the random choices can't break them.
pub fn small_world(seed: u16 = 1) -> World { World.new(60, 40, :plain, seed) }

pub fn run_for(edit world: World, seconds: Int) {
  for _ in 0..seconds * 60 { world.step() }
}

// Presses and lets go, with no step between or after.
pub fn use_tool(edit world: World, tool: Tool, at: Vec2) {
  world.player.tool = tool
  world.player.aim(at)
  world.player.press()
  world.player.release()
}

// Uses a tool, and takes the step that applies it.
pub fn tap(edit world: World, tool: Tool, x: F32, y: F32) {
  use_tool(edit world, tool, vec2(x, y))
  world.step()
}

pub fn difference_in(world: World) -> Int { world.tray.totals().acid - world.tray.totals().alkali }

// How much the difference moves in each of the next steps.
pub fn changes_over(edit world: World, steps: Size) -> List<Int> {
  var moved = List<Int>()
  for _ in 0..steps {
    before = difference_in(world)
    world.step()
    moved.push(difference_in(world) - before)
  }

  moved
}

pub fn which_found(world: World) -> List<Bool> { world.secrets.map(secret => secret.is_found) }

pub fn names_found(world: World) -> List<Text> {
  world.secrets.filter(secret => secret.is_found).map(secret => secret.name)
}

// A fresh world's first random choices go to its drawings, so the same seed puts them in the same
// places.
pub fn centers_of_drawings(width: Side, height: Side, recipe: Recipe, seed: u16) -> List<Vec2> {
  var tray = World.new(width, height, :plain, seed).tray, rng = random.new(seed)
  drawings.hide(edit tray, recipes.drawings_in(recipe), edit rng).map(placed => placed.center)
}
