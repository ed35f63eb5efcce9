import math
import shading { vec2 }
import ./draft { Draft }
import ./tool { Tool }
import ./helpers/hunts { draw, hidden }
import ./helpers/worlds {
  centers_of_drawings, difference_in, run_for, small_world, tap, which_found,
}

// Lets a test set a world's cells by hand. It can't be in helpers/, since only this file has the
// right to.
pub fn tray_of(edit world: World) -> edit Tray { world.tray }

test "what misses the tray adds nothing" (tool: Tool) {
  var world = small_world()
  for (x, y) in [(-4, 20), (30, 44), (64, 20), (30, -4)] { tap(edit world, tool, F32(x), F32(y)) }
  run_for(edit world, 1)
  expect world.tray.cells == small_world().tray.cells
}

fn share_of(world: World, is_counted: fn(Int) -> Bool) -> F64 {
  F64(world.tray.cells.count(cell => is_counted(cell.tint()))) / F64(world.tray.cells.size)
}

test "the child waits while someone else plays, and does nothing when it may not" {
  var world = small_world()
  run_for(edit world, 5)
  world.may_child_play = true
  tap(edit world, :buffer, 30, -9)  // This misses the jelly, so it doesn't send the child away.
  run_for(edit world, 9)
  expect world.tray.acid_poured + world.tray.alkali_poured == 0

  run_for(edit world, 4)
  expect world.tray.acid_poured + world.tray.alkali_poured > 0
}

test "when a person draws, the child's drops still land and its lumps still lie there" {
  var world = small_world()
  world.may_child_play = true
  while world.drops.is_empty() { world.step() }
  (drops, lumps) = (world.drops.size, world.lumps.size)
  tap(edit world, :buffer, 30, 20)
  expect not world.may_child_play and world.drops.size == drops and world.lumps.size == lumps > 0
}

test "the child waits while a person who has laid a lump still holds on" {
  var world = small_world()
  world.may_child_play = true
  world.player.tool = :slice
  world.player.press()
  run_for(edit world, 15)
  expect world.lumps.size == 1
}

test "left alone, the child keeps both colors in the tray, and doodles only a few times" {
  set_time_limit(5m)
  var world = World.new(140, 80, :plain, each(1, 2))
  world.may_child_play = true

  // By chance, one color may all but vanish for a moment.
  var two_color_looks = 0
  for _ in 0..18 {
    run_for(edit world, 10)
    if share_of(world, tint => tint > 0) > 0.05 and share_of(world, tint => tint < 0) > 0.05 {
      two_color_looks += 1
    }
  }

  expect two_color_looks >= 14
  expect 100 < world.tray.cells.count(cell => cell.capacity == brush.painted_capacity) < 1500
  expect world.may_child_play
}

test "one ring of drops round a hidden drawing finds it, whichever it is" {
  set_time_limit(10m)
  recipe = each(Recipe.garden, Recipe.sea)
  (fresh, centers) = (World.new(266, 142, recipe, 1), centers_of_drawings(266, 142, recipe, 1))
  for k in [0, 2, 3, 4, 5] {
    var world = copy fresh
    for turn in 0..12 {
      at = centers[k] + shading.direction(F32(turn) * math.tau / 12) * 28
      tap(edit world, :juice, at.x, at.y)
    }

    run_for(edit world, 4)
    expect which_found(world)[k]
  }
}

test "given time, the child finds every secret" {
  set_time_limit(10m)
  var world = World.new(281, 134, :garden, 1)

  // In the second run, one drawing has melted before anyone has seen it.
  if each(false, true) {
    world.tray.grid()
      .each_cell_near(centers_of_drawings(281, 134, :garden, 1)[5], 33, (index, _) => {
        if world.tray.cells[index].capacity == 60_000 {
          _ = tray_of(edit world).pour(index, :acid, 65_000)
        }
      })
  }

  world.may_child_play = true
  for _ in 0..600 {
    if which_found(world).has(false) { run_for(edit world, 1) }
  }

  expect which_found(world) == [true; 6]
}

test "in stained glass, the child only drips, and colors panes that were bare" {
  set_time_limit(5m)
  var played = World.new(140, 80, :glass, each(1, 2))
  var untouched = copy played
  played.may_child_play = true
  run_for(edit played, 20)
  run_for(edit untouched, 20)
  expect share_of(played, tint => tint != 0) > share_of(untouched, tint => tint != 0) + 0.05
  expect played.lumps.is_empty()
  expect played.tray.cells.map(cell => cell.capacity)
    == untouched.tray.cells.map(cell => cell.capacity)
}

test "the child tires of a tray after three minutes, but never of one that a person touched" {
  set_time_limit(5m)
  var alone = small_world(), shared = small_world(), still = small_world()
  (alone.may_child_play, shared.may_child_play) = (true, true)
  tap(edit shared, :juice, 30, 20)
  run_for(edit alone, 175)
  expect not alone.is_played_out()

  run_for(edit alone, 10)
  run_for(edit shared, 200)
  run_for(edit still, 200)
  expect alone.is_played_out() and not shared.is_played_out() and not still.is_played_out()
}

test "a press saves a tray that the child has just tired of, before any step has seen it" {
  var world = World.new(24, 16, :plain, 1)
  world.may_child_play = true
  run_for(edit world, 181)
  expect world.is_played_out()

  world.player.press()
  world.player.release()
  expect not world.is_played_out()
}

data Stroke { tool: Tool, from: (i8, i8), to: (i8, i8) }

// The strokes may be anywhere on the tray or off it, and they interrupt the child's own.
test "whatever is done to it, the tray settles to a difference that stays put" (
  strokes: [Stroke; 4],
) {
  var world = World.new(24, 16, :plain, 1)
  world.may_child_play = true
  run_for(edit world, 3)
  for stroke in strokes {
    tap(edit world, stroke.tool, F32(stroke.from.0), F32(stroke.from.1))
    world.player.press()
    world.player.aim(vec2(F32(stroke.to.0), F32(stroke.to.1)))
    world.step()
  }

  world.player.leave()
  world.may_child_play = false
  world.lumps = []
  run_for(edit world, 1)
  settled = difference_in(world)
  run_for(edit world, 1)
  expect difference_in(world) == settled == world.tray.acid_poured - world.tray.alkali_poured
}

test "the tally has a person's drops once they've landed, and nothing that missed the jelly" {
  var world = small_world()
  for (tool, y) in [(Tool.juice, 20), (:suds, 20), (:suds, -9), (:bar, 20), (:slice, -9)] {
    tap(edit world, tool, 30, F32(y))
  }

  expect world.tally == Score { lumps: 1 }

  run_for(edit world, 1)
  expect world.tally == Score { drops: 2, lumps: 1 } and world.score is none
}

test "the child's drops and lumps count as help, and not as the person's" {
  var world = small_world()
  world.may_child_play = true
  while world.tray.acid_poured + world.tray.alkali_poured == 0 {
    expect not world.tally.has_child_helped
    world.step()
  }

  expect world.tally.has_child_helped

  run_for(edit world, 20)
  expect world.tally == Score { has_child_helped: true }
}

test "the score is taken as the last secret is found, and then stands still" {
  var world = World.new(90, 60, each(Recipe.garden, Recipe.sea), 1)
  tap(edit world, :slice, 1, 1)
  while which_found(world).has(false) {
    expect world.score is none
    for index in 0..90 * 60 { _ = tray_of(edit world).pour(index, :acid, 100) }
    world.step()
  }

  expect world.score == Score { lumps: 1 }

  tap(edit world, :juice, 45, 30)
  world.may_child_play = true
  run_for(edit world, 15)
  expect world.score == Score { lumps: 1 } and world.tally.drops == 1
}

test "the tester reads the cell at its tip, and only while it's over the jelly" {
  var world = small_world()
  tray_of(edit world).paint_buffer(20 * 60 + 59, brush.painted_capacity)
  _ = tray_of(edit world).pour(20 * 60 + 59, :acid, 16_000)
  world.player.tool = :tester
  expect world.reading() is none

  for (x, y, said) in [
    (59, 20, "Buffer, 40% full of acid"),
    (59.99, 20.99, "Buffer, 40% full of acid"),
    (58.99, 20, "Neither"),
    (59, 19.99, "Neither"),
    (59, 21, "Neither"),
    (60, 20, ""),
    (-0.01, 21, ""),
    (30, 40, ""),
    (0, 0, "Neither"),
  ] {
    world.player.aim(vec2(F32(x), F32(y)))
    expect (world.reading()?.written() else "") == said
  }

  world.player.tool = :juice
  expect world.reading() is none
}

test "the tester senses a garden's drawings, and goes by their own capacity" {
  var world = World.new(90, 60, :garden, 1)
  index = world.secrets
      .flat_map(secret => secret.outline)
      .first_where(index => world.tray.cells[index].balance == 0)
    else panic("some of it is dry")
  world.player.tool = :tester
  world.player.aim(vec2(F32(index % 90), F32(index / 90)))
  expect world.reading()?.written() == "Buffer, empty"

  _ = tray_of(edit world).pour(index, :alkali, 45_000)
  expect world.reading()?.written() == "Buffer, 75% full of alkali"
}

test "the tester senses a hunt's secret once plain color touches it, on any side" {
  (right, down) = each((1, 0), (-1, 0), (0, 1), (0, -1))
  var draft = Draft(20, 20, 1)
  draw(edit draft, [(10, 10)])
  var world = hidden(draft)
  world.player.tool = :tester
  world.player.aim(vec2(10.5, 10.5))

  // A dot reaches two cells from its middle.
  for (distance, tint, said) in [
    (4, 900, Reading.neither),
    (3, 89, :neither),
    (3, 90, :empty_buffer),
  ] {
    index = (10 + down * distance) * 20 + 10 + right * distance
    cell = world.tray.cells[index]
    _ = tray_of(edit world).pour(index, :acid, cell.capacity + tint - cell.balance)
    expect world.reading() == said
  }
}
