// Whatever a person does, and wherever the world's steps fall among their moves, the tray gets just
// what they did.
import shading { Vec2, vec2 }
import ./brush
import ./cell { Liquid }
import ./tool { Tool }
import ./world { World, step_seconds }

type Coordinate = Int where 0 <= it < 24
type Move = aim(Coordinate, Coordinate) | press | release | leave | choose(Tool) | step
type Moves = List<Move> where it.size <= 40

fn World.make(edit self, move: Move) {
  match move {
    :aim(x, y) => @player.aim(vec2(F32(x), F32(y)))
    :press => @player.press()
    :release => @player.release()
    :leave => @player.leave()
    :choose(tool) => @player.tool = tool
    :step => @step()
  }
}

// What someone who watched the moves would know.
data Watcher { tool: Tool = :juice, at: Vec2 = vec2(12, 12), is_down: Bool = false }

fn Watcher.see(edit self, move: Move) {
  match move {
    :aim(x, y) => @at = vec2(F32(x), F32(y))
    :press => @is_down = true
    :release | :leave => @is_down = false
    :choose(tool) => @tool = tool
    :step => {}
  }
}

test "buffer is painted wherever its dropper was held down, and nowhere else" (moves: Moves) {
  var world = World.new(24, 24, :plain, 1), watcher = Watcher {}
  var traced = copy world.tray
  for move in [Move.choose(:buffer)] + moves + [Move.step] {
    from = watcher.at
    world.make(move)
    watcher.see(move)
    if watcher.is_down and watcher.tool == :buffer and move is not :choose(_) {
      _ = brush.paint(edit traced, from, watcher.at)
    }
  }

  expect world.tray.cells.map(cell => cell.capacity) == traced.cells.map(cell => cell.capacity)
}

// The tray is smaller than the hand's reach, so a stroke may miss it, graze it or cross it. Half
// of the runs draw on jelly that's all buffer already.
test "the child is sent away just when a person's buffer has touched the jelly" (moves: Moves) {
  var world = World.new(8, 8, :plain, 1), watcher = Watcher {}
  var traced = copy world.tray
  bare = traced.cells.map(cell => cell.capacity)
  if each(false, true) {
    for y in [1, 4, 7] {
      for move in [Move.choose(:buffer), :aim(0, y), :press, :aim(8, y), :release, :step] {
        world.make(move)
      }
    }
  }

  world.may_child_play = true
  for move in [Move.choose(:buffer), :aim(20, 20)] + moves + [Move.step] {
    from = watcher.at
    world.make(move)
    watcher.see(move)
    if watcher.is_down and watcher.tool == :buffer and move is not :choose(_) {
      _ = brush.paint(edit traced, from, watcher.at)
    }

    if move is :step {
      expect world.may_child_play == (traced.cells.map(cell => cell.capacity) == bare)
    }
  }
}

test "each press makes one drop or lump, in its place and of its liquid" (moves: Moves) {
  var world = World.new(24, 24, :plain, 1), watcher = Watcher {}
  var drops = List<(Vec2, Liquid)>(), lumps = List<(Vec2, Liquid)>()
  for move in moves + [Move.step] {
    world.make(move)
    watcher.see(move)
    match (move, watcher.tool.effect) {
      (:press, :drip(liquid)) => drops.push((watcher.at, liquid))
      (:press, :lay(liquid)) => lumps.push((watcher.at, liquid))
      (:step, effect) => {
        made =
          world.drops.filter(drop => drop.age <= step_seconds).map(drop => (drop.at, drop.liquid))

        // A dropper that's held down drips again at its own pace.
        if watcher.is_down and drops.is_empty() and not made.is_empty() {
          if effect is :drip(liquid) { drops.push((watcher.at, liquid)) }
        }

        expect made == drops
        drops.clear()
      }
      else => {}
    }
  }

  expect world.lumps.map(lump => (lump.at, lump.liquid)) == lumps[max(lumps.size - 16, 0)..]
}

test "whatever is done with the tester, the jelly goes on just as it would have" (moves: Moves) {
  var tested = World.new(24, 24, :garden, 1)
  for move in [Move.choose(:slice), :press, :choose(:suds), :press, :release, :step] {
    tested.make(move)
  }

  var untested = copy tested
  tested.make(:choose(:tester))
  for move in moves + [Move.press] + [Move.step; 12] {
    if move is not :choose(_) { tested.make(move) }
    if move is :step { untested.step() }
  }

  expect tested.tray == untested.tray and tested.secrets == untested.secrets
  expect (tested.tally, tested.score) == (untested.tally, untested.score)
}
