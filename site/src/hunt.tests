// Hunts, as they're played.
import shading { Vec2, vec2 }
import ./draft { Draft }
import ./reading { Reading }
import ./world { World }
import ./helpers/hunts { draw, hidden, ring, three_secrets }
import ./helpers/worlds { names_found, run_for, use_tool }

test "a hunt begins with no liquid and no finds, and its buffer is as strong as the garden's" {
  var world = hidden(three_secrets(7))
  run_for(edit world, 1)
  expect world.secrets.map(secret => secret.name) == ["moon", "secret 2", "ёжик 🦔"]
  expect names_found(world).is_empty() and world.tray.cells.all(cell => cell.balance == 0)

  painted = Set.of(world.secrets.flat_map(secret => secret.outline))
  for index, bare in World.new(266, 142, :plain, 7).tray.cells {
    expect world.tray.cells[index].capacity
      == (if painted.has(index) { 60_000 } else { bare.capacity })
  }
}

test "a ring is found from the outside, and not from the inside" {
  set_time_limit(5m)
  (radius, found) = each((14, List<Text>()), (35, ["moon"]))
  var world = hidden(three_secrets(1))
  for (x, y) in ring(60, 60, F32(radius))[..40].chunks(2).map(pair => pair[0]) {
    use_tool(edit world, :juice, vec2(F32(x), F32(y)))
  }

  run_for(edit world, 2)
  expect names_found(world) == found
  expect radius == 14 or world.tray.cells[60 * 266 + 60].tint() == 0
}

// Drips on purple jelly beside the secrets, as someone who knew them would.
fn search(edit world: World) {
  for _ in 0..600 {
    secret = world.secrets.first_where(secret => not secret.is_found) else return
    gaps = secret.surround.cells.filter(index => world.tray.cells[index].tint() < 90)
    index = gaps.first() else panic("it has melted before it was found")
    use_tool(edit world, :juice, world.tray.grid().point_of(index).center())
    for _ in 0..11 { world.step() }
  }
}

type Place = Int where -5 <= it < 55
data Scrawl { is_next: Bool, path: [(Place, Place); 4] }

test "every secret that can be hidden can be found, and none is found before" (
  scrawls: [Scrawl; 6],
) {
  set_time_limit(10m)
  var draft = Draft(50, 50, 1)
  for scrawl in scrawls {
    if scrawl.is_next { draft.begin_secret() }
    draw(edit draft, scrawl.path.map(((x, y)) => (Int(x), Int(y))))
  }

  if not draft.has_stroke() { return }
  var world = hidden(draft)
  world.step()
  expect names_found(world).is_empty()

  search(edit world)
  expect world.score is not none
}

type Awkward = frame | speck | maze | blot | nest_of_rings

fn Awkward.draft(self) -> Draft {
  var draft = Draft(266, 142, 1)
  match self {
    :frame => draw(edit draft, [(0, 0), (265, 0), (265, 141), (0, 141), (0, 0)])
    :speck => draw(edit draft, [(-2, 0)])
    :maze => draw(edit draft, List.filled_by(36, k => ((k + 1) / 2 % 2 * 265, 3 + k / 2 * 8)))
    :blot => draw(edit draft, List.filled_by(140, k => (90 + k % 2 * 60, 30 + k / 2)))
    :nest_of_rings => for k in 0..6 {
      draw(edit draft, ring(133, 71, 4 + F32(k) * 13))
      draft.begin_secret()
    }
  }

  draft
}

test "a frame, a speck, a maze, a blot and a nest of rings can all be found" {
  set_time_limit(20m)
  var world = hidden(each(Awkward.all).draft())
  world.step()
  expect names_found(world).is_empty()

  search(edit world)
  expect world.score is not none
}

test "given time, the child finds every secret of a hunt, and never tires of it" {
  set_time_limit(20m)
  var world = hidden(three_secrets(each(1, 2)))
  capacities = world.tray.cells.map(cell => cell.capacity)
  world.may_child_play = true
  run_for(edit world, 200)
  expect world.score?.has_child_helped == true and not world.is_played_out()
  expect world.tray.cells.map(cell => cell.capacity) == capacities
}

// What the picture is drawn from, until color reaches a secret.
fn sight_of(world: World) -> (List<Int>, Vec2) {
  (world.tray.cells.map(cell => Int(cell.tint())), world.child.hand.at)
}

fn is_reached(world: World) -> Bool {
  world.secrets.any(
    secret => secret.surround.cells.any(index => world.tray.cells[index].balance != 0)
  )
}

test "until color reaches a secret, the jelly and the child do just what they would without it" {
  set_time_limit(10m)
  seed = u16(each(0..12))
  var here = Draft(266, 142, seed), there = Draft(266, 142, seed)
  draw(edit here, ring(60, 60, 15))
  draw(edit there, [(200, 30), (220, 50)])
  var one = hidden(here), other = hidden(there)
  (one.may_child_play, other.may_child_play) = (true, true)
  while not is_reached(one) and not is_reached(other) {
    expect sight_of(one) == sight_of(other)
    for _ in 0..10 {
      one.step()
      other.step()
    }
  }
}

// What the tester says of each cell in turn.
fn readings(world: World) -> List<Reading> {
  var tested = copy world, said = List<Reading>()
  tested.player.tool = :tester
  for y in 0..world.tray.height {
    for x in 0..world.tray.width {
      tested.player.aim(vec2(F32(x), F32(y)) + 0.5)
      said.push(tested.reading() else panic("it's over the jelly"))
    }
  }

  said
}

test "until color reaches a secret, the tester reads as on plain jelly, even after painting" (
  secret: [(Place, Place); 3],
  stroke: [(Place, Place); 3],
) {
  var draft = Draft(50, 50, 1)
  draw(edit draft, secret.map(((x, y)) => (Int(x), Int(y))))
  if not draft.has_stroke() { return }

  var worlds = [hidden(draft), World.new(50, 50, :plain, 1)]
  expect readings(worlds[0]).all(said => said == :neither)

  for edit world in worlds {
    world.player.tool = :buffer
    for k, (x, y) in stroke {
      world.player.aim(vec2(F32(x), F32(y)))
      if k == 0 { world.player.press() }
    }

    world.player.release()
    world.step()
  }

  expect readings(worlds[0]) == readings(worlds[1])
}

test "a secret reads truly once color reaches it, and the others still don't" {
  set_time_limit(5m)
  var world = hidden(three_secrets(1))
  [moon, line, dot] = copy world.secrets else panic("there are three")

  // This drop stops short of the ring.
  use_tool(edit world, :juice, vec2(60, 60))
  for _ in 0..12 { world.step() }
  before = readings(world)
  expect before.has(:sour) and before.all(said => said is :sour | :neither)

  use_tool(edit world, :juice, vec2(30, 60))
  run_for(edit world, 1)
  after = readings(world)
  expect names_found(world).is_empty() and after[60 * 266 + 85] == :empty_buffer
  expect moon.outline.any(index => after[index] is :buffer(_, :acid))
  expect moon.outline.all(index => after[index] == reading.of(world.tray.cells[index]))
  expect (line.outline + dot.outline).all(index => after[index] == :neither)
}
