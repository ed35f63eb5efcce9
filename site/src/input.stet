// Turns the page's pointers and arrows into moves of the hand. A tray in play gets them at its next
// frame, and a hunt that's being made gets each at once.
import shading { Vec2, vec2 }
import ./layout { Area, Viewport }
import ./making
import ./pointers { Pointer, Pointers }
import ./screen
import ./session
import ./steering { Move }
import ./tool { Tool }
import ./world { World }

// Each move is kept with the tool that was chosen when it was made.
var moves: List<(Tool, Move)> = []

var held = Pointers()

// The tray's size in cells, as of the last frame.
var shown_size = Vec2.zero()

pub fn pointer_down(event: PointerEvent) {
  if event.button == 0 { send_all(@held.down(pointer_of(event), jelly())) }
}

pub fn pointer_move(event: PointerEvent) { send_all(@held.move(pointer_of(event), jelly())) }

pub fn pointer_up(event: PointerEvent) { send_all(@held.up(event.id)) }

pub fn pointer_leave(event: PointerEvent) { send_all(@held.leave(event.id)) }

pub fn is_at_work() -> Bool { @held.is_at_work(jelly()) }

fn pointer_of(event: PointerEvent) -> Pointer {
  Pointer { id: event.id, at: vec2(F32(event.x), F32(event.y)), is_finger: event.touch }
}

fn jelly() -> Area { screen.viewport_of(@shown_size).jelly() }

pub fn key_down(event: KeyEvent) {
  match event.key {
    "ArrowLeft" => nudge(vec2(-1, 0))
    "ArrowRight" => nudge(vec2(1, 0))
    "ArrowUp" => nudge(vec2(0, -1))
    "ArrowDown" => nudge(vec2(0, 1))
    " " => if not event.repeat {
      send(:nudge(Vec2.zero()))
      send(:press)
    }
    else => return
  }

  event.prevent_default()
}

fn nudge(way: Vec2) { send_all(@held.give_way(jelly()) + [Move.nudge(way)]) }

pub fn key_up(event: KeyEvent) {
  if event.key == " " { send(:release) }
}

// A key that's let go somewhere else is never reported.
pub fn lose_focus() {
  @held = Pointers()
  send(:leave)
}

fn send_all(made: [Move]) {
  for move in made { send(move) }
}

fn send(move: Move) {
  if session.is_making {
    making.follow(if screen.has_gpu == true { move } else { :leave })
  } else {
    @moves.push((session.chosen_tool, move))
  }
}

// Forgets the moves since the last frame, and takes the hand off the tray.
pub fn ignore() { @moves = [(session.chosen_tool, :leave)] }

// Hands over the moves since the last frame, each with its tool. Later pointers are judged by
// where this frame has the jelly.
pub fn take_moves(viewport: Viewport) -> List<(Tool, Move)> {
  @shown_size = viewport.tray_size
  replace(edit @moves, [])
}

pub fn pass_to(edit world: World, viewport: Viewport) {
  for (tool, move) in take_moves(viewport) {
    world.player.tool = tool
    move.steer(edit world.player, viewport)
  }
}
