// Which of several fingers, pens and mice the hand follows. Places are the window's CSS pixels.
import shading { Vec2 }
import ./layout { Area }
import ./steering { Move }

pub data Pointer { id: Int, at: Vec2, is_finger: Bool }

// The hand follows `leader`, which may only be hovering. `resting` has the place of each other
// pointer that's down beside the jelly, and may yet slide onto it.
pub type Pointers {
  leader: Pointer? = none,
  is_pressed: Bool = false,
  resting: Map<Int, Vec2> = Map(),
}

pub fn Pointers.new() -> Pointers { Pointers {} }

pub fn Pointers.is_at_work(self, jelly: Area) -> Bool {
  @is_pressed and @leader is some(leader) and jelly.has(leader.at)
}

fn Pointers.follows(self, id: Int) -> Bool { @leader is some(leader) and leader.id == id }

// The hand isn't moved, and goes on following the same pointer.
spec fn is_undisturbed(was: Pointers, now: Pointers, moves: [Move]) -> Bool {
  moves.is_empty() and identical(now.leader, was.leader) and now.is_pressed == was.is_pressed
}

pub fn Pointers.down(edit self, pointer: Pointer, jelly: Area) -> List<Move> {
  // A finger beside the jelly does nothing, and nor does a second pointer while one is at work. Any
  // other press is a stroke of its own, which begins where it's made.
  claim if (pointer.is_finger and not jelly.has(pointer.at))
      or old (@is_at_work(jelly) and not @follows(pointer.id)) {
    is_undisturbed(old self, self, result)
  } else {
    identical(result, [Move.release, :aim(pointer.at), :press]) and @follows(pointer.id)
  }

  is_second = @is_at_work(jelly) and not @follows(pointer.id)
  if not jelly.has(pointer.at) and (pointer.is_finger or is_second) {
    @resting[pointer.id] = pointer.at
    return []
  }

  if is_second { return [] }
  @lead(pointer, is_pressed: true)
  [:release, :aim(pointer.at), :press]
}

pub fn Pointers.move(edit self, pointer: Pointer, jelly: Area) -> List<Move> {
  // The pointer that's followed always moves the hand, and no other does while it's at work.
  claim if old @follows(pointer.id) {
    identical(result, [Move.aim(pointer.at)]) and @follows(pointer.id)
  } else if old @is_at_work(jelly) {
    is_undisturbed(old self, self, result)
  } else if (old @resting).get(pointer.id) is some(from) {
    // One that rests does nothing until it reaches the jelly, and then draws just its own path.
    if jelly.meets(from, pointer.at) {
      identical(result, [Move.release, :aim(from), :press, :aim(pointer.at)])
    } else {
      is_undisturbed(old self, self, result)
    }
  } else if pointer.is_finger {
    is_undisturbed(old self, self, result)
  } else {
    identical(result, [Move.release, :aim(pointer.at)])
  }

  // The hand is never dragged from one pointer to another.
  claim old @follows(pointer.id) or result.is_empty() or result[0] is :release

  if @follows(pointer.id) {
    @leader = pointer
    return [:aim(pointer.at)]
  }

  from = @resting.get(pointer.id) else return @hover(pointer, jelly)
  if not jelly.meets(from, pointer.at) {
    @resting[pointer.id] = pointer.at
    return []
  }

  // Like a second pointer that lands on the jelly, this one does nothing until it's lifted.
  if @is_at_work(jelly) {
    _ = @resting.swap_remove(pointer.id)
    return []
  }

  @lead(pointer, is_pressed: true)
  [:release, :aim(from), :press, :aim(pointer.at)]
}

// A mouse or a pen takes a hand that's free, just by moving. A finger has to press.
fn Pointers.hover(edit self, pointer: Pointer, jelly: Area) -> List<Move> {
  if pointer.is_finger or @is_at_work(jelly) { return [] }
  @lead(pointer, is_pressed: false)
  [:release, :aim(pointer.at)]
}

pub fn Pointers.up(edit self, id: Int) -> List<Move> {
  claim if old @follows(id) {
    identical(result, [Move.release]) and not @is_pressed
  } else {
    is_undisturbed(old self, self, result)
  }

  _ = @resting.swap_remove(id)
  if not @follows(id) { return [] }
  @is_pressed = false
  [:release]
}

pub fn Pointers.leave(edit self, id: Int) -> List<Move> {
  claim if old @follows(id) {
    identical(result, [Move.leave]) and not @is_pressed
  } else {
    is_undisturbed(old self, self, result)
  }

  _ = @resting.swap_remove(id)
  if not @follows(id) { return [] }
  (@leader, @is_pressed) = (none, false)
  [:leave]
}

// The arrows take the hand from a pointer that isn't at work, as another pointer would.
pub fn Pointers.give_way(edit self, jelly: Area) -> List<Move> {
  if @is_at_work(jelly) { return [] }
  was_pressed = @is_pressed
  @lead(none, is_pressed: false)
  if was_pressed { [:release] } else { [] }
}

fn Pointers.lead(edit self, next: Pointer?, is_pressed: Bool) {
  if @is_pressed and @leader is some(last) { @resting[last.id] = last.at }
  if next is some(pointer) { _ = @resting.swap_remove(pointer.id) }
  (@leader, @is_pressed) = (next, is_pressed)
}
