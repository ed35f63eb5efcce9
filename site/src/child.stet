// A child who plays with the tray whenever nobody else does. It has the same tools as anyone, and
// no other way to change the jelly.
import random { Rng }
import shading { Vec2 }
import ./errands { Errand }
import ./hand { Hand }
import ./secrets { Secret }
import ./tray { Tray }

// It waits this many seconds after someone else's turn.
const patience: F32 = 10

// Once it's switched on again, it begins this soon, so that the switch is seen to work.
const eagerness: F32 = 0.5

// It tires of a tray after this many seconds.
const attention_span = 180.0

// After each thing that it makes, it stops to watch.
const watching_seconds: F32 = 1.8

// Buffer never goes away, so a child who doodled for ever would fill the tray with it.
const max_doodles = 3
const lumps_wanted = 2

// In a hunt, the child isn't told where the secrets are, since its hand would give them away.
pub type Game = gardening | coloring_in | hunting

// `plan` is what's left to do. `progress` runs from 0 to 1 along the first errand, and is none
// while the hand is on its way there.
pub type Child {
  pub hand: Hand,
  pub readonly game: Game,
  plan: List<Errand> = [],
  progress: F32? = none,
  pub readonly seconds_to_wait: F32 = 2,
  doodles: Size = 0,
  seconds_played: F64 = 0,
}

pub fn Child.new(at: Vec2, game: Game) -> Child { Child { hand: Hand(at), game } }

pub fn Child.is_bored(self) -> Bool { @game != :hunting and @seconds_played > attention_span }

pub fn Child.give_a_turn(edit self) { @step_aside(patience) }

// This takes the place of each step while it's switched off.
pub fn Child.sit_out(edit self) { @step_aside(eagerness) }

fn Child.step_aside(edit self, seconds: F32) {
  (@plan, @progress, @seconds_to_wait) = ([], none, seconds)
  @hand.leave()
}

pub fn Child.step(
  edit self,
  tray: Tray,
  hidden: [Secret],
  lump_count: Size,
  seconds: F32,
  edit rng: Rng,
) {
  // A child who has just stepped aside goes on waiting.
  claim if old @seconds_to_wait == patience and 0 <= seconds <= 0.05 {
    identical(@hand, old @hand) and @seconds_to_wait > 9.9
  }

  @seconds_played += seconds
  @seconds_to_wait = max(@seconds_to_wait - seconds, 0)
  if @seconds_to_wait > 0 { return }

  if @plan.is_empty() { @plan = @make_plan(tray, hidden, lump_count, edit rng) }
  if @progress is some(progress) { @carry_on(progress, seconds) } else { @reach(seconds) }
}

fn Child.make_plan(
  edit self,
  tray: Tray,
  hidden: [Secret],
  lump_count: Size,
  edit rng: Rng,
) -> List<Errand> {
  if @game == :coloring_in { return errands.color_in(tray, edit rng) }

  may_peek = @game != :hunting
  need = errands.find_need(tray, F32(@seconds_played), may_peek, edit rng)
  if lump_count < lumps_wanted { return errands.lay_lump(need) }
  if errands.bring_out(tray, hidden, F32(@seconds_played), edit rng) is some(errand) {
    return [errand]
  }

  whim = rng.below(10)
  if may_peek
      and whim < 4
      and @doodles < max_doodles
      and errands.has_room_to_doodle(tray, need.at) {
    @doodles += 1
    return errands.doodle(need, @doodles % 2 == 1)
  }

  match whim {
    8 => errands.blossom(need)
    9 => errands.vine(need, tray)
    else => errands.bud(need)
  }
}

// Moves the hand toward the start of the first errand, and presses once it's there.
fn Child.reach(edit self, seconds: F32) {
  @hand.tool = @plan[0].tool
  way = @plan[0].path[0] - @hand.at
  speed = min(12 + way.length() * 4, 170)
  if way.length() > speed * seconds {
    @hand.aim(@hand.at + way.normalize_or_zero() * (speed * seconds))
    return
  }

  @hand.aim(@plan[0].path[0])
  @hand.press()
  @progress = 0
}

fn Child.carry_on(edit self, progress: F32, seconds: F32) {
  if progress >= 1 {
    @hand.release()
    _ = @plan.remove(0)
    (@progress, @seconds_to_wait) = (none, if @plan.is_empty() { watching_seconds } else { 0.3 })
    return
  }

  next = min(progress + seconds / @plan[0].seconds, 1)
  @hand.aim(point_along(@plan[0].path, next))
  @progress = next
}

fn point_along(path: [Vec2], progress: F32) -> Vec2 {
  position = progress * F32(path.size - 1)
  before = position.to_int_clamped(0, path.size - 2)
  path[before].mix(path[before + 1], position - F32(before))
}
