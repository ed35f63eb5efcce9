// A hand that holds a tool over the tray.
import shading { Vec2, mix }
import ./tool { Tool }

// A hand that's held still drips this often, and one that's moving drips at this spacing.
const drip_seconds: F32 = 0.22
const drip_spacing: F32 = 11

// `at` is the place that it's aiming at. `presence` and `squeeze` ease between 0 and 1, for the
// picture. `held_at` is the last place where it was pressed down or dragged.
pub type Hand {
  pub tool: Tool = :juice,
  pub readonly at: Vec2,
  pub readonly presence: F32 = 0,
  pub readonly squeeze: F32 = 0,
  is_present: Bool = false,
  is_pressed: Bool = false,
  is_newly_pressed: Bool = false,
  held_at: Vec2 = Vec2.zero(),
  used_at: Vec2 = Vec2.zero(),
  seconds_unused: F32 = 0,
}
  claim if @is_pressed { identical(@held_at, @at) }
  // A hand that has let go may move on before the next step, and its tap stays where it was made.
  claim every method except [press] {
    if not old @is_pressed { identical(@held_at, old @held_at) }
  }

pub fn Hand.new(at: Vec2) -> Hand { Hand { at } }

// Whether it has been pressed since the last step.
pub spec fn Hand.has_tap_waiting(self) -> Bool { @is_newly_pressed }

pub spec fn Hand.is_idle(self) -> Bool { not @is_pressed and not @has_tap_waiting() }

pub fn Hand.aim(edit self, at: Vec2) {
  (@at, @is_present) = (at, true)
  if @is_pressed { @held_at = at }
}

// The press is remembered, since a quick tap may be over before the next step.
pub fn Hand.press(edit self) {
  (@is_pressed, @is_newly_pressed, @used_at, @held_at) = (true, true, @at, @at)
}

pub fn Hand.release(edit self) { @is_pressed = false }

pub fn Hand.leave(edit self) { (@is_pressed, @is_present) = (false, false) }

// One use of a tool. `from` is where it was last used in the same press.
pub data Use { tool: Tool, from: Vec2, at: Vec2 }

pub fn Hand.step(edit self, seconds: F32) -> Use? {
  claim if old @is_idle() { result is none }
  claim if old @has_tap_waiting() { result is not none }
  claim not @has_tap_waiting() and @tool == old @tool
  claim @is_idle() == not old @is_pressed
  claim if result is some(use) { use.tool == @tool and identical(use.at, @held_at) }

  @presence = mix(@presence, if @is_present { 1 } else { 0 }, seconds * 9)
  @squeeze = mix(@squeeze, if @is_pressed { 0.6 } else { 0 }, seconds * 14)
  @seconds_unused += seconds
  if not (replace(edit @is_newly_pressed, false) or (@is_pressed and @is_due())) { return none }

  (@squeeze, @presence, @seconds_unused) = (1, 1, 0)
  Use { tool: @tool, from: replace(edit @used_at, @held_at), at: @held_at }
}

fn Hand.is_due(self) -> Bool {
  match @tool.effect {
    :drip(_) => @seconds_unused >= drip_seconds or (@at - @used_at).length() >= drip_spacing
    :paint => true
    :lay(_) => false
  }
}
