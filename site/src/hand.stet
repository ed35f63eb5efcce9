// A hand that holds a tool over the tray.
import shading { Vec2, mix }
import ./tool { Tool }

// A hand that's held still drips this often, and one that's moving drips at this spacing.
const drip_seconds: F32 = 0.22
const drip_spacing: F32 = 11

// One use of a tool. Buffer is painted all the way from `from`.
pub data Use { tool: Tool, from: Vec2, at: Vec2 }

// `at` is the place that it's aiming at. `presence` and `squeeze` ease between 0 and 1, for the
// picture. A person can do a lot between two steps, so each use is kept in `waiting` as it's made.
pub type Hand {
  pub tool: Tool = :juice,
  pub readonly at: Vec2,
  pub readonly presence: F32 = 0,
  pub readonly squeeze: F32 = 0,
  pub readonly is_pressed: Bool = false,
  pub readonly waiting: List<Use> = [],
  pub readonly is_present: Bool = false,
  used_at: Vec2 = Vec2.zero(),
  seconds_unused: F32 = 0,
}
  claim every method except [aim, press, step] { identical(@waiting, old @waiting) }
  claim every method except [press, release, leave] { @is_pressed == old @is_pressed }

pub fn Hand.new(at: Vec2) -> Hand { Hand { at } }

pub fn Hand.is_idle(self) -> Bool {
  claim result == (not @is_pressed and @waiting.size == 0)

  not @is_pressed and @waiting.is_empty()
}

pub fn Hand.aim(edit self, at: Vec2) {
  claim identical(@at, at)
  claim if @is_pressed and @tool == :buffer {
    identical(@waiting, old @waiting + [Use { tool: :buffer, from: old @at, at }])
  } else {
    identical(@waiting, old @waiting)
  }

  if @is_pressed and @tool.effect is :paint { @waiting.push(Use { tool: @tool, from: @at, at }) }
  (@at, @is_present) = (at, true)
}

pub fn Hand.press(edit self) {
  claim @is_pressed
  claim identical(@waiting, old (@waiting + [Use { tool: @tool, from: @at, at: @at }]))

  @is_pressed = true
  @waiting.push(@use_here())
}

pub fn Hand.release(edit self) {
  claim not @is_pressed

  @is_pressed = false
}

pub fn Hand.leave(edit self) {
  claim not @is_pressed

  (@is_pressed, @is_present) = (false, false)
}

// Returns the uses since the last step. A hand that's held down may make one more.
pub fn Hand.step(edit self, seconds: F32) -> List<Use> {
  claim identical(result, old @waiting)
    or (@is_pressed and identical(result, old @waiting + [Use { tool: @tool, from: @at, at: @at }]))
  claim @waiting.is_empty() and @tool == old @tool

  @presence = mix(@presence, if @is_present { 1 } else { 0 }, seconds * 9)
  @squeeze = mix(@squeeze, if @is_pressed { 0.6 } else { 0 }, seconds * 14)
  @seconds_unused += seconds
  if @is_pressed and @is_due() { @waiting.push(@use_here()) }
  if @waiting.last() is some(use) {
    (@squeeze, @presence, @seconds_unused, @used_at) = (1, 1, 0, use.at)
  }

  replace(edit @waiting, [])
}

fn Hand.use_here(self) -> Use { Use { tool: @tool, from: @at, at: @at } }

fn Hand.is_due(self) -> Bool {
  match @tool.effect {
    :drip(_) => @waiting.is_empty()
      and (@seconds_unused >= drip_seconds or (@at - @used_at).length() >= drip_spacing)
    :paint => true
    :lay(_) | :sense => false
  }
}
