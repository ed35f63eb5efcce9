// Turns the browser's frames, at any rate, into steps that are all the same length.
import ./world { step_seconds }

// A hidden tab gets no frames, so only this much time is ever made up.
const longest_gap = 4.25 * step_seconds

// `now` is the time of the last frame, in milliseconds. The quarter of a step that's in hand keeps
// a frame that comes a little early from going without.
pub type Pace { pub readonly now: F64, unspent: F32 = step_seconds / 4 }

pub fn Pace.new(now: F64) -> Pace { Pace { now } }

pub fn Pace.advance_to(edit self, now: F64) {
  @unspent = min(@unspent + F32(now - @now) / 1000, longest_gap)
  @now = now
}

// Calls `step` for each step that's due.
pub fn Pace.spend(edit self, step: fn()) {
  while @unspent >= step_seconds {
    step()
    @unspent -= step_seconds
  }
}
