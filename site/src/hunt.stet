// A hunt: all that it takes to pour a person's secrets into the same tray anywhere.
import ./grid { Side }
import ./names { Name }

pub const max_secrets = 6

// How much buffer there is to draw with. A unit is one step of the dropper, and one character of a
// link.
pub const supply = 1500
const landing_cost = 5

// The dropper may come down a little way beyond a wall, and still reach the jelly.
pub type Coordinate = Int where -32 <= it < 2048
pub type Stride = Int where -3 <= it <= 3

// A stroke begins at `start`, and goes on by steps. It only jumps over places that take no paint.
pub type Mark = start(Coordinate, Coordinate) | jump(Coordinate, Coordinate) | step(Stride, Stride)

pub fn Mark.cost(self) -> Size {
  if self is :step(_, _) { 1 } else { landing_cost }
}

// One secret, as it was drawn.
pub data Sketch { name: Name = "", marks: List<Mark> = [] }

pub fn Sketch.cost(self) -> Int { @marks.sum(Mark.cost) }

// `seed` gives the jelly its veins.
pub data Hunt { width: Side, height: Side, seed: u16, sketches: List<Sketch> }

pub fn Hunt.cost(self) -> Int { @sketches.sum(Sketch.cost) }

// A tray is poured with about 38,000 cells. The last of the buffer will do for a landing and a
// step.
pub fn Hunt.is_within_limits(self) -> Bool {
  1 <= @sketches.size <= max_secrets
    and @cost() <= supply + landing_cost
    and @width * @height <= 40_000
}
