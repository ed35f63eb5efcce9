// What the tester can sense. In a hunt, it mustn't give away a secret that color hasn't reached.
import shading { Vec2 }
import ./brush
import ./grid { Grid }
import ./reach
import ./reading { Reading }
import ./secrets { Secret }
import ./tray { Tray }

// `painted` has the cells that a dropper of buffer has gone over in a hunt, even those whose own
// buffer was stronger.
pub type Tester { pub readonly keeps_secrets: Bool, pub readonly painted: Set<Size> = Set() }

pub fn Tester.new(keeps_secrets: Bool) -> Tester { Tester { keeps_secrets } }

pub fn Tester.note_stroke(edit self, grid: Grid, from: Vec2, to: Vec2) {
  if not @keeps_secrets { return }
  brush.each_cell_along(grid, from, to, index => { _ = @painted.add(index) })
}

// A hunt's secret passes for bare jelly until color reaches it. Where it's been painted over, it
// passes for that paint, or it would show as a gap in the line.
pub fn Tester.read(self, tray: Tray, secrets: [Secret], index: Size) -> Reading {
  is_kept = @keeps_secrets
    and not @painted.has(index)
    and secrets.any(secret => secret.outline.has(index) and not reach.is_reached(secret, tray))
  if is_kept { Reading.neither } else { reading.of(tray.cells[index]) }
}
