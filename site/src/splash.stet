// How liquid from above is shared out among the cells that it lands on.
import math { tau }
import random { Rng }
import shading { Vec2, cos }
import ./cell { Dose, Liquid, max_strength }
import ./chance
import ./grid { Grid }
import ./tray { Tray, added, adds_only, has_same_buffer, room_for }

// A splash is shaped like a flower. `strength` is the dose at its center, and `turn` is in radians.
pub data Splash { at: Vec2, radius: F32, strength: F32, petals: u8 = 0, turn: F32 = 0 }

// Calls `visit` with the index, the center and the dose of each cell that may be under the splash.
pub fn Splash.each_dose(self, grid: Grid, visit: fn(Size, Vec2, Dose)) {
  grid.each_cell_near(@at, @radius, (index, at) => {
    offset = at - @at
    petal = cos(offset.y.atan2(offset.x) * F32(@petals) + @turn)
    share = 1 - offset.length() / (@radius * (0.8 + 0.2 * petal))
    visit(index, at, (@strength * share).to_int_clamped(0, max_strength))
  })
}

// Every drop holds exactly this much.
pub const units_per_drop = 2_803_000

// On open jelly, its doses come to within half a percent of a drop.
pub fn of_drop(at: Vec2, edit rng: Rng) -> Splash {
  Splash {
    at,
    radius: 13,
    strength: 24_000,
    petals: u8(5 + rng.below(3)),
    turn: chance.between(edit rng, 0, tau),
  }
}

// What falls over a wall, or on a cell at full strength, is left out.
pub fn pour(edit tray: Tray, liquid: Liquid, splash: Splash) {
  claim has_same_buffer(old tray, tray)
  claim adds_only(old tray, tray, liquid == :acid, liquid == :alkali)

  splash.each_dose(tray.grid(), (index, _, dose) => { _ = tray.pour(index, liquid, dose) })
}

// Just this much of the liquid went in, and it took up no room that the other had.
spec fn has_poured(was: Tray, now: Tray, liquid: Liquid, amount: Int) -> Bool {
  has_same_buffer(was, now) and amount >= 0 and every kind: Liquid {
    if kind == liquid {
      added(was, now, kind) == amount and room_for(now, kind) == room_for(was, kind) - amount
    } else {
      added(was, now, kind) == 0 and room_for(now, kind) >= room_for(was, kind)
    }
  }
}

// Pours exactly one drop, in the shape of the splash. Beside a wall, fewer cells share it.
pub fn pour_drop(edit tray: Tray, liquid: Liquid, splash: Splash) {
  claim has_poured(old tray, tray, liquid, min(units_per_drop, old room_for(tray, liquid)))

  var doses = List<(Size, Dose)>()
  splash.each_dose(tray.grid(), (index, _, dose) => if dose > 0 { doses.push((index, dose)) })

  // Each cell takes its part of what's still to be shared, so nothing is lost in rounding.
  var parts = doses.sum(((_, dose)) => Int(dose))
  var unshared: Size = units_per_drop, left: Size = units_per_drop
  for (index, dose) in doses {
    invariant has_poured(old tray, tray, liquid, units_per_drop - left) and unshared <= left

    share = unshared * dose / parts
    (unshared, parts) = (unshared - share, parts - dose)
    left -= tray.pour(index, liquid, share)
  }

  if left > 0 { overflow(edit tray, liquid, splash.at, left) }
}

// Fills the nearest cells that have room, in wider and wider rings. It never goes back over a ring,
// so a tray that's nearly full doesn't hold the world up.
fn overflow(edit tray: Tray, liquid: Liquid, center: Vec2, amount: Size) {
  claim has_poured(old tray, tray, liquid, min(amount, old room_for(tray, liquid)))

  (width, height) = (tray.width, tray.height)
  (column, row) = (center.x.to_int_clamped(0, width - 1), center.y.to_int_clamped(0, height - 1))
  var left = amount

  // How far from `column` each row has been filled.
  var reached = List.filled(height, Size(0))
  for radius in 0..width + height {
    // Whatever isn't left has gone in.
    invariant has_poured(old tray, tray, liquid, amount - left)
    invariant reached.size == height and is_filled(tray, liquid, column, reached)
    invariant radius < width + height or every far in reached { far >= width }

    for y in 0..height {
      invariant has_poured(old tray, tray, liquid, amount - left)
      invariant reached.size == height and is_filled(tray, liquid, column, reached)
      invariant radius < width + height - 1 or every done in 0..y { reached[done] >= width }

      while reached[y] < width and is_within(reached[y], y - row, radius) {
        invariant has_poured(old tray, tray, liquid, amount - left)
        invariant reached.size == height and is_filled(tray, liquid, column, reached)
        invariant radius < width + height - 1 or every done in 0..y { reached[done] >= width }

        top_up(edit tray, liquid, column - reached[y], y, edit left)
        top_up(edit tray, liquid, column + reached[y], y, edit left)
        if left == 0 { return }
        reached[y] += 1
      }
    }
  }

  // The last ring lies beyond every corner, so the tray is full.
  prove every cell in tray.cells { cell.room_for(liquid) == 0 }
  prove room_for(tray, liquid) == 0
}

inline fn is_within(x: Int, y: Int, radius: Int) -> Bool { x * x + y * y <= radius * radius }

spec fn is_filled(tray: Tray, liquid: Liquid, column: Int, reached: [Size]) -> Bool {
  every index, cell in tray.cells {
    cell.room_for(liquid) == 0 or (index % tray.width - column).abs() >= reached[index / tray.width]
  }
}

// Looking at a full cell is much quicker than pouring on it.
inline fn top_up(edit tray: Tray, liquid: Liquid, x: Int, y: Size, edit left: Size) {
  claim has_poured(old tray, tray, liquid, old left - left)
  claim every index, cell in tray.cells {
    if index % tray.width == x and index / tray.width == y {
      left == 0 or cell.room_for(liquid) == 0
    } else {
      cell == (old tray.cells)[index]
    }
  }

  if 0 <= x < tray.width and tray.cells[y * tray.width + x].room_for(liquid) > 0 {
    left -= tray.pour(y * tray.width + x, liquid, left)
  }
}
