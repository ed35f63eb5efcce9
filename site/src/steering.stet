// What a person can do with the hand, by any pointer or by the keys.
import shading { Vec2, vec2 }
import ./hand { Hand }
import ./layout { Viewport }

// Each press of an arrow moves the hand this many cells.
const nudge_cells: F32 = 4

// `aim` has a place in the window, in CSS pixels, and `nudge` has a direction.
pub type Move = aim(Vec2) | nudge(Vec2) | press | release | leave

pub fn Move.steer(self, edit hand: Hand, viewport: Viewport) {
  match self {
    :aim(pixel) => hand.aim(viewport.place_at(pixel))
    :nudge(way) =>
      hand.aim((hand.at + way * nudge_cells).max(vec2(1, 1)).min(viewport.tray_size - 1))
    :press => hand.press()
    :release => hand.release()
    :leave => hand.leave()
  }
}
