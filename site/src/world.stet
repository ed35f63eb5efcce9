// The tray and everything that happens on it. Places are measured in cells, from its top left
// corner.
import shading { Vec2, vec2 }
import ./grain
import ./layout
import ./splash { Splash }
import ./tray { Tray }

pub const step_seconds: F32 = 1.0 / 60.0
const spreads_per_step = 2

// `veins` has a number for each cell, which only the picture needs.
pub type World { pub readonly tray: Tray, pub readonly veins: List<F32> }

pub fn World.new(window: Vec2, seed: u16) -> World {
  (width, height) = layout.tray_shape(window)
  veins =
    List.filled_by(width * height, k => grain.vein_at(vec2(F32(k % width), F32(k / width)), seed))
  var tray = Tray.new(width, height, (x, y) => grain.of_vein(veins[y * width + x]))
  splash.pour(edit tray, :acid, Splash {
    at: tray.size() * vec2(0.4, 0.5),
    radius: 22,
    strength: 50_000,
    petals: 5,
  })

  splash.pour(edit tray, :alkali, Splash {
    at: tray.size() * vec2(0.6, 0.5),
    radius: 22,
    strength: 50_000,
    petals: 6,
  })

  World { tray, veins }
}

pub fn World.step(edit self) {
  for _ in 0..spreads_per_step { @tray.spread() }
}
