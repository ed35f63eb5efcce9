// The kinds of fresh tray, and what's in each to begin with.
import math
import random { Rng }
import shading { Vec2, direction, vec2 }
import ./cell { Liquid }
import ./drawings { Drawing, Placed }
import ./secrets { Secret }
import ./splash { Splash }
import ./stained_glass
import ./tray { Tray }

pub table Recipe | label: Str {
  garden         | "Secret garden"
  sea            | "Secret sea"
  glass          | "Stained glass"
  plain          | "Plain jelly"
}

// The tray that the child asks for once it's bored with this one.
pub table after(recipe: Recipe) -> Recipe {
  :garden        => :glass
  :glass         => :sea
  :sea or :plain => :garden
}

pub table drawings_in(recipe: Recipe) -> List<Drawing> {
  :garden          => [:butterfly, :flower, :snail, :toadstool, :bird, :rabbit]
  :sea             => [:fish, :starfish, :crab, :boat, :whale, :jellyfish]
  :glass or :plain => []
}

// Paints a new tray's buffer, and gives it a start, so that there's something to see at once.
pub fn Recipe.prepare(self, edit tray: Tray, edit rng: Rng) -> List<Secret> {
  placed = drawings.hide(edit tray, drawings_in(self), edit rng)
  match self {
    :garden | :sea => give_away(edit tray, placed[1])
    :glass => {
      stained_glass.paint(edit tray)
      color_rose(edit tray)
    }
    :plain => return []
  }

  for _ in 0..90 { tray.spread() }
  placed.map(drawing => drawing.secret)
}

fn bloom(edit tray: Tray, liquid: Liquid, at: Vec2, radius: F32, strength: F32) {
  splash.pour(edit tray, liquid, Splash { at, radius, strength, petals: 5, turn: at.x })
}

// One drawing is shown in a bloom that's half pink and half green, and four small ones hint that
// there are more. They go on spreading for minutes, so they're weak enough to die out before they
// get round another drawing.
fn give_away(edit tray: Tray, drawing: Placed) {
  halo = Splash { at: drawing.center, radius: drawing.radius * 1.35, strength: 13_000 }
  halo.each_dose(tray.grid(), (index, at, dose) => {
    _ = tray.pour(index, if (at - halo.at).dot(vec2(3, 1)) < 0 { :acid } else { :alkali }, dose)
  })

  bloom(edit tray, :alkali, tray.size() * vec2(0.14, 0.52), 10, 7000)
  bloom(edit tray, :acid, tray.size() * vec2(0.7, 0.8), 11, 7000)
  bloom(edit tray, :acid, tray.size() * vec2(0.9, 0.47), 8, 7000)
  bloom(edit tray, :alkali, tray.size() * vec2(0.33, 0.83), 8, 7000)
}

// The rose's petals are pink, and its center and the panes between them are green.
fn color_rose(edit tray: Tray) {
  center = tray.size() / 2
  radius = stained_glass.radius_in(tray)
  bloom(edit tray, :alkali, center, radius * 0.22, strength: 55_000)
  for k in 0..16 {
    (liquid, reach) = if k % 2 == 0 {
      (Liquid.acid, radius * 0.54)
    } else {
      (Liquid.alkali, radius * 0.82)
    }

    bloom(
      edit tray,
      liquid,
      center + direction(F32(k) * math.tau / 16) * reach,
      radius * 0.22,
      strength: 55_000,
    )
  }
}
