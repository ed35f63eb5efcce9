// The kinds of fresh tray, and what's in each to begin with.
import random { Rng }
import shading { vec2 }
import ./secrets { Drawing, Secret }
import ./splash { Splash }
import ./tray { Tray }

pub table Recipe | label: Str {
  garden         | "Secret garden"
  plain          | "Plain jelly"
}

pub fn Recipe.prepare(self, edit tray: Tray, edit rng: Rng) -> List<Secret> {
  if self == :plain { return [] }

  hidden = secrets.hide(edit tray, Drawing.all, edit rng)
  bloom = Splash { at: tray.size() * vec2(0.4, 0.5), radius: 22, strength: 50_000, petals: 5 }
  splash.pour(edit tray, :acid, bloom)
  splash.pour(edit tray, :alkali, Splash { ..bloom, at: tray.size() * vec2(0.6, 0.5) })
  hidden
}
