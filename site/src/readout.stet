// The tester's reading, which floats beside its tip.
import shading { Vec2 }
import widgets/floating
import ./layout { Viewport }
import ./reading { Reading }
import ./world { World }

// It's above a finger, and to the left of the probe's handle.
const placement = floating.Placement { side: :top, align: :end, gap: 40 }

// `tip` is a place in the window, in CSS pixels.
data Shown { said: Reading, tip: Vec2 }

var shown: Shown? = none

pub fn take_from(world: World, viewport: Viewport) {
  tip = viewport.pixel_at(world.player.at)
  latest = world.reading().map(said => Shown { said, tip })
  if latest != @shown { @shown = latest }
}

pub fn hide() {
  if @shown is not none { @shown = none }
}

// The child may pour a fresh tray under a tester that's kept still, and no move would say where
// that is.
pub fn carry_over_to(edit world: World, viewport: Viewport) {
  if @shown is some(last) { world.player.aim(viewport.place_at(last.tip)) }
}

pub view Readout() {
  Shown { said, tip } = @shown else return

  <floating.Panel
    id="reading"
    anchor={:point(F64(tip.x), F64(tip.y))}
    placement={placement}
    popup_class="reading"
  >
    <span role="status">{said.written()}</span>
  </floating.Panel>
}
