// The tester's reading, which floats beside its tip.
import shading { Vec2 }
import widgets/floating
import ./input { Move }
import ./layout
import ./reading { Reading }
import ./world { World }

// It's above a finger, and to the left of the probe's handle.
const placement = floating.Placement { side: :top, align: :end, gap: 40 }

// `tip` is a place in the window, in CSS pixels.
data Shown { said: Reading, tip: Vec2 }

var shown: Shown? = none

pub fn take_from(world: World, window: Vec2) {
  camera = layout.camera(window, world.tray.size())
  tip = (world.player.at - camera.top_left) / camera.size * window
  latest = world.reading().map(said => Shown { said, tip })
  if latest != @shown { @shown = latest }
}

pub fn hide() { @shown = none }

// The child may pour a fresh tray under a tester that's kept still, and no move would say where
// that is.
pub fn carry_over_to(edit world: World, window: Vec2) {
  if @shown is some(last) {
    Move.aim(last.tip).steer(edit world.player, window, world.tray.size())
  }
}

pub view Readout() {
  Shown { said, tip } = @shown else return

  <floating.Panel
    id="reading"
    anchor={:point(F64(tip.x), F64(tip.y))}
    placement={placement}
    popup_class="reading"
  >
    <span role="status">{said.written()}</span>
  </floating.Panel>
}
