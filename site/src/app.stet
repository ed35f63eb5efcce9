// The page: it steps the world 60 times a second, and draws it on each frame.
import browser
import graphics
import widgets/dialog
import widgets/tooltips
import ./controls
import ./help
import ./input
import ./keys
import ./layout
import ./making
import ./notes
import ./readout
import ./scene
import ./screen
import ./sharing { BrowserCopier, Copier }
import ./taps
import ./tray { Tray }
import ./world { World, step_seconds }

with Copier = BrowserCopier {}

// Once a tray is poured, only the world's step changes it, so the step's claims cover the whole
// page.
claim never uses Tray.new except [World.new, World.of_hunt]
claim never uses Tray.pour except [World.new, World.step]
claim never uses Tray.paint_buffer except [World.new, World.of_hunt, World.step]

// The page hears of a person's presses before it decides whether a tray is played out.
claim before controls.pass_to(_) { input.pass_to called }

fn fresh_world() -> World {
  notes.start_over()
  if controls.activity is :hunting(opened) { return World.of_hunt(opened) }
  if controls.is_making and making.work is some(draft) {
    return World.new(draft.hunt.width, draft.hunt.height, :plain, draft.hunt.seed)
  }

  (width, height) = layout.tray_shape(screen.size())
  var world = World.new(width, height, controls.recipe, u16(Random.below(65_536)))
  if controls.is_asked_for { world.give_player_a_turn() }
  world
}

// The world is kept on the CPU, so it outlasts a GPU that's taken away.
task play {
  run while screen.canvas is some(canvas)
  restart on controls.tray_number

  var last_frame = await Window.next_frame(), unspent = step_seconds / 4
  var world = fresh_world()
  readout.carry_over_to(edit world, screen.viewport_of(world.tray.size()))
  loop {
    now = await Window.next_frame()

    // Steps are all the same length. A hidden tab gets no frames, so the gap is limited.
    unspent = min(unspent + F32(now - last_frame) / 1000, 4.25 * step_seconds)
    last_frame = now

    // The world stands still while it can't be seen, and taps mustn't pile up for its return.
    if screen.has_gpu != true {
      input.ignore()
      readout.hide()
      continue
    }

    viewport = screen.viewport_of(world.tray.size())
    input.pass_to(edit world, viewport)
    controls.pass_to(edit world)
    while unspent >= step_seconds {
      if controls.is_making { making.step() } else { world.step() }
      unspent -= step_seconds
    }

    controls.take_from(world)
    notes.take_from(world, now)
    graphics.resize_to_display(canvas)

    // A hunt is made over plain jelly, which takes no steps and is only there to be drawn.
    if controls.is_making and making.work is some(draft) {
      world.player = making.hand
      scene.draw(world, draft.stencil, canvas, viewport)
    } else {
      scene.draw(world, none, canvas, viewport)
    }

    readout.take_from(world, viewport)
  }
}

view Page() {
  <main class="light" on.mount={taps.listen_in(element)} on.keydown={keys.press(event)}>
    <Tabletop/>
    <div class="veil" key={controls.tray_number}></div>
    <header class.hunting={controls.activity is :hunting(_)}>
      <h1>"Red Cabbage Garden"</h1>
      if controls.is_making { <making.Label/> } else { <notes.Secrets/> }
      <sharing.CopyLink/>
    </header>
    if screen.has_gpu == false {
      <p class="alert">"This page needs WebGPU."</p>
    } else if controls.is_making {
      <making.Invitation/>
    } else {
      <notes.Invitation/>
    }
    <readout.Readout/>
    <notes.Celebration/>
    <sharing.Messages/>
    <footer>
      if controls.is_making { <making.Tools/> } else { <controls.Tools/> }
      <notes.Ledger/>
      <div class="extras">
        <controls.ChildSwitch/>
        <controls.FreshTray/>
        <help.Help/>
      </div>
    </footer>
    <dialog.ConfirmDialog/>
    <tooltips.Tooltips/>
  </main>
}

view Tabletop() {
  <canvas
    role="application"
    tabindex="0"
    aria-label="A tray of purple cabbage jelly. Aim with the arrows, and hold Space to {if controls.is_making { "draw" } else { "drip" }}."
    on.mount={screen.mount(element)}
    on.pointerdown={input.pointer_down(event)}
    on.pointermove={input.pointer_move(event)}
    on.pointerup={input.pointer_up(event)}
    on.pointercancel={input.pointer_leave(event)}
    on.pointerleave={input.pointer_leave(event)}
    on.keydown={input.key_down(event)}
    on.keyup={input.key_up(event)}
    on.blur={input.lose_focus()}
  ></canvas>
}
