// The page. It steps the world 60 times a second and draws it on each frame, or else it draws the
// hunt that's being made.
import browser
import widgets/dialog
import widgets/tooltips
import ./controls
import ./grain
import ./help
import ./input
import ./keys
import ./making
import ./notes
import ./pace { Pace }
import ./readout
import ./scene
import ./screen
import ./session
import ./sharing { BrowserCopier, Copier }
import ./taps
import ./tray { Tray }
import ./world { World }

with Copier = BrowserCopier {}

// Once a tray is poured, only the world's step changes it, so the step's claims cover the whole
// page.
claim never uses Tray.new except [World.new, World.of_hunt]
claim never uses Tray.pour except [World.new, World.step]
claim never uses Tray.paint_buffer except [World.new, World.of_hunt, World.step]

// The page hears of a person's presses before it decides whether a tray is played out.
claim before session.pass_to(_) { input.pass_to called }

// The world is kept on the CPU, so it outlasts a GPU that's taken away.
task play {
  run while screen.canvas is some(canvas) and not session.is_making
  restart on session.tray_number

  var pace = Pace(await Window.next_frame())
  notes.start_over()
  var world = session.fresh_world(screen.size())
  readout.carry_over_to(edit world, screen.viewport_of(world.tray.size()))
  loop {
    await next_seen_frame(edit pace)
    viewport = screen.viewport_of(world.tray.size())
    input.pass_to(edit world, viewport)
    session.pass_to(edit world)
    pace.spend(() => world.step())
    session.take_from(world)
    notes.take_from(world, pace.now)
    scene.draw_world(world, canvas, viewport)
    readout.take_from(world, viewport)
  }
}

// There's no world while a hunt is being made. Its strokes are drawn over empty jelly.
task make_hunt {
  run while screen.canvas is some(canvas) and session.is_making
  restart on session.tray_number

  var pace = Pace(await Window.next_frame())
  notes.start_over()
  shown = making.work else panic("a hunt is being made")
  veins = grain.veins_of(shown.stencil.grid(), shown.hunt.seed)
  loop {
    await next_seen_frame(edit pace)
    draft = making.work else panic("a hunt is being made")
    viewport = screen.viewport_of(draft.stencil.size())
    _ = input.take_moves(viewport)  // Any that are waiting were meant for the last tray.
    pace.spend(() => making.step())
    notes.show_empty_jelly()
    scene.draw_draft(draft.stencil, veins, making.hand, canvas, viewport)
    readout.hide()
  }
}

// Everything stands still while it can't be seen, and taps mustn't pile up for its return.
fn next_seen_frame(edit pace: Pace) {
  loop {
    pace.advance_to(await Window.next_frame())
    if screen.has_gpu == true { return }
    input.ignore()
    readout.hide()
  }
}

view Page() {
  <main class="light" on.mount={taps.listen_in(element)} on.keydown={keys.press(event)}>
    <Tabletop/>
    <div class="veil" key={session.tray_number}></div>
    <header class.hunting={session.activity is :hunting(_)}>
      <h1>"Red Cabbage Garden"</h1>
      if session.is_making { <making.Label/> } else { <notes.Secrets/> }
      <sharing.CopyLink/>
    </header>
    if screen.has_gpu == false {
      <p class="alert">"This page needs WebGPU."</p>
    } else if session.is_making {
      <making.Invitation/>
    } else {
      <notes.Invitation/>
    }
    <readout.Readout/>
    <notes.Celebration/>
    <sharing.Messages/>
    <footer>
      if session.is_making { <making.Tools/> } else { <controls.Tools/> }
      <notes.Ledger/>
      <div class="extras">
        <controls.ChildSwitch/>
        <controls.FreshTray/>
        <help.Help/>
      </div>
    </footer>
    <dialog.ConfirmDialog/>
    <tooltips.Tooltips/>
  </main>
}

view Tabletop() {
  <canvas
    role="application"
    tabindex="0"
    aria-label="A tray of purple cabbage jelly. Aim with the arrows, and hold Space to {if session.is_making { "draw" } else { "drip" }}."
    on.mount={screen.mount(element)}
    on.pointerdown={input.pointer_down(event)}
    on.pointermove={input.pointer_move(event)}
    on.pointerup={input.pointer_up(event)}
    on.pointercancel={input.pointer_leave(event)}
    on.pointerleave={input.pointer_leave(event)}
    on.keydown={input.key_down(event)}
    on.keyup={input.key_up(event)}
    on.blur={input.lose_focus()}
  ></canvas>
}
