// The page: it steps the world 60 times a second, and draws it on each frame.
import browser
import gpu
import graphics
import shading { Vec2, vec2 }
import widgets/tooltips
import ./controls
import ./help
import ./input
import ./keys
import ./layout
import ./notes
import ./scene
import ./sharing { BrowserCopier, Copier }
import ./tray { Tray }
import ./world { World, step_seconds }

with Copier = BrowserCopier {}

// Once a tray is poured, only the world's step changes it, so the step's claims cover the whole
// page.
claim never uses Tray.new except [World.new, World.of_hunt]
claim never uses Tray.pour except [World.new, World.step]
claim never uses Tray.paint_buffer except [World.new, World.of_hunt, World.step]

// The page hears of a person's presses before it decides whether a tray is played out.
claim before controls.pass_to(_) { input.pass_to called }

var screen: HTMLCanvasElement? = none
var has_gpu: Bool? = none

// A browser may take its GPU away, as after a long sleep, and then have none for a while.
task find_gpu {
  loop {
    @has_gpu = await gpu.start()
    if @has_gpu == true {
      await gpu.lost()
      @has_gpu = none
    }

    await sleep(2s)
  }
}

fn size_of(canvas: HTMLCanvasElement) -> Vec2 {
  vec2(F32(max(canvas.client_width, 1)), F32(max(canvas.client_height, 1)))
}

fn fresh_world(window: Vec2) -> World {
  notes.start_over()
  if controls.activity is :hunting(opened) { return World.of_hunt(opened) }

  (width, height) = layout.tray_shape(window)
  var world = World.new(width, height, controls.recipe, u16(Random.below(65_536)))
  if controls.is_asked_for { world.give_player_a_turn() }
  world
}

// The world is kept on the CPU, so it outlasts a GPU that's taken away.
task play {
  run while @screen is some(canvas)
  restart on controls.tray_number

  var last_frame = await Window.next_frame(), unspent = step_seconds / 4
  var world = fresh_world(size_of(canvas))
  loop {
    now = await Window.next_frame()

    // Steps are all the same length. A hidden tab gets no frames, so the gap is limited.
    unspent = min(unspent + F32(now - last_frame) / 1000, 4.25 * step_seconds)
    last_frame = now

    // The world stands still while it can't be seen, and taps mustn't pile up for its return.
    if @has_gpu != true {
      input.ignore()
      continue
    }

    input.pass_to(edit world, size_of(canvas))
    controls.pass_to(edit world)
    while unspent >= step_seconds {
      world.step()
      unspent -= step_seconds
    }

    controls.take_from(world)
    notes.take_from(world, now)
    graphics.resize_to_display(canvas)
    scene.draw(world, canvas, size_of(canvas))
  }
}

view Page() {
  <main class="light" on.keydown={keys.press(event)}>
    <Tabletop/>
    <div class="veil" key={controls.tray_number}></div>
    <header class.hunting={controls.activity is :hunting(_)}>
      <h1>"Red Cabbage Garden"</h1>
      <notes.Secrets/>
      <sharing.CopyLink/>
    </header>
    if @has_gpu == false {
      <p class="alert">"This page needs WebGPU."</p>
    } else {
      <notes.Invitation/>
    }
    <notes.Celebration/>
    <sharing.Messages/>
    <footer>
      <controls.Tools/>
      <notes.Ledger/>
      <div class="extras">
        <controls.ChildSwitch/>
        <controls.FreshTray/>
        <help.Help/>
      </div>
    </footer>
    <tooltips.Tooltips/>
  </main>
}

view Tabletop() {
  <canvas
    role="application"
    tabindex="0"
    aria-label="A tray of purple cabbage jelly. Aim with the arrows, and hold Space to drip."
    on.mount={@screen = element}
    on.pointerdown={input.pointer_down(event)}
    on.pointermove={input.pointer_move(event)}
    on.pointerup={input.pointer_up(event)}
    on.pointercancel={input.pointer_leave(event)}
    on.pointerleave={input.pointer_leave(event)}
    on.keydown={input.key_down(event)}
    on.keyup={input.key_up(event)}
    on.blur={input.lose_focus()}
  ></canvas>
}
