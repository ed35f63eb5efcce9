// Making a hunt: the work that the browser keeps, and the controls for it.
import icons { Icon }
import shading
import storage
import widgets/dialog
import ./draft { Draft }
import ./grid { Point }
import ./hand { Hand }
import ./hunt { max_secrets, supply }
import ./layout
import ./link
import ./screen
import ./session
import ./steering { Move }
import ./world { step_seconds }

// The work is kept as a link's code. Another tab may be working on it too.
live saved = storage.slot("hunt in the making", "", on.outside_change: catch_up())

pub var work: Draft? = none
pub var hand = Hand(shading.Vec2.zero())

pub fn open() {
  if @work is none { @work = link.hunt_of(@saved.value).map(Draft.of) }

  // Until there's a stroke, the jelly takes the window's shape.
  kept = @work else empty_draft()
  if kept.has_stroke() { return show(kept) }

  var fresh = empty_draft()
  fresh.rename(kept.hunt.sketches[0].name)
  show(fresh)
}

fn empty_draft() -> Draft {
  (width, height) = layout.tray_shape(screen.size())
  Draft(width, height, u16(Random.below(65_536)))
}

// The hand is a new one, so a stroke that the last one left unfinished mustn't be joined to it.
fn show(take draft: Draft) {
  draft.abandon_stroke()
  @hand = Hand(draft.stencil.size() / 2)
  @hand.tool = :buffer
  @work = draft
  session.begin_making()
}

fn catch_up() {
  @work = none
  if session.activity is :making { open() }
}

fn change(make_change: fn(edit Draft)) {
  edit draft = @work else return
  make_change(edit draft)
  code = link.code_of(draft.hunt)
  if code != @saved.value { @saved.set(code) }
}

// A move is drawn at once, so that a button which is pressed before the next frame comes after it.
pub fn follow(move: Move) {
  size = (@work else return).stencil.size()
  was_pressed = @hand.is_pressed
  move.steer(edit @hand, screen.viewport_of(size))

  // A hand that only hovers leaves the work as it is, and saves nothing.
  if was_pressed or @hand.is_pressed {
    (cell, is_pressed) = (Point.under(@hand.at), @hand.is_pressed)
    change((edit draft) => draft.follow(cell, is_pressed))
  }
}

// This only moves the dropper's picture.
pub fn step() { _ = @hand.step(step_seconds) }

action start_over() {
  skip if running

  detail = "This wipes away all of your secrets, and their names."
  if await dialog.confirm("Start over?", detail, accept: "Wipe the jelly", is_destructive: true) {
    change((edit draft) => draft = empty_draft())
    open()
  }
}

pub view Label() {
  draft = @work else return

  <div class="label">
    <label>
      "Secret {draft.place() + 1} of {max_secrets}"
      <input
        aria-label="Name of secret {draft.place() + 1}"
        placeholder="Name it"
        dir="auto"
        autocomplete="off"
        value={draft.hunt.sketches[draft.place()].name}
        on.input={change((edit it) => it.rename(value))}
      />
    </label>
    <Gauge left={draft.buffer_left()}/>
  </div>
}

view Gauge(left: Int) {
  <div
    class="gauge"
    role="meter"
    aria-label="Buffer left"
    aria-valuemax={supply}
    aria-valuenow={left}
  >
    if left > 0 { "Buffer left" } else { "No buffer left" }
    <span><i style.width="{F64(left) * 100 / F64(supply)}%"></i></span>
  </div>
}

pub view Invitation() {
  if @work is some(draft) and not draft.has_stroke() {
    <p class="invitation">"Draw a secret for a friend to find."</p>
  }
}

pub view Tools() {
  draft = @work else return

  <div class="tools making" role="group" aria-label="Making a hunt">
    <button
      class="tool"
      disabled={not draft.has_stroke()}
      on.click={change((edit it) => it.undo())}
    >
      <Icon name={icons.undo_2}/>"Undo"
    </button>
    <button class="tool" on.click={start_over()}><Icon name={icons.eraser}/>"Start over"</button>
    <button
      class="tool"
      disabled={not draft.may_begin_secret()}
      on.click={change((edit it) => it.begin_secret())}
    >
      <Icon name={icons.plus}/>"Next secret"
    </button>
    <button
      class="tool hide"
      disabled={not draft.has_stroke()}
      on.click={if @work?.finished() is some(hunt) { session.hide(hunt) }}
    >
      <Icon name={icons.eye_off}/>"Hide them"
    </button>
  </div>
}
