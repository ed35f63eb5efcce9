// A browser only takes a touch for a tap if no other finger is down, so a resting thumb would put
// every button out of reach.
import browser
import ./input

// A finger that stays on a button for longer than this is resting there.
const longest_tap = 600ms

// When each finger that's down landed.
var landings = Map<Int, MonotonicTime>()

pub fn listen_in(page: HTMLElement) {
  page.on_touchstart(
    event => for touch in event.changed_touches { @landings[touch.identifier] = Clock.monotonic() },
    passive: true,
  )
  page.on_touchend(event => for touch in event.changed_touches { lift(touch, event) })
}

fn lift(touch: Touch, event: TouchEvent) {
  landed = @landings.swap_remove(touch.identifier) else return

  // A touch that has scrolled something is no tap, and its end can't be canceled.
  if not event.cancelable { return }

  control = control_under(touch) else {
    // A palm that brushes the heading would take the focus, and that would end the stroke.
    if input.is_at_work() { event.prevent_default() }
    return
  }

  if event.touches.is_empty() { return }

  // This keeps a browser that would click the control too from doing so.
  event.prevent_default()
  if Clock.monotonic() - landed <= longest_tap
      and not input.is_at_work()
      and control.contains(document.element_from_point(touch.client_x, touch.client_y)) {
    press(control)
  }
}

fn control_under(touch: Touch) -> HTMLElement? {
  part = try touch.target.as<Element>()
  (try part.closest("button, input")).as<HTMLElement>()
}

action press(control: HTMLElement) {
  overlap if running

  control.focus()
  await control.click()
}
