// Fingers and mouse buttons that are down at the same time, which a browser reports in odd ways.
import browser

// Only the first mouse button to go down makes a pointerdown, and only the last to come up makes a
// pointerup. The others each make a pointermove that names the button. A finger counts as the left.
pub fn is_left_press(event: MouseEvent) -> Bool { event.button == 0 and event.buttons & 1 == 1 }
pub fn is_left_release(event: MouseEvent) -> Bool { event.button >= 0 and event.buttons & 1 == 0 }

// Whether two fingers have been down together since the screen was last untouched.
var is_screen_shared = false

// A browser makes no click for a finger that has shared the screen with another, so this makes one.
pub fn click_for_second_fingers() {
  window.on_pointerdown(event => {
    if event.pointer_type == "touch" { @is_screen_shared = not event.is_primary }
  }, capture: true)

  window.on_pointerup(event => {
    if event.pointer_type != "touch" or not @is_screen_shared { return }

    // A finger's events all go to the element that it came down on.
    button = event.target?.as<Element>()?.closest("button:enabled") else return
    if button.contains(document.element_from_point(event.client_x, event.client_y)) {
      click(button)
    }
  }, capture: true)
}

// The click has a count, so that a throw button knows that a pointer made it.
action click(button: Element) {
  overlap if running

  _ = await button.dispatch_event(MouseEvent("click", detail: 1, bubbles: true, cancelable: true))
}
