// The mouse and fingers. On the sky they work the net, and elsewhere they press buttons.
import browser
import ./game
import ./rules/rig { Aim }

// Whether two fingers have been down together since the screen was last untouched.
var is_screen_shared = false

// Only the first mouse button to go down makes a pointerdown, and only the last to come up makes a
// pointerup. The others each make a pointermove that names the button. A finger counts as the left.
fn is_left_press(event: MouseEvent) -> Bool { event.button == 0 and event.buttons & 1 == 1 }
fn is_left_release(event: MouseEvent) -> Bool { event.button >= 0 and event.buttons & 1 == 0 }

// A dialog keeps pointers from the rest of the page, so the end of a press is heard at the window.
pub fn listen() {
  window.on_pointerup(event => release_if_lifted(event), capture: true)
  window.on_pointermove(event => release_if_lifted(event), capture: true)
  window.on_pointercancel(event => game.lose(:pointer(event.pointer_id)), capture: true)

  window.on_pointerdown(event => note_second_finger(event), capture: true)
  window.on_pointerup(event => click_for_shared_finger(event), capture: true)
}

fn release_if_lifted(event: browser.PointerEvent) {
  if is_left_release(event) { game.release(:pointer(event.pointer_id)) }
}

// Handlers in the markup would have the canvas capture the mouse for any button.
pub fn listen_to_sky(canvas: HTMLCanvasElement) {
  canvas.on_pointerdown(event => follow_on_sky(canvas, event))
  canvas.on_pointermove(event => follow_on_sky(canvas, event))

  // A tap's click would go to any button that has come up or been enabled under the finger.
  canvas.on_touchend(event => event.prevent_default())

  // The right button or a long touch would bring up the browser's menu.
  canvas.on_contextmenu(event => event.prevent_default())
}

// The canvas captures a pointer that's holding the net, so that no button hears from it. A browser
// would only end that once all of the mouse's buttons were up.
fn follow_on_sky(canvas: HTMLCanvasElement, event: browser.PointerEvent) {
  if is_left_press(event) {
    game.press(:pointer(event.pointer_id))
    canvas.set_pointer_capture(event.pointer_id)
  } else if is_left_release(event) {
    canvas.release_pointer_capture(event.pointer_id)
  }
}

// A pointer throws as it goes down, and not with its click.
pub fn listen_to_throw_button(button: HTMLElement, aim: Aim) {
  button.on_pointerdown(event => throw_if_pressed(event, aim))
  button.on_pointermove(event => throw_if_pressed(event, aim))

  // The focus is left alone, since a button that's disabled while it has that may swallow keys.
  button.on_mousedown(event => event.prevent_default())
  button.on_contextmenu(event => event.prevent_default())
}

// A disabled button hears pointers too.
fn throw_if_pressed(event: MouseEvent, aim: Aim) {
  if is_left_press(event) and game.can_throw { game.throw(aim) }
}

fn note_second_finger(event: browser.PointerEvent) {
  if event.pointer_type == "touch" { @is_screen_shared = not event.is_primary }
}

// A browser makes no click for a finger that has shared the screen with another, so this makes one.
fn click_for_shared_finger(event: browser.PointerEvent) {
  if event.pointer_type != "touch" or not @is_screen_shared { return }

  // A finger's events all go to the element that it came down on.
  button = event.target?.as<Element>()?.closest("button:enabled") else return
  if button.contains(document.element_from_point(event.client_x, event.client_y)) { click(button) }
}

// The click has a count, so that a throw button knows that a pointer made it.
action click(button: Element) {
  overlap if running

  _ = await button.dispatch_event(MouseEvent("click", detail: 1, bubbles: true, cancelable: true))
}
