// The keyboard. Space works the net, and the other keys are shortcuts.
import browser
import widgets/shortcuts { Command }
import ./game
import ./pointers { is_left_release }
import ./sound

pub type Action = brake | spin_up | call_ship | pause | restart | mute

pub const commands: List<Command<Action>> = [
  Command { id: Action.brake, label: "Throw a piece to brake", keys: "down" },
  Command { id: Action.spin_up, label: "Throw a piece to spin up", keys: "up" },
  Command { id: Action.call_ship, label: "Call the ship now", keys: "c" },
  Command { id: Action.pause, label: "Pause", keys: "escape" },
  Command { id: Action.restart, label: "Start over", keys: "r" },
  Command { id: Action.mute, label: "Sound on or off", keys: "m" },
]

var listener = shortcuts.Listener()

// Whether the report was up when Space last went down. Only then may that press work its buttons.
var is_space_for_report = false

pub fn key_down(event: KeyEvent) {
  if game.screen != :flying { return }
  if event.key == " " {
    event.prevent_default()
    if not event.repeat { game.hold(:space_bar) }
  } else if not event.repeat and @listener.press(event, commands) is some(chosen) {
    event.prevent_default()
    run(chosen)
  }
}

pub fn key_up(event: KeyEvent) {
  if game.screen != :flying or event.key != " " { return }
  if not @is_space_for_report { event.prevent_default() }
  game.release(:space_bar)
}

// A tip that's showing keeps Escape from `key_down`, so this hears that key before the tip can.
pub fn listen_for_escape() {
  window.on_keydown(event => {
    if game.screen != :flying or event.key != "Escape" or event.repeat { return }
    event.prevent_default()
    run(:pause)
  }, capture: true)
}

// A dialog keeps keys and pointers from the rest of the page, so these are heard at the window.
pub fn track_presses() {
  window.on_keydown(event => {
    if event.key != " " { return }
    game.note_press(:space_bar)
    if not event.repeat { @is_space_for_report = game.is_report_due }
  }, capture: true)

  window.on_keyup(event => if event.key == " " { game.note_release(:space_bar) }, capture: true)
  window.on_pointerup(event => game.note_release(:pointer(event.pointer_id)), capture: true)
  window.on_pointermove(event => {
    if is_left_release(event) { game.note_release(:pointer(event.pointer_id)) }
  }, capture: true)

  window.on_pointercancel(event => game.note_release(:pointer(event.pointer_id)), capture: true)
}

// A key may still be held from the flight when a dialog comes up, and mustn't answer it.
pub fn ignore_held_key(event: KeyEvent) {
  if event.repeat and event.key is " " | "Escape" { event.prevent_default() }
}

fn run(chosen: Action) {
  match chosen {
    :brake => game.throw(:brake)
    :spin_up => game.throw(:spin_up)
    :call_ship => game.hand_over()
    :pause => game.pause()
    :restart => game.restart()
    :mute => sound.toggle()
  }
}
