// The keyboard. Space works the net, and the other keys are shortcuts.
import browser
import widgets/shortcuts { Command }
import ./game
import ./sound

pub type Action = brake | spin_up | call_ship | pause | restart | mute

pub const commands: List<Command<Action>> = [
  Command { id: Action.brake, label: "Throw a piece to brake", keys: "down" },
  Command { id: Action.spin_up, label: "Throw a piece to spin up", keys: "up" },
  Command { id: Action.call_ship, label: "Call the ship now", keys: "c" },
  Command { id: Action.pause, label: "Pause", keys: "escape" },
  Command { id: Action.restart, label: "Start over", keys: "r" },
  Command { id: Action.mute, label: "Sound on or off", keys: "m" },
]

var listener = shortcuts.Listener()

// Whether Space last went down in the report, where it works the buttons.
var is_space_for_report = false

// A dialog keeps keys from the rest of the page, and a tip that's showing keeps Escape. So Space
// and Escape are heard at the window, before either of those can have them.
pub fn listen() {
  window.on_keydown(event => if event.key == " " { space_down(event) }, capture: true)
  window.on_keyup(event => if event.key == " " { space_up(event) }, capture: true)
  window.on_keydown(event => if event.key == "Escape" { escape_down(event) }, capture: true)
}

// A browser would press the focused button with Space. During a flight it works only the net, and
// one that's still held from the flight mustn't answer a dialog.
fn space_down(event: KeyboardEvent) {
  if event.repeat {
    if game.screen == :flying or is_in_dialog(event) { event.prevent_default() }
    game.note_still_down(:space_bar)
  } else {
    @is_space_for_report = game.is_report_due
    if game.screen == :flying and not @is_space_for_report { event.prevent_default() }
    game.press(:space_bar)
  }
}

// It's as Space comes up that a browser clicks the button.
fn space_up(event: KeyboardEvent) {
  if game.screen == :flying and not @is_space_for_report { event.prevent_default() }
  game.release(:space_bar)
}

// A browser would close a dialog with Escape. Only a fresh press on the pause screen may do that.
fn escape_down(event: KeyboardEvent) {
  if event.repeat {
    if is_in_dialog(event) { event.prevent_default() }
  } else if game.screen == :flying {
    event.prevent_default()
    run(:pause)
  }
}

fn is_in_dialog(event: KeyboardEvent) -> Bool {
  event.target?.as<Element>()?.closest("dialog") is not none
}

// The other keys are heard in the page's markup, so a dialog keeps them from working.
pub fn run_shortcut(event: KeyEvent) {
  if game.screen != :flying or event.repeat { return }
  chosen = @listener.press(event, commands) else return
  event.prevent_default()
  run(chosen)
}

fn run(chosen: Action) {
  match chosen {
    :brake => game.throw(:brake)
    :spin_up => game.throw(:spin_up)
    :call_ship => game.call_ship()
    :pause => game.pause()
    :restart => game.restart()
    :mute => sound.toggle()
  }
}
