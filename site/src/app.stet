// A game in which a net on a whirling tether catches dead satellites.
import widgets/tooltips
import ./cockpit { Cockpit }
import ./game
import ./keys { key_down, key_up, listen_for_escape, track_presses }
import ./menu { Menu }
import ./pause { Pause }
import ./pointers { click_for_second_fingers }
import ./report { Report }
import ./stage { Stage }

// A key that's let go in another window is never reported, and nobody wants to lose a flight while
// they're looking away.
task pause_when_left {
  loop {
    await Window.wait_for(["blur", "visibilitychange"])
    game.pause()
    game.forget_presses()
  }
}

view Page() {
  <main
    class="dark"
    on.mount={
      listen_for_escape()
      track_presses()
      click_for_second_fingers()
    }
    on.keydown={key_down(event)}
    on.keyup={key_up(event)}
  >
    <Stage/>
    if game.screen == :menu { <Menu/> } else { <Cockpit/> }
    if game.screen == :paused { <Pause/> }
    if game.is_report_due and game.flight.ending is some(ending) {
      <Report verdict={ending.verdict} orbit={game.flight.orbit} pay={game.flight.pay()}/>
    }
    <tooltips.Tooltips/>
  </main>
}
