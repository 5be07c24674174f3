// A game in which a net on a whirling tether catches dead satellites.
import widgets/tooltips
import ./cockpit { Cockpit }
import ./game
import ./keys
import ./menu { Menu }
import ./pause { Pause }
import ./pointers
import ./report { Report }
import ./stage { Stage }

task pause_when_left {
  loop {
    await Window.wait_for(["blur", "visibilitychange"])
    game.look_away()
  }
}

view Page() {
  <main
    class="dark"
    on.mount={
      keys.listen()
      pointers.listen()
    }
    on.keydown={keys.run_shortcut(event)}
  >
    <Stage/>
    if game.screen == :menu { <Menu/> } else { <Cockpit/> }
    if game.screen == :paused { <Pause/> }
    if game.is_report_due and game.flight.ending is some(ending) {
      <Report verdict={ending.verdict} orbit={game.flight.orbit} pay={game.flight.pay()}/>
    }
    <tooltips.Tooltips/>
  </main>
}
