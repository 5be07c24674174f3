// A game in which a net on a whirling tether catches dead satellites.
import ./cockpit { Cockpit }
import ./game
import ./menu { Menu }
import ./report { Report }
import ./stage { Stage }

view Page() {
  <main class="dark" on.keydown={key_down(event)} on.keyup={key_up(event)}>
    <Stage/>
    if game.screen == :menu { <Menu/> } else { <Cockpit/> }
    if game.is_report_due {
      <Report verdict={game.flight.verdict()} orbit={game.flight.orbit} pay={game.flight.pay()}/>
    }
  </main>
}

fn key_down(event: KeyEvent) {
  if event.key != " " or game.screen != :flying { return }
  event.prevent_default()
  if not event.repeat { game.hold(:space_bar) }
}

fn key_up(event: KeyEvent) {
  if event.key != " " or game.screen != :flying { return }
  event.prevent_default()
  game.release(:space_bar)
}
