// The pause screen, which is also the help.
import widgets/dialog
import widgets/shortcuts
import ./game
import ./keys { commands }
import ./menu { Lessons }

pub view Pause() {
  <dialog.Dialog class="pause" aria-label="Paused" on.close={game.resume()}>
    <div class="stack">
      <h2>"Paused in {game.flight.orbit.title}"</h2>
      <Lessons/>
      <p class="muted">
        "The strip along the bottom shows the pieces that will fit in the net. Let go as one crosses the line. "
        "A piece's tag gives its value, and about how many rpm it would add or take away. "
        <span class="wide-only">
          "A throw takes the piece that's worth least for its mass, and its button shows the spin that it would leave."
        </span>
      </p>
      <div class="wide-only">
        <h3>"Keys while you fly"</h3>
        <shortcuts.Sheet commands={commands}/>
      </div>
    </div>
    <div class="choices">
      <button on.click={game.show_menu()}>"All orbits"</button>
      <button on.click={game.launch(game.flight.orbit)}>"Start over"</button>
      <button class="primary" autofocus on.click={game.resume()}>"Resume"</button>
    </div>
  </dialog.Dialog>
}
