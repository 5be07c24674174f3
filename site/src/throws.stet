// The two buttons that throw a piece, and what they would throw.
import browser
import icons { Icon }
import ./game
import ./pointers
import ./rules/rig { Aim }
import ./tokens { Portrait }
import ./words { dollars, tenths }

pub view Throws() {
  <section class="throws" aria-label="Throws">
    <ThrowButton aim={:brake}/>
    <p id="next-throw">
      if game.flight.next_to_throw() is some(piece) {
        <span role="img" aria-label={piece.kind.label}><Portrait kind={piece.kind}/></span>
        <b id="next-value">{dollars(piece.kind.value)}</b>
      }
      <span id="throws-left">"{game.flight.throws_left().with_noun("throw", "throws")} left"</span>
    </p>
    <ThrowButton aim={:spin_up}/>
  </section>
}

view ThrowButton(aim: Aim) {
  <button
    id={aim.name}
    class="plain"
    class.slower={game.flight.would_slow(aim)}
    aria-label={aim.label}
    aria-describedby="after-{aim.name}"
    disabled={not game.can_throw}
    on.mount={pointers.listen_to_throw_button(element, aim)}
    // A click that no pointer made is from a screen reader, or from Enter, which repeats if held.
    on.click={if event.click_count == 0 { game.throw(aim) }}
    on.keydown.enter={if event.repeat { event.prevent_default() }}
  >
    <span>
      <Icon name={if aim == :brake { icons.arrow_down } else { icons.arrow_up }}/>{aim.label}
    </span>
    <b id="after-{aim.name}">
      if game.flight.spin_after(aim) is some(spin) { {tenths(spin)} } else { "–" }
    </b>
  </button>
}
