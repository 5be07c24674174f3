// The instruments that lie over the sky during a flight.
import icons { Icon }
import ./dial { Dial }
import ./game
import ./rules/load { Load }
import ./rules/orbits { Orbit }
import ./rules/stars { star_for }
import ./sound
import ./throws { Throws }
import ./tokens { Portrait }
import ./words { advice, countdown, dollars, is_urgent, kilograms, longest_advice }

const fixed_places = ["#spin-panel", "#brake", "#next-throw", "#spin_up", "#status-place"]

// The status line and the Load panel change size during a flight. Each has a place that's kept for
// it at its largest, so that a rig that stays out of those needn't move.
pub const reserved_places = fixed_places[..] + ["#load-place"]

// A tag may use the sky that the Load panel hasn't grown into yet.
pub const covered_places = fixed_places[..] + ["#load-panel"]

pub view Cockpit() {
  <div class="cockpit">
    <SpinPanel/>
    <Throws/>
    <div id="status-place" data-longest={longest_advice}>
      <p id="advice" role="status" class.urgent={is_urgent(game.flight)}>
        {advice(game.flight, game.shuttings.last())}
      </p>
    </div>
    <div id="load-place"><LoadPanel cargo={game.flight.rig.load} orbit={game.flight.orbit}/></div>
  </div>
}

view SpinPanel() {
  live next_spin = game.flight.rig.spin_with(game.flight.inside(), game.flight.time)

  <section id="spin-panel" class="panel" aria-label="Spin">
    <header>
      <div>
        <h2>"Ship arrives"</h2>
        <p class="figure" role="timer" class.urgent={is_urgent(game.flight)}>
          {countdown(game.flight.time_left())}
        </p>
      </div>
      <Switches/>
    </header>
    <Dial
      spin={game.flight.rig.spin()}
      limit={game.flight.orbit.spin_limit}
      is_over={game.flight.is_too_fast()}
      next={@next_spin}
    />
  </section>
}

view Switches() {
  live sound_label = if sound.is_muted.value { "Unmute" } else { "Mute" }

  <div class="switches">
    <button
      class="ghost icon"
      aria-label={@sound_label}
      data-tip="Sound"
      data-tip-keys="M"
      on.click={sound.toggle()}
    >
      <Icon name={if sound.is_muted.value { icons.volume_x } else { icons.volume_2 }}/>
    </button>
    <button
      class="ghost icon"
      aria-label="Pause"
      data-tip="Pause"
      data-tip-keys="Esc"
      on.click={game.pause()}
    >
      <Icon name={icons.pause}/>
    </button>
  </div>
}

view LoadPanel(cargo: Load, orbit: Orbit) {
  <section id="load-panel" class="panel load" aria-label="Load">
    <header>
      <div><h2>"Load"</h2><p id="value" class="figure">{dollars(cargo.value)}</p></div>
      <p id="mass">{kilograms(cargo.mass)}</p>
    </header>
    <ol class="goals" aria-label="Goals">
      for index, goal in orbit.goals key index {
        star = star_for(game.flight, goal)
        <li class.met={star == :gold} class.too-fast={star == :too_fast}>
          <Icon name={icons.star}/>{dollars(goal)}
        </li>
      }
    </ol>
    <button class="primary" disabled={not game.flight.can_call_ship()} on.click={game.call_ship()}>
      "Call the ship now"
    </button>
    <ul id="pieces" aria-label="Pieces in the net">
      for group in cargo.groups() key group.kind {
        <li>
          <Portrait kind={group.kind}/>
          <span>
            {group.kind.label} if group.count > 1 { " ×{group.count}" }
          </span>
          <small>{kilograms(group.mass)}</small>
        </li>
      }
      if cargo.pieces.is_empty() { <li class="muted">"The net is empty."</li> }
    </ul>
  </section>
}
