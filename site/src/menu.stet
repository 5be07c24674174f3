// The first screen. A pilot plays behind it.
import icons { Icon }
import ./game
import ./rules/orbits { Orbit }
import ./tokens { Portrait, Stars }
import ./words { dollars, rpm }

pub view Menu() {
  live next = game.records.value.next_orbit()

  <div class="welcome">
    <h1>"The " <span>"Lopsided"</span> " Space Net"</h1>
    <p>
      "Catch dead satellites in a whirling net. Every catch shifts your balance, and changes the beat of the next."
    </p>
    <Lessons/>
    <button class="primary" autofocus on.click={game.launch(@next)}>
      <Icon name={icons.rocket}/>"Launch into {@next.title}"
    </button>
    <ol class="orbits" aria-label="Orbits">
      for orbit in Orbit.all {
        <li><OrbitButton orbit={orbit} best={game.records.value.best(orbit)}/></li>
      }
    </ol>
  </div>
}

view OrbitButton(orbit: Orbit, best: Int) {
  <button class="plain orbit-{orbit.name}" on.click={game.launch(orbit)}>
    <b>{orbit.title}</b>
    <Stars count={orbit.stars_for(best)}/>
    <small>
      if best > 0 {
        "Best {dollars(best)}"
      } else {
        "{orbit.seconds} s · limit {rpm(orbit.spin_limit)}"
      }
    </small>
  </button>
}

pub view Lessons() {
  <ul class="lessons">
    <li>
      <Portrait kind={:dish}/>
      <p>
        <b>"Hold"</b>
        " Space or the screen to open the net. "
        <b>"Let go"</b>
        " when a piece is wholly inside."
      </p>
    </li>
    <li>
      <Portrait kind={:relay}/>
      <p>
        "Satellites pay best, but most have flywheels that "
        <b class="faster">"▲ speed you up"</b>"."
      </p>
    </li>
    <li>
      <Portrait kind={:booster}/>
      <p>
        "Heavy scrap "
        <b class="slower">"▼ slows you down"</b>
        ". The ship won't take a load that spins over its limit."
      </p>
    </li>
    <li>
      <Portrait kind={:tank}/>
      <p>
        <b>"Brake ↓"</b>
        " or "
        <b>"Spin up ↑"</b>
        " throws a piece back out to change your spin. You have three throws."
      </p>
    </li>
  </ul>
}
