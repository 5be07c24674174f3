// What the ship made of the load, with a list of every piece in it.
import fields
import extra/data_table
import widgets/dialog
import ./game
import ./rules/flight { Verdict, throws_a_flight }
import ./rules/junk { Kind }
import ./rules/load { Load }
import ./rules/orbits { Orbit }
import ./tokens { Portrait, Stars }
import ./words { dollars, kilograms, rpm }

table headline(verdict: Verdict) -> Str {
  :taken    => "Load delivered"
  :too_fast => "Too fast to take"
  :empty    => "An empty net"
}

pub view Report(verdict: Verdict, orbit: Orbit, pay: Int) {
  live stars = orbit.stars_for(pay)
  live next = if @stars > 0 { Orbit.all.get(Int(orbit) + 1) } else { none }

  <dialog.AlertDialog class="report" aria-label={headline(verdict)} on.close={game.show_menu()}>
    <div class="outcome">
      <h2>{headline(verdict)}</h2>
      <Stars count={@stars}/>
      <p id="pay" class.lost={pay == 0}>{dollars(pay)}</p>
      if game.is_new_record { <span class="badge success">"Your best yet"</span> }
      <p id="reason">{reason(verdict, orbit, game.flight.rig.spin(), @stars)}</p>
      if game.flight.throws_used > 0 {
        <p id="throws-used">"Throws used: {game.flight.throws_used} of {throws_a_flight}"</p>
      }
    </div>
    if verdict != :empty { <Manifest cargo={game.flight.rig.load}/> }
    <div class="choices">
      <button on.click={game.show_menu()}>"All orbits"</button>
      <button class.primary={@next is none} autofocus={@next is none} on.click={game.launch(orbit)}>
        "Fly again"
      </button>
      if @next is some(next) {
        <button class="primary" autofocus on.click={game.launch(next)}>"Next orbit"</button>
      }
    </div>
  </dialog.AlertDialog>
}

fn reason(verdict: Verdict, orbit: Orbit, spin: Int, stars: Int) -> Text {
  facts = "It was turning at {rpm(spin)}, and the limit is {rpm(orbit.spin_limit)}."
  match verdict {
    :empty => "Hold to open the net, and let go while it glows green."
    :too_fast => "{facts} Brake with heavy scrap, and start early: a big load is hard to slow."
    :taken if stars < orbit.goals.size =>
      "{facts} The next star is at {dollars(orbit.goals[stars])}."
    :taken => facts
  }
}

data Entry { number: Int, kind: Kind, name: Text, mass: Int, value: Int }
Entry is fields.Fields

fn entries_of(cargo: Load) -> List<Entry> {
  List.filled_by(cargo.pieces.size, number => {
    kind = cargo.pieces[number].kind
    Entry { number, kind, name: kind.label, mass: kind.mass, value: kind.value }
  })
}

view Manifest(cargo: Load) {
  live columns = [
    data_table.column("name", "Piece"),
    data_table.column("mass", "Mass", width: 56, numeric: true),
    data_table.column("value", "Value", width: 56, numeric: true),
  ]
  live table =
    data_table.table(entries_of(cargo), entry => "{entry.number}", @columns, is_paged: false)

  <data_table.Table table={@table} label="Pieces in the load" cards={false} class="manifest">
    view cell(entry, field) {
      match field {
        "name" => <span class="piece"><Portrait kind={entry.kind}/>{entry.name}</span>
        "mass" => "{kilograms(entry.mass)}"
        else => "{dollars(entry.value)}"
      }
    }
  </data_table.Table>
  <p id="totals">
    "{cargo.pieces.size.with_noun("piece", "pieces")} · {kilograms(cargo.mass)} · {dollars(cargo.value)}"
  </p>
}
