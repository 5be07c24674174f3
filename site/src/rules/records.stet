// The best pay that a player has had from each orbit.
import json { Json }
import ./orbits { Orbit }

pub data Records { by_orbit: Map<Text, Int> = Map() }
pub Records is Json

pub fn Records.best(self, orbit: Orbit) -> Int { @by_orbit.get(orbit.name) else 0 }

pub fn Records.note(edit self, orbit: Orbit, pay: Int) {
  claim @best(orbit) == max(old @best(orbit), pay)
  claim every other: Orbit { other == orbit or @best(other) == (old self).best(other) }

  // Nothing that's saved is dropped or lowered, even for an orbit that this version doesn't have.
  claim every name, best in old @by_orbit { @by_orbit.get(name) is some(kept) and kept >= best }

  if pay > @best(orbit) { @by_orbit[orbit.name] = pay }
}

// The first orbit that has no star yet.
pub fn Records.next_orbit(self) -> Orbit {
  Orbit.all.first_where(orbit => orbit.stars_for(@best(orbit)) == 0) else Orbit.uncharted
}
