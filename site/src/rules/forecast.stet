// Looks ahead for the moments when a piece will fit inside the open net. They're the beats that the
// player plays to, and every catch changes them.
import ./flight { Flight }
import ./junk { Piece }
import ./net { Mouth, cooldown, full_radius }
import ./rig { Rig }

pub const look_ahead = 5000

// Looking back as well keeps a chance's beat in place while that chance is under way.
const look_back = 1500
const step = 20
const shelf_life = 400

// A piece that only grazes the net isn't worth announcing. That's one that's inside for less than
// this time, and by less than this depth.
const graze_time = 140
const graze_depth = 1000

// The piece fits between `from` and `until`, and catching it on the beat would leave this `spin`.
pub data Chance { piece: Piece, from: Int, until: Int, spin: Int }

pub fn Chance.beat(self) -> Int { (@from + @until) / 2 }

pub type Forecast { pub readonly chances: List<Chance>, made_at: Int, pieces_held: Int }

pub fn Forecast.new(flight: Flight) -> Forecast {
  first = flight.time / step * step - look_back
  last = min(flight.time + look_ahead + shelf_life, flight.deadline() - 1)
  var sweep = List<(Int, Mouth)>()
  for time in first..=last by step {
    sweep.push((time, Mouth { center: flight.rig.net_position(time), radius: full_radius }))
  }

  var chances = flight.junk.flat_map(piece => chances_at(piece, flight.rig, sweep))
  chances.retain(chance => chance.until >= flight.time)
  chances.sort_by(chance => chance.beat())
  Forecast { chances, made_at: flight.time, pieces_held: flight.rig.load.pieces.size }
}

pub fn Forecast.follow(edit self, flight: Flight) {
  is_stale = flight.time - @made_at >= shelf_life or flight.rig.load.pieces.size != @pieces_held
  if is_stale { self = Forecast(flight) }
  @chances.retain(chance => chance.until >= flight.time and flight.ending is none)
}

fn chances_at(piece: Piece, rig: Rig, sweep: [(Int, Mouth)]) -> List<Chance> {
  var chances = List<Chance>(), from: Int? = none
  for index, (time, mouth) in sweep {
    // A thrown piece starts in the net's middle, but it's gone before the net can open again.
    if piece.was_thrown and time < piece.since + cooldown { continue }
    if index + 1 < sweep.size and mouth.surrounds(piece, time) {
      from = from else time
    } else if from.take() is some(start) and not is_graze(piece, rig, start, time - step) {
      until = time - step
      spin = rig.spin_with([piece], (start + until) / 2)
      chances.push(Chance { piece, from: start, until, spin })
    }
  }

  chances
}

fn is_graze(piece: Piece, rig: Rig, from: Int, until: Int) -> Bool {
  beat = (from + until) / 2
  middle = Mouth { center: rig.net_position(beat), radius: full_radius - graze_depth }
  until - from < graze_time and not middle.surrounds(piece, beat)
}
