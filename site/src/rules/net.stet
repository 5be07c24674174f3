// How the net opens, and what it catches when it's cinched.
import ./junk { Piece, count_with_id, x_at, y_at }
import ./rig { Rig, balances, conserves }
import ./vector { Vector }

// The claims write these numbers out, so that a slip in one of them fails a proof.
pub const full_radius = 7200
pub const opening_time = 400

// After a cinch or a throw, the net stays shut for this long.
pub const cooldown = 300

pub type Net =
  // Nothing has hold of it, and it's ready to open.
  | furled
  // It starts to open at this time, which is still to come if it was held during the cooldown.
  | open(opens_at: Int)
  // A cinch or a throw shut it at this time, and nothing has hold of it.
  | shut(since: Int)

// When the cooldown ends, or `time` itself if it's over.
pub spec fn shut_until(net: Net, time: Int) -> Int {
  match net {
    :furled => time
    :open(opens_at) => max(time, opens_at)
    :shut(since) => max(time, since + 300)
  }
}

pub fn Net.is_cooling_down(self, time: Int) -> Bool {
  claim result == (shut_until(self, time) > time)

  match self {
    :furled => false
    :open(opens_at) => time < opens_at
    :shut(since) => time < since + cooldown
  }
}

// A net doesn't start to open until its cooldown is over.
pub fn Net.opened(self, time: Int) -> Net {
  match self {
    :furled => :open(time)
    :open(_) => self
    :shut(since) => :open(max(time, since + cooldown))
  }
}

// A net that hadn't started to open goes on with its cooldown.
pub fn Net.slackened(self, time: Int) -> Net {
  :open(opens_at) = self else return self
  if opens_at > time { :shut(opens_at - cooldown) } else { :furled }
}

pub fn Net.radius(self, time: Int) -> Int {
  claim 0 <= result <= 7200
  claim if self is not :open(_) or time < shut_until(self, time) { result == 0 }
  claim if self is :open(opens_at) and time >= opens_at + 400 { result == 7200 }

  :open(opens_at) = self else return 0

  // The net springs out quickly, and then eases to its full size.
  left = opening_time - (time - opens_at).clamp(0, opening_time)
  full_radius - full_radius * left * left / (opening_time * opening_time)
}

// The circle that the net's rim makes at one moment.
pub data Mouth { center: Vector, radius: Int }

pub fn Mouth.at(rig: Rig, net: Net, time: Int) -> Mouth {
  Mouth { center: rig.net_position(time), radius: net.radius(time) }
}

pub spec fn is_within(x: Int, y: Int, radius: Int) -> Bool {
  radius >= 0 and x * x + y * y <= radius * radius
}

// wholly_inside.stet proves that this leaves no part of the piece outside.
pub spec fn is_wholly_inside(piece: Piece, mouth: Mouth, time: Int) -> Bool {
  opaque

  (x, y) = (x_at(piece, time) - mouth.center.x, y_at(piece, time) - mouth.center.y)
  is_within(x, y, mouth.radius - piece.kind.radius)
}

pub spec fn those_inside(junk: [Piece], mouth: Mouth, time: Int) -> [Piece] {
  opaque

  junk.filter(piece => is_wholly_inside(piece, mouth, time))
}

pub spec fn those_not_inside(junk: [Piece], mouth: Mouth, time: Int) -> [Piece] {
  opaque

  junk.filter(piece => not is_wholly_inside(piece, mouth, time))
}

pub fn Mouth.surrounds(self, piece: Piece, time: Int) -> Bool {
  claim result == is_wholly_inside(piece, self, time)

  room = @radius - piece.kind.radius
  room >= 0 and piece.position(time).minus(@center).length_squared() <= room * room
}

// Whether a piece lies across the rim, partly in and partly out.
pub fn Mouth.clips(self, piece: Piece, time: Int) -> Bool {
  distance = piece.position(time).minus(@center).length()
  @radius > 0 and distance < @radius + piece.kind.radius and not @surrounds(piece, time)
}

// Moves the pieces that are wholly inside from `junk` to the rig, and returns them.
pub fn Mouth.close(self, edit rig: Rig, edit junk: List<Piece>, time: Int) -> List<Piece> {
  claim result == those_inside(old junk, self, time)
  claim junk == those_not_inside(old junk, self, time)
  claim every id: Int {
    count_with_id(result, id) + count_with_id(junk, id) == count_with_id(old junk, id)
  }

  claim rig.load.pieces == old rig.load.pieces + result
  claim conserves(old rig, result, rig, time)
  claim balances(old rig, result, rig, time)
  claim rig.angle(time) == (old rig).angle(time)
  claim if result.is_empty() { identical(rig, old rig) }

  var caught = List<Piece>(), loose = List<Piece>()
  for piece in junk {
    if @surrounds(piece, time) { caught.push(piece) } else { loose.push(piece) }
  }

  junk = loose
  rig.absorb_all(caught, time)
  caught
}
