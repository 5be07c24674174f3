// One attempt at an orbit, from the first sweep to the collection ship's verdict.
//
// The claims here, in net.stet and in allowance.stet write out their numbers, such as 100, 300 and
// 3, where the code has constants. They're README.md's numbers, and are kept apart on purpose: a
// claim that named the constant would stay true after a slip in it.
import ./allowance { fits, is_fair_wait, is_far_off, time_to_wait_for }
import ./junk { Piece, count_with_id }
import ./net { Mouth, Net, is_wholly_inside, shut_until, those_inside, those_not_inside }
import ./orbits { Orbit }
import ./rig { Aim, Rig, balances, conserves, is_thrown_from }
import ./traffic { Traffic, forget_distant, is_inside_horizon, sets_off_out_of_reach }
import ./vector { second }

pub const throws_a_flight = 3

pub type Verdict = taken | too_fast | empty
pub data Ending { verdict: Verdict, time: Int }

pub type Flight {
  pub readonly orbit: Orbit,
  pub readonly rig: Rig,
  pub readonly junk: List<Piece>,
  pub readonly time: Int = 0,
  pub readonly net: Net = :furled,
  // When the net will close, if it has been let go and is waiting for a piece.
  pub readonly closes_at: Int? = none,
  pub readonly ending: Ending? = none,
  pub readonly throws_used: Int = 0,
  traffic: Traffic,
  // What was green when the net was let go, for the claims about `closes_at`.
  green: ProofOnly<List<Piece>> = proof_only([]),
}
  // The ship is never late, and working the net doesn't bring it early.
  claim @ending is not none or @time < @orbit.seconds * second
  claim every method except [play, advance, call_ship, end] { @ending == old @ending }
  // Once it has come, the net stays shut, and the ending's verdict is true of the load.
  claim if @ending is some(ending) {
    @net is not :open(_) and is_fair(ending.verdict, @rig, @orbit)
  }
  // The report and the countdown go by the time at which it came.
  claim every method except [end] {
    if old @ending is none and @ending is some(ending) {
      ending.time == min(@time, @orbit.seconds * second)
    }
  }
  // Nothing changes the load or the ending after that, and so nothing changes the pay.
  claim every method {
    if old @ending is not none { identical(@rig, old @rig) and @ending == old @ending }
  }
  claim every method {
    if old @ending is not none { @pay() == old @pay() }
  }
  claim every method { @orbit == old @orbit }
  // Only a cinch or a throw changes the load, the momentum or the spin momentum. `let_go` and
  // `play` may make a cinch, and their own claims say the same of them.
  claim every method except [let_go, play, cinch, throw] { identical(@rig, old @rig) }
  claim every method except [let_go, play, advance, cinch, throw] {
    @junk == old @junk and @time == old @time
  }
  // Only a cinch or a throw starts a cooldown.
  claim every method except [let_go, play, cinch, throw] {
    shut_until(@net, @time) == max(@time, shut_until(old @net, old @time))
  }
  // A cooldown that's under way ends on time, whatever is pressed or let go.
  claim every method {
    if shut_until(old @net, old @time) > old @time {
      shut_until(@net, @time) == max(@time, shut_until(old @net, old @time))
    }
  }
  // A net that's waiting for a piece is due to close within 0.1 s, and before the ship comes.
  claim if @closes_at is some(time) {
    @net is :open(opens_at)
      and opens_at <= @time <= time <= @time + 100
      and time < @orbit.seconds * second
  }
  // Only a release leaves it so. Then nothing changes its time, and only a cinch ends it.
  claim every method except [let_go] {
    if old @closes_at is none { @closes_at is none }
  }
  claim every method {
    if old @closes_at is some(time) {
      (@closes_at == some(time)
          and @net == old @net
          and identical(@rig, old @rig)
          and @green == old @green)
        or (@closes_at is none and @net is :shut(since) and since <= time)
    }
  }
  // Whenever and however that comes, it brings in all that was green.
  claim every method {
    if old @closes_at is some(time) and @closes_at is none {
      every piece in old @green {
        @rig.load.pieces.has(piece) or is_far_off(piece, old @rig, time)
      }
    }
  }
  claim if @closes_at is some(time) {
    every piece in @green {
      (@junk.has(piece) or is_far_off(piece, @rig, time))
        and every moment in @time..=time { fits(piece, @rig, @net, moment) }
    }
  }
  // No flight has more than three throws, and nothing gives one back.
  claim 0 <= @throws_used <= 3
  claim every method except [throw] { @throws_used == old @throws_used }
  // No piece is listed twice, in the sky and the load together, so none can be paid for twice.
  claim every id: Int {
    count_with_id(@junk, id) + count_with_id(@rig.load.pieces, id)
      <= if id < @traffic.next_id { 1 } else { 0 }
  }
  // Every piece that's due has set off.
  claim @traffic.next_time > @time

spec fn is_fair(verdict: Verdict, rig: Rig, orbit: Orbit) -> Bool {
  match verdict {
    :empty => rig.load.pieces.is_empty()
    :taken => rig.load.pieces.size > 0 and rig.spin() <= orbit.spin_limit
    :too_fast => rig.load.pieces.size > 0 and rig.spin() > orbit.spin_limit
  }
}

// What came of shutting the net once. `mouth` is its rim just before that.
pub data Shutting { cause: Cause, mouth: Mouth, before: Rig, after: Rig, time: Int }

// The pieces that a cinch `clipped` lay across the rim, and slipped out.
pub type Cause = cinch(caught: List<Piece>, clipped: List<Piece>) | throw(piece: Piece)

pub fn Shutting.caught(self) -> [Piece] {
  match @cause {
    :cinch(caught, _) => caught
    :throw(_) => []
  }
}

// What any cinch does to the rig, whether `cinch`, `let_go` or `play` makes it.
spec fn is_cinch(cinch: Shutting, before: Rig, after: Rig) -> Bool {
  (caught, time) = (cinch.caught(), cinch.time)
  keeps_direction = if before.angle(time) returns was and after.angle(time) returns now {
    now == was
  }

  cinch.cause is :cinch(_, _)
    and after.load.pieces == before.load.pieces + caught
    and conserves(before, caught, after, time)
    and balances(before, caught, after, time)
    and keeps_direction
    and (caught.size > 0 or identical(after, before))
    and identical(cinch.before, before)
    and identical(cinch.after, after)
}

pub fn Flight.new(orbit: Orbit, seed: Int) -> Flight {
  claim result.orbit == orbit and result.rig.load.pieces.is_empty() and result.ending is none
  claim result.time == 0 and result.net == :furled and result.throws_used == 0
  claim result.closes_at is none
  claim every piece in result.junk { sets_off_out_of_reach(piece, result.rig) }

  rig = Rig(orbit.start_spin)
  var traffic = Traffic(orbit.stream(), seed)
  junk = traffic.launch_until(0, rig)
  Flight { orbit, rig, junk, traffic }
}

pub fn Flight.deadline(self) -> Int { @orbit.seconds * second }
pub fn Flight.time_left(self) -> Int { @deadline() - (@ending?.time else @time) }

pub fn Flight.mouth(self) -> Mouth {
  // The claims about what's caught go by this rim, so it has to be the net's own.
  claim result.center == @rig.net_position(@time) and result.radius == @net.radius(@time)

  Mouth.at(@rig, @net, @time)
}

// The pieces that a cinch would catch now.
pub fn Flight.inside(self) -> List<Piece> {
  claim result == those_inside(@junk, @mouth(), @time)

  mouth = @mouth()
  var inside = List<Piece>()
  for piece in @junk {
    if mouth.surrounds(piece, @time) { inside.push(piece) }
  }

  inside
}

// Lets time pass. A net that's waiting for a piece is cinched on the way, at its own moment. The
// sky goes on turning after the flight has ended, but nothing more can be caught.
pub fn Flight.play(edit self, elapsed: Size) -> Shutting? {
  claim @time == old @time + elapsed
  claim if old @ending is none { (@ending is none) == (@time < @orbit.seconds * second) }
  claim if result is none {
    identical(@rig, old @rig)
      and shut_until(@net, @time) == max(@time, shut_until(old @net, old @time))
  }

  // However the time is cut into frames, there's one cinch, just when it's due.
  claim (result is not none) == (old @closes_at is some(time) and time <= @time)
  claim if result is some(cinch) {
    old @closes_at == some(cinch.time) and @closes_at is none and @net == :shut(cinch.time)
  }

  // It's like any other, and catches just the pieces that are wholly inside at that moment.
  claim if result is some(cinch) { is_cinch(cinch, old @rig, @rig) }
  claim if result is some(cinch) and Mouth.at(old @rig, old @net, cinch.time) returns rim {
    cinch.mouth == rim
  }

  claim if result is some(cinch) {
    every piece in cinch.caught() { is_wholly_inside(piece, cinch.mouth, cinch.time) }
  }

  claim if result is some(cinch) {
    every piece in old @junk {
      cinch.caught().has(piece)
        or not is_wholly_inside(piece, cinch.mouth, cinch.time)
        or is_far_off(piece, old @rig, cinch.time)
    }
  }

  // The other pieces go and come as they do in `advance`.
  claim every piece in old @junk {
    @junk.has(piece)
      or not is_inside_horizon(piece, @rig, @time)
      or (result is some(cinch)
        and (cinch.caught().has(piece) or not is_inside_horizon(piece, old @rig, cinch.time)))
  }

  claim every piece in @junk {
    is_out_of_reach = sets_off_out_of_reach(piece, @rig) or sets_off_out_of_reach(piece, old @rig)
    is_inside_horizon(piece, @rig, @time)
      and ((old @junk).has(piece) or (old @time < piece.since <= @time and is_out_of_reach))
  }

  until = @time + elapsed
  var cinch: Shutting? = none
  if @closes_at is some(time) and time <= until {
    @advance(time - @time)
    cinch = @cinch()
  }

  @advance(until - @time)
  cinch
}

// The part of `play` that has no cinch in it, so it can't pass the moment at which a waiting net
// closes. Call `play` instead. The rules' tests use this to check `play` against.
internal fn Flight.advance(edit self, elapsed: Size) {
  proved require @closes_at is none or @closes_at is some(time) and @time + elapsed <= time
  claim @time == old @time + elapsed
  claim if old @ending is none { (@ending is none) == (@time < @orbit.seconds * second) }
  claim if @ending is none { @net == old @net }
  claim every piece in @junk { is_inside_horizon(piece, @rig, @time) }

  // A loose piece stays, on the same course, for just as long as it's inside the horizon.
  claim every piece in old @junk { @junk.has(piece) == is_inside_horizon(piece, @rig, @time) }

  // Any other piece has only now set off, from out of reach.
  claim every piece in @junk {
    (old @junk).has(piece)
      or (old @time < piece.since <= @time and sets_off_out_of_reach(piece, @rig))
  }

  if @ending is none and @time + elapsed >= @deadline() { @end(@deadline()) }
  @time += elapsed
  @junk.append(@traffic.launch_until(@time, @rig))
  forget_distant(edit @junk, @rig, @time)
}

pub fn Flight.open_net(edit self) {
  claim (@net is :open(_)) == (@ending is none)
  claim if old @net is :open(_) { @net == old @net }
  claim if old @net is not :open(_) and @net is :open(opens_at) {
    opens_at == shut_until(old @net, @time)
  }

  if @ending is none { @net = @net.opened(@time) }
}

// Lets an open net go slack, without closing it on anything, unless it has been let go already.
pub fn Flight.furl_net(edit self) {
  claim (@net is :open(_)) == (old @closes_at is not none)

  if @closes_at is none { @net = @net.slackened(@time) }
}

// The player's release. It's a cinch, unless the net waits for a piece that's about to fit.
pub fn Flight.let_go(edit self) -> Shutting? {
  claim @time == old @time
  claim if result is none {
    identical(@rig, old @rig)
      and @junk == old @junk
      and shut_until(@net, @time) == shut_until(old @net, @time)
  }

  // It only counts if the net has started to open, and hasn't been let go already.
  spec counts = old @closes_at is none and old @net is :open(opens_at) and opens_at <= old @time
  claim if not counts { result is none and @closes_at == old @closes_at }
  claim if counts {
    is_fair_wait(@closes_at, old @junk, old @rig, old @net, @time, @orbit.seconds * second)
      and (result is none) == (@closes_at is not none)
  }

  // What's green is caught now, or else is what the type's claims promise to catch.
  spec inside = those_inside(old @junk, old @mouth(), old @time)
  claim if counts and result is none { @green == inside and @net == old @net }
  claim if result is some(cinch) {
    is_cinch(cinch, old @rig, @rig)
      and cinch.time == @time
      and cinch.caught() == inside
      and @junk == those_not_inside(old @junk, old @mouth(), old @time)
      and @net == :shut(@time)
  }

  if @closes_at is none and @net is :open(opens_at) and opens_at <= @time {
    green = @inside()
    prove every piece in green { @junk.has(piece) and fits(piece, @rig, @net, @time) }
    @green = proof_only(green)
    @closes_at = time_to_wait_for(@junk, @rig, @net, @time, @deadline())
  }

  if @closes_at is none { @cinch() } else { none }
}

// Returns none if the net wasn't open. One that was held during its cooldown just goes slack.
pub fn Flight.cinch(edit self) -> Shutting? {
  spec rim = old @mouth()
  spec inside = those_inside(old @junk, rim, old @time)
  spec outside = those_not_inside(old @junk, rim, old @time)
  claim (result is not none) == (old @net is :open(opens_at) and opens_at <= old @time)
  claim @net is not :open(_) and @closes_at is none
  claim if old @net is not :open(_) { identical(self, old self) }
  claim if result is none { identical(@rig, old @rig) and @junk == old @junk }
  claim if result is some(cinch) { cinch.caught() == inside and @junk == outside }
  claim if result is some(cinch) { is_cinch(cinch, old @rig, @rig) and cinch.time == @time }

  // The ring that shows a miss goes by this rim.
  claim if result is some(cinch) { cinch.mouth == rim }

  // It takes no time, and starts the cooldown.
  claim @time == old @time
  claim if result is not none {
    @net == :shut(@time) and shut_until(@net, @time) == @time + 300
  }

  :open(opens_at) = @net else return none
  if opens_at > @time {
    @furl_net()
    return none
  }

  (mouth, time, before) = (@mouth(), @time, @rig)
  caught = mouth.close(edit @rig, edit @junk, time)
  @net = :shut(time)
  @closes_at = none

  var clipped = List<Piece>()
  for piece in @junk {
    if mouth.clips(piece, time) { clipped.push(piece) }
  }

  Shutting { cause: :cinch(caught, clipped), mouth, before, after: @rig, time }
}

pub fn Flight.throws_left(self) -> Int { throws_a_flight - @throws_used }

// The piece that the next throw would take, even during a cooldown.
pub fn Flight.next_to_throw(self) -> Piece? {
  if @ending is not none or @throws_left() == 0 { return none }
  @rig.load.pieces[try @rig.load.next_to_throw()]
}

// The spin that throwing that piece would leave, which is what the button shows.
pub fn Flight.spin_after(self, aim: Aim) -> Int? {
  if @next_to_throw() is none { return none }
  (_, after) = try @rig.after_throw(aim, @time)
  after.spin()
}

pub fn Flight.would_slow(self, aim: Aim) -> Bool {
  @spin_after(aim) is some(spin) and spin < @rig.spin()
}

pub fn Flight.can_throw(self) -> Bool {
  claim result
    == (@ending is none
      and @throws_used < 3
      and @rig.load.pieces.size > 0
      and shut_until(@net, @time) == @time)

  @next_to_throw() is not none and not @net.is_cooling_down(@time)
}

// Returns none if there's no throw to be had. A net that has been let go has to be cinched first.
pub fn Flight.throw(edit self, aim: Aim) -> Shutting? {
  require @closes_at is none
  claim (result is not none) == old @can_throw()
  claim if result is none { identical(self, old self) }
  claim if result is not none { @throws_used == old @throws_used + 1 }

  // One piece goes from the load to the sky, and nothing comes the other way.
  claim if result is some(throw) {
    throw.cause is :throw(piece)
      and is_thrown_from(old @rig, piece, @rig.load.pieces, @time)
      and @junk == old @junk + [piece]
      and conserves(@rig, [piece], old @rig, @time)
  }

  // It takes the piece that was shown, and leaves the spin that was shown.
  claim if result?.cause is some(:throw(piece)) { some(piece.id) == (old @next_to_throw())?.id }
  claim if result is not none and (old self).spin_after(aim) returns shown {
    if @rig.spin() returns spin { shown == some(spin) }
  }

  // It takes no time, the net doesn't jump, and the cooldown is a cinch's.
  claim @time == old @time and @rig.angle(@time) == old @rig.angle(@time)
  claim @rig.net_position(@time) == old @rig.net_position(@time)
  claim if result is not none {
    @net is not :open(_) and shut_until(@net, @time) == @time + 300
  }

  // The puff and the camera go by the result.
  claim if result is some(throw) {
    identical(throw.before, old @rig) and identical(throw.after, @rig) and throw.time == @time
  }

  if not @can_throw() { return none }
  (mouth, time, before) = (@mouth(), @time, @rig)
  (piece, after) = try before.after_throw(aim, time)
  @rig = after
  @junk.push(piece)
  @net = :shut(time)
  @throws_used += 1
  Shutting { cause: :throw(piece), mouth, before, after, time }
}

pub fn Flight.is_too_fast(self) -> Bool { @rig.spin() > @orbit.spin_limit }

// What the ship would say if it came now.
pub fn Flight.verdict(self) -> Verdict {
  claim (result == :empty) == @rig.load.pieces.is_empty()
  claim (result == :taken) == (@rig.load.pieces.size > 0 and @rig.spin() <= @orbit.spin_limit)
  claim if @ending is some(ending) { result == ending.verdict }

  if @rig.load.pieces.is_empty() { return :empty }
  if @is_too_fast() { :too_fast } else { :taken }
}

pub fn Flight.can_call_ship(self) -> Bool { @ending is none and @verdict() == :taken }

// A net that has been let go has to be cinched first.
pub fn Flight.call_ship(edit self) {
  require @closes_at is none

  // Nobody can lose a load by calling too soon.
  claim @ending == old @ending or @ending?.verdict == some(Verdict.taken)
  claim if old @verdict() == :taken { @pay() == @rig.load.value }

  if @can_call_ship() { @end(@time) }
}

fn Flight.end(edit self, time: Int) {
  proved require @ending is none and @closes_at is none

  @furl_net()
  @ending = Ending { verdict: @verdict(), time }
}

pub fn Flight.pay(self) -> Int {
  claim result == if @ending is not none and @verdict() == :taken { @rig.load.value } else { 0 }

  // Nobody is paid before the ship comes, or for a load that turns too fast.
  claim result == 0 or (@ending is not none and @rig.spin() <= @orbit.spin_limit)

  if @ending?.verdict == some(Verdict.taken) { @rig.load.value } else { 0 }
}
