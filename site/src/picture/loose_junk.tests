import test_tabs { css, wait }
import ../rules/flight { Flight }
import ../rules/junk { Kind }
import ../rules/orbits { Orbit, seed_of }
import ../steps { start_flying }
import ./shapes { point, polar }

// The number of a piece of each kind, and a time when it has no neighbor and no forecast ring.
table specimen(kind: Kind) -> (Orbit, Int, Duration) {
  :panel     => (:crosstown, 4, 0s)
  :tank      => (:weather, 2, 0s)
  :booster   => (:weather, 4, 0s)
  :cubesat   => (:weather, 0, 0s)
  :dish      => (:weather, 10, 0s)
  :weather   => (:crosstown, 1, 0s)
  :relay     => (:crosstown, 6, 0s)
  :telescope => (:graveyard, 8, 0s)
  :probe     => (:storm, 11, 4s)
}

test "each kind is drawn where the rules have it, and nearly fills its circle" with test_tabs {
  set_time_limit(3m)
  kind = each(Kind.all)
  (orbit, id, time) = specimen(kind)
  piece = Flight(orbit, seed_of(orbit) else panic("the orbit has no seed")).junk[id]
  expect piece.kind == kind

  tab = start_flying(orbit: orbit.name)
  wait(time)
  tab.press("escape")
  tab.resize(2600, 800)
  wait(100ms)

  // The balance point is at (1300, 376), and a meter is 12 pixels.
  place = piece.position(time.ms())
  center = point(1300.0, 376.0) + point(F64(place.x), F64(place.y)) * 0.012
  radius = F64(kind.radius) * 0.012
  var inside = 0, outside = 0
  for step in 0..48 {
    angle = piece.angle(time.ms()) + F64(step) / 48.0 * tau
    (near, far) = (center + polar(radius * 0.85, angle), center + polar(radius + 1.5, angle))
    inside = max(inside, tab.color_at(css("#stage"), near.x, near.y).a)
    outside = max(outside, tab.color_at(css("#stage"), far.x, far.y).a)
  }

  // A flywheel's arrows and a probe's glow lie outside the circle, and can be seen through.
  expect outside <= if kind.flywheel > 0 { 0x99 } else if kind == :probe { 0x38 } else { 0 }
  expect inside > 0x99
}
