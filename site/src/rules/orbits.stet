// The orbits that there are to clean up, from the easiest to the hardest.
import ./junk { Kind }

// The ship comes after `seconds`, and takes a load whose spin is no more than `spin_limit`. The
// `goals` are what a load has to be worth for one, two and three stars.
pub table Orbit | title: Str      | seconds: Int | start_spin: Int | spin_limit: Int | goals: [Int; 3] {
  parking       | "Parking Orbit" | 45           | 95              | 80              | [200, 700, 1300]
  weather       | "Weather Belt"  | 60           | 110             | 80              | [600, 1400, 2400]
  crosstown     | "Crosstown"     | 60           | 120             | 70              | [700, 1800, 3000]
  graveyard     | "The Graveyard" | 75           | 110             | 50              | [800, 1900, 3100]
  storm         | "Kessler Storm" | 75           | 130             | 60              | [1200, 3000, 5000]
  uncharted     | "Uncharted"     | 90           | 120             | 60              | [1200, 3000, 5000]
}

pub table briefing(orbit: Orbit) -> Str {
  :parking   => "Learn the beat. Time slows while a piece is inside the net."
  :weather   => "These satellites pay well, but their flywheels wind you up."
  :crosstown => "Traffic runs both ways. Scrap that you meet head on brakes hardest."
  :graveyard => "Heavy prizes and a timid ship. Brake with the boosters."
  :storm     => "Fast junk from every side, with golden probes among it."
  :uncharted => "A long shift, in a sky that's different every time."
}

// An orbit with a seed starts the same way each time, so it can be learned.
pub table seed_of(orbit: Orbit) -> Int? {
  :parking   => 75
  :weather   => 5
  :crosstown => 1
  :graveyard => 5
  :storm     => 3
  :uncharted => none
}

pub fn Orbit.stars_for(self, pay: Int) -> Int { @goals.count(goal => pay >= goal) }

pub type Flow = one_way | two_way | every_way

// What drifts through an orbit. A piece sets off about every `gap` milliseconds, at about `speed`
// mm/s, and `mix` has each kind's share.
pub data Stream { flow: Flow, gap: Int, speed: Int, mix: List<F64> }

pub fn Orbit.stream(self) -> Stream {
  (flow, gap, speed) = pace(self)
  Stream { flow, gap, speed, mix: Kind.all.map(kind => shares(kind)[Int(self)]) }
}

table pace(orbit: Orbit) -> (Flow, Int, Int) {
  :parking   => (:one_way, 1500, 5500)
  :weather   => (:one_way, 1150, 7000)
  :crosstown => (:two_way, 1050, 8500)
  :graveyard => (:two_way, 1250, 6500)
  :storm     => (:every_way, 800, 10_500)
  :uncharted => (:every_way, 1000, 8000)
}

// There's a share for each orbit, in their order above.
table shares(kind: Kind) -> [F64; 6] {
  :panel     => [3, 3, 2, 2, 5, 3]
  :tank      => [2, 4, 3, 2, 3, 3]
  :booster   => [0, 1, 2, 4, 3, 3]
  :cubesat   => [4, 3, 2, 1, 3, 3]
  :dish      => [3, 2, 2, 2, 2, 2]
  :weather   => [3, 7, 3, 1, 3, 4]
  :relay     => [0, 0, 5, 3, 4, 4]
  :telescope => [0, 0, 0, 4, 2, 2]
  :probe     => [0, 0, 0, 0, 1, 1]
}
