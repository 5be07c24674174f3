// The first orbit runs at a third of its speed while a piece is inside the net.

// How much of the flight's time passes between two readings of the screen's clock.
pub fn slowed_time(from: Int, to: Int) -> Int { (to - from).ceil_div(3) }
