// The first orbit runs at a third of its speed while a piece is inside the net.

// How much of the flight's time passes between two readings of the screen's clock.
pub fn slowed_time(from: Int, to: Int) -> Int {
  claim -3 < 3 * result - (to - from) < 3

  to.floor_div(3) - from.floor_div(3)
}

// Drawing one more frame never changes how much time passes.
pub proof fn is_the_same_at_any_frame_rate(first: Int, middle: Int, last: Int) {
  claim slowed_time(first, middle) + slowed_time(middle, last) == slowed_time(first, last)
}
