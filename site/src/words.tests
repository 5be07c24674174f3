import ./rules/replay { flown }

expect (dollars(12_340), kilograms(1005), rpm(80), rpm(7))
  == ("$12,340", "1,005 kg", "8.0 rpm", "0.7 rpm")

expect (spin_change(95, 87), spin_change(120, 161)) == ("▼0.8", "▲4.1")
expect spin_change(20, 20) == "±0"

test "the countdown only reaches zero when the ship comes" {
  expect [75_000, 59_001, 1, 0].map(countdown) == ["1:15", "1:00", "0:01", "0:00"]
}

test "the warning names Brake only while that would slow the rig" {
  var flight = flown(:crosstown, [1880, 2560, 3160, 8680], 44_999)
  expect not advice(flight, none).starts_with("Too fast")
  _ = flight.play(1)

  // It stays through each cooldown, until the throws run out with the rig still at 9.9 rpm.
  for _ in 0..3 {
    expect advice(flight, none) == "Too fast for the ship! Press Brake."
    expect flight.throw(:brake) is not none
    expect advice(flight, none).ends_with("Press Brake.") == (flight.throws_left() > 0)
    _ = flight.play(300)
  }

  expect advice(flight, none) == "Too fast for the ship! Catch heavy scrap to brake."
}
