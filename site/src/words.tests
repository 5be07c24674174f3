expect (dollars(12_340), kilograms(1005), rpm(80), rpm(7))
  == ("$12,340", "1,005 kg", "8.0 rpm", "0.7 rpm")

expect (spin_change(95, 87), spin_change(120, 161)) == ("▼0.8", "▲4.1")
expect spin_change(20, 20) == "±0"

test "the countdown only reaches zero when the ship comes" {
  expect [75_000, 59_001, 1, 0].map(countdown) == ["1:15", "1:00", "0:01", "0:00"]
}
