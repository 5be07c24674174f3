test "slow motion is as slow at 250 frames a second as at 33" {
  frame = each(30, 4)
  expect List.filled_by(1800 / frame, i => slowed_time(i * frame, (i + 1) * frame)).sum() == 600
}
