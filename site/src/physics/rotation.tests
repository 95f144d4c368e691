test "a quarter turn exchanges the two levels" {
  expect Rotation(math.pi / 2.0).turn(300, 400) == (400, -300)
}

test "no turn at all loses nothing, even to rounding" (a: Level, b: Level) {
  expect Rotation(0.0).turn(a, b) == (a, b)
}

test "a vibration has the pitch and the ring time that were asked for" {
  swing = ringing(440.0, 3.0)
  var position: Level = 0, velocity: Level = 100_000_000, cycles = 0
  for _ in 0..steps_per_second - 10 {
    was_behind = position <= 0
    (position, velocity) = swing.turn(position, velocity)
    if was_behind and position > 0 { cycles += 1 }
  }

  expect cycles == 440

  // A third of the ring time is 20 dB, which leaves a tenth.
  expect F64(position).hypot(F64(velocity)).is_near(10_000_000.0, 100_000.0)
}
