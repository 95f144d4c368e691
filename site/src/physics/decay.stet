// How fast an untouched instrument dies away, and that it reaches exactly zero.
import ./rotation

// The most of some energy that can be left after so many steps, if it decays at each one.
pub spec fn left_after(energy: Int, steps: Int) -> Int {
  if steps <= 0 { energy } else { left_after(energy, steps - 1) * 31_999 / 32_000 }
}

// It doesn't matter how the steps are cut into blocks, or if something else takes energy away
// between them.
pub proof fn blocks_add_up(start: Int, between: Int, first: Int, second: Int) {
  require first >= 0, second >= 0, 0 <= between <= left_after(start, first)

  claim left_after(between, second) <= left_after(start, first + second)
  claim if between == left_after(start, first) {
    left_after(between, second) == left_after(start, first + second)
  }

  if second > 0 { blocks_add_up(start, between, first, second - 1) }
}

pub proof fn halves_each_second(energy: Int) {
  require energy >= 0

  claim 2 * left_after(energy, rotation.steps_per_second) <= energy

  falls_steadily(energy, rotation.steps_per_second)
}

proof fn falls_steadily(energy: Int, steps: Int) {
  require energy >= 0, steps >= 0

  claim left_after(energy, steps) >= 0
  claim left_after(energy, steps) * (32_000 + steps) <= energy * 32_000

  if steps > 0 { falls_steadily(energy, steps - 1) }
}

// The energy is a whole number, so each second takes a binary digit off it until none is left.
pub proof fn reaches_zero(energy: Int, seconds: Int) {
  require seconds >= 0, 0 <= energy < 1 << seconds

  claim left_after(energy, seconds * rotation.steps_per_second) == 0

  if seconds > 0 {
    second = rotation.steps_per_second
    falls_steadily(energy, second)
    reaches_zero(left_after(energy, second), seconds - 1)
    blocks_add_up(energy, left_after(energy, second), second, (seconds - 1) * second)
  }
}
