test "resonances rise from the part's own pitch" {
  for kind in Kind.all {
    expect kind.ratio(0) == 1.0
    for mode in 1..mode_count { expect kind.ratio(mode - 1) < kind.ratio(mode) }
  }
}

test "still points are where a textbook puts them" {
  expect [0, 250, 500, 1000].map(x => Kind.string.liveliness(1, Spot { x })) == [0, 100, 0, 0]
  expect [0, 333, 667, 1000].map(x => Kind.tube.liveliness(1, Spot { x })) == [100, 0, 100, 0]
  expect [0, 1].map(mode => Kind.plate.liveliness(mode, Spot { x: 500 })) == [100, 0]
  expect [0, 1].map(mode => Kind.gong.liveliness(mode, Spot { x: 500 })) == [0, 100]
  expect Kind.gong.liveliness(0, Spot { x: 800, y: 800 }) == 0
}

test "every resonance has peaks, and moves fully at each one" {
  for kind in Kind.all {
    for mode in 0..mode_count {
      peaks = kind.peaks(mode)
      expect not peaks.is_empty() and peaks.all(spot => kind.liveliness(mode, spot) == 100)
    }
  }
}

test "no spot moves more than a peak does" (kind: Kind, spot: Spot) {
  expect kind.motions(spot).all(motion => motion.abs() <= 1.000001)
}
