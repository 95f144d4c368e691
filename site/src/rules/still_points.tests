import ./shapes { mode_count }

test "distances are as worked out by hand" {
  expect distance(:string, 3, Spot { x: 730 }) == 20.0
  expect distance(:tube, 2, Spot { x: 0 }) == 200.0 and distance(:tube, 2, Spot { x: 590 }) == 10.0
  expect distance(:plate, 2, Spot { x: 500, y: 470 }) == 30.0
  expect distance(:gong, 0, Spot { x: 1000 }).is_near(353.6, 0.1)
  expect distance(:gong, 1, Spot { x: 500, y: 100 }).is_near(86.2, 0.1)
}

// Every spot along a string or a tube, or along lines that cross a flat part both ways.
fn paths_over(kind: Kind) -> List<List<Spot>> {
  var paths = List<List<Spot>>()
  for at in if kind.is_flat { [97, 263, 431, 613, 859][..] } else { [500][..] } {
    paths.push(List.filled_by(1001, x => Spot { x, y: at }))
    if kind.is_flat { paths.push(List.filled_by(1001, y => Spot { x: at, y })) }
  }

  paths.map(
    path => path.filter(
      spot => kind != :gong or F64(spot.x - 500).hypot(F64(spot.y - 500)) <= 500.0
    )
  )
}

test "every resonance of every kind is still where the textbook says, and nowhere else" {
  set_time_limit(120s)
  kind = each(Kind.all)
  for path in paths_over(kind) {
    for mode in 0..mode_count {
      var before = kind.motion(mode, path[0])
      for spot in path {
        (motion, away) = (kind.motion(mode, spot), distance(kind, mode, spot))

        // No shape is steeper than the string's last, which has 20 half waves.
        expect motion.abs() <= (away + 0.1) * 20.0 * pi / 1000.0

        // A shape changes sign at a still point, so none can hide between two spots.
        if before * motion < 0.0 { expect away <= 1.1 }
        before = motion
      }
    }
  }
}
