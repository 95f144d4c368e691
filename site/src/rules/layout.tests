import ./examples { made_of, on }

test "a point finds the spot under it, or the nearest one in reach" {
  design = made_of([Part(0, :string, x: 300, y: 100), Part(1, :gong, x: 700, y: 300)])
  expect place_at(design, Point { x: 190.0, y: 110.0 }, 20.0) == on(0, 250)
  expect place_at(design, Point { x: 700.0, y: 420.0 }, 20.0) == on(1, 500, y: 1000)

  // This is in the gong's square, but not its circle.
  expect place_at(design, Point { x: 805.0, y: 405.0 }, 20.0) is none
}

test "the top one of two parts is found" {
  design = made_of([Part(0, :gong), Part(1, :plate)])
  expect place_at(design, Point { x: 511.0, y: 311.0 }, 20.0)?.part == 1
}

test "a part can't leave the bench" {
  expect moved_to(Part(0, :gong), Point { x: -900.0, y: 900.0 }) is Part { x: 130, y: 416, .. }
}
