test "a point finds the spot under it, or the nearest one in reach" {
  var design = Instrument()
  design.put(Part(0, :string, x: 300, y: 100))
  design.put(Part(1, :gong, x: 700, y: 300))
  expect place_at(design, Point { x: 190.0, y: 110.0 }, 20.0)
    == Place { part: 0, spot: Spot { x: 250 } }
  expect place_at(design, Point { x: 700.0, y: 420.0 }, 20.0)
    == Place { part: 1, spot: Spot { x: 500, y: 1000 } }

  // This is in the gong's square, but not its circle.
  expect place_at(design, Point { x: 805.0, y: 405.0 }, 20.0) is none
}

test "the top one of two parts is found" {
  var design = Instrument()
  design.put(Part(0, :gong))
  design.put(Part(1, :plate))
  expect place_at(design, Point { x: 511.0, y: 311.0 }, 20.0)?.part == 1
}

test "a part can't leave the bench" {
  expect moved_to(Part(0, :gong), Point { x: -900.0, y: 900.0 }) is Part { x: 130, y: 416, .. }
}
