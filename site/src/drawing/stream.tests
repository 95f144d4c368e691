import ./paths

test "each band is as wide as its part's share" {
  moments: List<List<F64>> = [[0.0, 0.0], [3e9, 1e9]]
  expect paths.through(band(moments, 0)) == "M417 0L420 -35L420 17.5L417 0"
  expect paths.through(band(moments, 1)) == "M417 0L420 17.5L420 35L417 0"
}
