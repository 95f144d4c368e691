// Sand on a ringing plate gathers along its still lines, as Chladni showed. This scatters some.
import random
import ../rules/shapes { Kind, Mode, Spot, thousandths }

// The spots where grains come to rest under one resonance.
pub fn grains(kind: Kind, mode: Mode) -> List<Spot> {
  var found = List<Spot>(), scatter = random.new(1)
  for _ in 0..if kind.is_flat { 7000 } else { 2500 } {
    (x, y) = (scatter.float(), scatter.float())
    if kind == :gong and (x - 0.5).hypot(y - 0.5) > 0.49 { continue }
    spot = Spot { x: thousandths(x), y: thousandths(y) }
    if kind.motion(mode, spot).abs() < 0.12 * scatter.float() { found.push(spot) }
  }

  found
}

test "sand gathers only at the ends and the middle, under a string's second resonance" {
  found = grains(:string, 1)
  expect [0, 500, 1000].all(still => found.any(grain => (grain.x - still).abs() < 5))
  expect found.all(grain => [0, 500, 1000].any(still => (grain.x - still).abs() < 20))
}
