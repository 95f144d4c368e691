// Where the energy is, as the page shows it.
import math
import ./parts { PartId, max_parts }

// For each part's id, the energy in each of its resonances.
pub type Energies { by_part: List<List<F64>> }

pub fn Energies.new() -> Energies { Energies { by_part: List.filled(max_parts, List<F64>()) } }

// Moves a third of the way to a new reading, so that fast beats don't make the glow flash. An exact
// zero is taken at once.
pub fn Energies.follow(edit self, reading: [List<F64>]) {
  for part, latest in reading {
    @by_part[part] = List.filled_by(latest.size, mode => {
      shown = @by_part[part].get(mode) else 0.0
      if latest[mode] == 0.0 { 0.0 } else { shown + (latest[mode] - shown) / 3.0 }
    })
  }
}

pub fn Energies.by_mode(self, part: PartId) -> [F64] { @by_part[part] }

pub fn Energies.in_part(self, part: PartId) -> F64 { math.sum(@by_part[part]) }

// A part's share of the energy. It's "silent" only if the part has none at all.
pub fn Energies.describe(self, part: PartId) -> Text {
  if @in_part(part) == 0.0 { return "silent" }
  percent = 100.0 * @in_part(part) / math.sum_of(@by_part, modes => math.sum(modes))
  if percent < 1.0 { "<1%" } else { "{percent.to_fixed(0)}%" }
}

test "shares add up, and only nothing at all is silent" {
  var levels = Energies()
  levels.follow([[1.0, 2.0], [1.0], [1e-16], [0.0]])
  expect List.filled_by(5, part => levels.describe(part))
    == ["75%", "25%", "<1%", "silent", "silent"]
  levels.follow([[0.0, 0.0]])
  expect levels.describe(0) == "silent"
}
