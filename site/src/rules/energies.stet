// Where the energy is, as the page shows it.
import math
import ./parts { Part, PartId, max_parts }

// A resonance's energy, where a firm blow gives about 1. The simulation's whole numbers can't give
// one that's outside this range.
pub type Energy = F64 where it == 0.0 or 1e-17 <= it <= 300.0

type Smoothed = F64 where 0.0 <= it <= 1000.0

// For each part's id, the energy in each of its resonances.
pub type Energies { by_part: List<List<Smoothed>> }
  claim @by_part.size == max_parts

pub spec fn are_zero(energies: [Energy]) -> Bool {
  every energy in energies { energy == 0.0 }
}

pub fn Energies.new() -> Energies {
  claim every part: PartId { result.is_silent(part) }

  Energies { by_part: List.filled(max_parts, List<Smoothed>()) }
}

pub fn Energies.is_silent(self, part: PartId) -> Bool {
  @by_part[part].all(energy => energy == 0.0)
}

// Whatever was shown before, a part is now shown as silent just if the reading says that it is.
pub fn Energies.follow(edit self, reading: [List<Energy>]) {
  claim every part, latest in reading { @is_silent(part) == are_zero(latest) }

  for part, latest in reading {
    @by_part[part] =
      List.filled_by(latest.size, mode => smoothed(@by_part[part].get(mode) else 0.0, latest[mode]))
  }
}

// Moves a third of the way to a new reading, so that fast beats don't make the glow flash. An exact
// zero is taken at once.
fn smoothed(shown: Smoothed, latest: Energy) -> Smoothed {
  claim (result == 0.0) == (latest == 0.0)

  if latest == 0.0 { 0.0 } else { shown + (latest - shown) / 3.0 }
}

pub fn Energies.by_mode(self, part: PartId) -> [F64] {
  claim @is_silent(part) == every energy in result { energy == 0.0 }

  @by_part[part]
}

pub fn Energies.in_part(self, part: PartId) -> F64 {
  claim if @is_silent(part) { result == 0.0 }

  var total = 0.0
  for energy in @by_part[part] { total += energy }

  total
}

// The parts that are to glow.
pub fn Energies.glowing(self, all: [Part]) -> List<Part> {
  claim every part: Part {
    result.has(part) == (all.has(part) and not @is_silent(part.id))
  }

  all.filter(part => not @is_silent(part.id))
}

// A part's share of the energy.
pub fn Energies.describe(self, part: PartId) -> Text {
  claim (result == "silent") == @is_silent(part)

  if @is_silent(part) { return "silent" }
  percent = 100.0 * @in_part(part) / math.sum_of(@by_part, modes => math.sum(modes))
  if percent < 1.0 { "<1%" } else { "{percent.to_fixed(0)}%" }
}

test "shares add up, and only nothing at all is silent" {
  var levels = Energies()
  levels.follow([[1.0, 2.0], [1.0], [1e-16], [0.0]])
  expect List.filled_by(5, part => levels.describe(part))
    == ["75%", "25%", "<1%", "silent", "silent"]
  levels.follow([[0.0, 0.0]])
  expect levels.describe(0) == "silent"
}
