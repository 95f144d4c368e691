// Measures what an instrument passes, on a network of its own that nobody hears.
import math
import ../rules/instrument { Instrument }
import ../rules/parts { PartId }
import ../rules/shapes { Mode, mode_count }
import ./hands { full_speed }
import ./rotation { steps_per_second }
import ./wiring

// A share of some energy, in billionths.
pub type Share = Int where 0 <= it <= whole
pub const whole = 1_000_000_000

// The energy is read every 2 ms, for 0.3 s.
const readings = 150
const steps_per_reading = steps_per_second / 500

// The most of one resonance's energy, set ringing alone, that another part comes to hold.
pub fn passed(design: Instrument, from: PartId, mode: Mode, to: PartId) -> Share {
  var network = wiring.empty_network(), most = 0.0
  wiring.rewire(edit network, design, 1.0)
  only_that_mode = List.filled_by(mode_count, it => if it == mode { 1.0 } else { 0.0 })
  network.bodies[from].push(only_that_mode, full_speed)
  for _ in 0..readings {
    for _ in 0..steps_per_reading { network.step() }
    most = max(most, math.sum(network.bodies[to].energies()))
  }

  (F64(whole) * most / (full_speed * full_speed)).to_int_clamped(0, whole)
}
