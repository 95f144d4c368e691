// How brightly each point of a part glows.
import colors { Color }
import ../rules/shapes { Kind, Spot, mode_count }

// Samples of a kind of part, in rows. For each resonance, `weights` has the share of its energy
// that's at each sample, which goes with the square of its motion there.
pub data Grid { columns: Size, rows: Size, weights: List<List<F64>> }

pub fn Grid.new(kind: Kind) -> Grid {
  (columns, rows) = if kind.is_flat { (56, 56) } else { (160, 1) }
  spots = List.filled_by(columns * rows, i => Spot {
    x: (2 * (i % columns) + 1) * 500 / columns,
    y: (2 * (i / columns) + 1) * 500 / rows,
  })

  weights = List.filled_by(mode_count, mode => spots.map(spot => kind.motion(mode, spot).powi(2)))
  Grid { columns, rows, weights }
}

// The eye, like the ear, needs a wide range of energies squeezed. This goes from 0 to 1.
pub fn brightness(energy: F64) -> F64 { (energy / (energy + 0.06)).pow(0.28) }

// Each sample's brightness. Only the peak is squeezed, so that the pattern keeps its contrast.
pub fn Grid.light(self, energies: [F64]) -> List<F64> {
  var density = List.filled(@columns * @rows, 0.0)
  for mode, energy in energies {
    for i, weight in @weights[mode] { density[i] += energy * weight }
  }

  peak = density.max() else 0.0
  if peak == 0.0 { return density }
  scale = brightness(peak) / peak
  density.map(it => it * scale)
}

// Red, green, blue and alpha for each sample. The brightest ones turn toward white.
pub fn pixels(light: [F64], color: Color) -> List<u8> {
  var bytes = List<u8>()
  for level in light {
    white = 0.8 * level.powi(3)
    for channel in [color.red(), color.green(), color.blue()] {
      bytes.push(byte(F64(channel) * (1.0 - white) + 255.0 * white))
    }

    bytes.push(byte(255.0 * level))
  }

  bytes
}

fn byte(value: F64) -> u8 { u8(value.to_int_clamped(0, 255)) }

test "a string's second resonance lights its quarters, and not its middle" {
  light = Grid(:string).light([0.0, 10.0])
  expect light[40] > 0.95 and light[120] > 0.95 and light[80] < 0.01 and light[0] < 0.01
}

expect Grid(:gong).light([0.0, 0.0]).all(level => level == 0.0)
