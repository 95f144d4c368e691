// Two parts' resonances on one scale of pitch. Each is a bar that grows with its energy, and the
// shared ones are linked across the middle.
import ../drawing/colors { color_of }
import ../drawing/light
import ../rules/parts { Part, highest_hertz }
import ../rules/sharing { Partners }
import ../state/comparing
import ../state/engine

const width = 330.0
const lowest_hertz = 55.0

fn x_of(hertz: F64) -> F64 {
  (width * (hertz / lowest_hertz).ln() / (highest_hertz / lowest_hertz).ln()).round_to(1)
}

pub view Spectrum(partners: Partners) {
  <svg
    class="spectrum"
    viewBox="0 -42 334 98"
    role="img"
    aria-label="The resonances of {partners.first.name()} above those of {partners.second.name()}"
  >
    for hertz in [100, 200, 500, 1000, 2000, 5000] {
      x = x_of(F64(hertz))
      <line class="scale" x1={x} x2={x} y1="-40" y2="42"/>
      <text x={x} y="53">
        if hertz < 1000 { "{hertz} Hz" } else { "{hertz / 1000} kHz" }
      </text>
    }
    <Bars part={partners.first} direction={-1.0}/>
    <Bars part={partners.second} direction={1.0}/>
    for i, pair in comparing.shared key i {
      is_chosen = comparing.focus == pair
      <circle
        class.chosen={is_chosen}
        cx={x_of(partners.first.hertz(pair.first))}
        r={if is_chosen { 4.5 } else { 2.5 }}
      />
    }
  </svg>
}

view Bars(part: Part, direction: F64) {
  live positions = part.resonances().map(hertz => x_of(hertz))

  energies = engine.levels.by_mode(part.id)

  <g class="bars" stroke="{color_of(part.id)}">
    for mode, x in @positions key mode {
      // A resonance has no energy until the synth has started.
      length = 9.0 + 24.0 * light.brightness(energies.get(mode) else 0.0)
      <line x1={x} x2={x} y1={7.0 * direction} y2={((7.0 + length) * direction).round()}/>
    }
  </g>
}
