// The chosen resonance on the bench: sand at its still points, and a ghost of the suggested joint.
import ../drawing/paths
import ../drawing/sand
import ../rules/layout
import ../rules/parts { Part }
import ../rules/shapes { Kind, Mode }
import ../state/comparing
import ../state/workshop

pub view Suggestion() {
  (some(partners), some(pair)) = (comparing.partners, comparing.focus) else return

  <Sand part={partners.first} kind={partners.first.kind} mode={pair.first}/>
  <Sand part={partners.second} kind={partners.second.kind} mode={pair.second}/>

  (from, to) = layout.ends_of(workshop.design, comparing.suggestion else return)

  <g class="suggested">
    <path d={paths.through([from, to])}/>
    <circle cx={from.x.round()} cy={from.y.round()} r="9"/>
    <circle cx={to.x.round()} cy={to.y.round()} r="9"/>
    // A spring between the same parts would run through the label.
    if comparing.coupling(pair) is none {
      <text x={(from.x + to.x) / 2.0} y={(from.y + to.y) / 2.0 - 16.0}>
        "best for {partners.first.hertz(pair.first).to_fixed(0)} Hz"
      </text>
    }
  </g>
}

// The kind is passed by itself so that moving or tuning the part doesn't scatter the sand again.
view Sand(part: Part, kind: Kind, mode: Mode) {
  live dots = dots_of(kind, mode)

  <path class="sand" transform="translate({part.x} {part.y})" d={@dots}/>
}

fn dots_of(kind: Kind, mode: Mode) -> Text {
  (width, height) = layout.extent(kind)
  spread = if kind.is_flat { height } else { 0.7 * height }
  var dots = ""
  for grain in sand.grains(kind, mode) {
    (x, y) = (F64(grain.x - 500) * width / 1000.0, F64(grain.y - 500) * spread / 1000.0)
    dots.add("M{x.round_to(1)} {y.round_to(1)}h.1")
  }

  dots
}
