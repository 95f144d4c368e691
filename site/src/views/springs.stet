// The joints on the bench.
import ../drawing/paths
import ../rules/instrument { Joint }
import ../rules/layout
import ../state/workshop

pub view Spring(joint: Joint, ...g) {
  (from, to) = layout.ends_of(workshop.design, joint)
  <g class="spring" ...>
    <path
      d={paths.spring(from, to, joint.stiffness)}
      stroke-width={1.0 + F64(joint.stiffness) / 7.0}
    />
    <circle class="pin" cx={from.x.round()} cy={from.y.round()} r="6"/>
    <circle class="pin" cx={to.x.round()} cy={to.y.round()} r="6"/>
  </g>
}
