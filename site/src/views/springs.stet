// The joints on the bench.
import ../drawing/paths
import ../rules/instrument { Joint }
import ../rules/layout
import ../state/joining
import ../state/pointers
import ../state/workshop

pub view Spring(joint: Joint, is_selected: Bool) {
  (from, to) = layout.ends_of(workshop.design, joint)

  <g class="spring joint" class.selected={is_selected}>
    <path
      d={paths.spring(from, to, joint.stiffness)}
      stroke-width={1.0 + F64(joint.stiffness) / 7.0}
    />
    <circle class="pin" cx={from.x.round()} cy={from.y.round()} r="6"/>
    <circle class="pin" cx={to.x.round()} cy={to.y.round()} r="6"/>
  </g>
}

// A spring that has one end fixed, and the other in the hand.
pub view LooseSpring() {
  start = joining.start else return
  from = layout.point_of(workshop.design.part(start.part) else return, start.spot)

  <g class="spring loose selected">
    if pointers.cursor is some(to) { <path d={paths.spring(from, to, 6)} stroke-width="2"/> }
    <circle class="pin" cx={from.x} cy={from.y} r="6"/>
  </g>
}
