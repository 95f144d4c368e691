// The two parts whose resonances are being compared, and the joint that's suggested for them.
import ../rules/instrument { Joint }
import ../rules/parts { PartId }
import ../rules/shapes { Mode, Percent }
import ../rules/sharing { Match, Partners }
import ./selection
import ./workshop

type Choice = first_joint | newest | picked(PartId, PartId)

var chosen_parts = Choice.first_joint
var chosen_modes: (Mode, Mode)? = none

pub live partners: Partners? = chosen_partners() else newest_partners()
pub live shared: List<Match> = @partners?.shared() else []

// The shared resonance that the suggestion is for.
pub live focus: Match? =
  @shared.first_where(it => (it.first, it.second) == @chosen_modes) else @shared.first()

// There's nothing to suggest once a joint couples that resonance fully.
pub live suggestion: Joint? = if @focus is some(pair) and coupling(pair) != 100 {
  @partners?.suggest(pair, workshop.design)
} else {
  none
}

fn chosen_partners() -> Partners? {
  (first, second) = match @chosen_parts {
    :first_joint => try workshop.design.joints.first().map(it => (it.from.part, it.to.part))
    :newest => return none
    :picked(one, other) => (one, other)
  }

  Partners { first: try workshop.design.part(first), second: try workshop.design.part(second) }
}

fn newest_partners() -> Partners? {
  [.., first, second] = workshop.design.parts else return none
  Partners { first, second }
}

pub fn coupling(pair: Match) -> Percent? { @partners?.coupling(pair, workshop.design) }

// Choosing the part that's already on the other side swaps the two.
pub fn compare(first: PartId, second: PartId) {
  shown = @partners else return
  if (first, second) != (shown.first.id, shown.second.id) { @chosen_modes = none }
  @chosen_parts = if first == second {
    :picked(shown.second.id, shown.first.id)
  } else {
    :picked(first, second)
  }
}

pub fn compare_first_joint() { (@chosen_parts, @chosen_modes) = (:first_joint, none) }

pub fn compare_newest() { (@chosen_parts, @chosen_modes) = (:newest, none) }

pub fn choose(pair: Match) { @chosen_modes = (pair.first, pair.second) }

pub fn tune(pair: Match) {
  tuned = @partners?.in_tune(pair) else panic("only a tuning that can be made is offered")
  workshop.change(it => it.put(tuned))
  selection.select_part(tuned.id)
  choose(pair)
}
