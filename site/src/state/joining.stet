// The spring tool. A spring is dragged from one part to another, or its ends are clicked in turn.
import ../rules/instrument { Joint, Place }
import ./editing

pub var is_on = false

// The end that's been fixed so far.
pub var start: Place? = none

pub fn pick_up() { (@is_on, @start) = (true, none) }

pub fn put_down() { (@is_on, @start) = (false, none) }

pub fn let_go() { @start = none }

pub fn press(place: Place?) {
  if not finish(place) { @start = place }
}

// A spring that's let go on its first part stays there, and waits for a second click.
pub fn lift(place: Place?) {
  if not finish(place) and place is none { let_go() }
}

fn finish(place: Place?) -> Bool {
  (some(from), some(to)) = (@start, place) else return false
  if from.part == to.part { return false }
  editing.join(Joint { from, to })
  true
}
