// What the page tells the synth on each tick, and what it hears back.
import ../rules/energies { Energy, are_zero }
import ../rules/instrument { Instrument }
import ../rules/parts { PartId, max_parts }
import ./hands { Stroke }
import ./synth { Command, Synth, energy_in, is_left_alone, is_let_go, is_on, is_untouched }
import ./wiring

// Something that happens once, and isn't repeated on the next tick.
pub type Event = Command where it is :strike(_) | :hush | :hush_part(_)

// Each batch says all that the synth should be doing, so the page and the synth can't drift apart.
pub data Orders { design: Instrument, transposition: Int, events: List<Event>, held: List<Stroke> }

pub data Reading { energies: List<List<Energy>>, is_at_rest: Bool }

spec fn plays(orders: Orders, part: Int) -> Bool {
  (any event in orders.events { event is :strike(touch) and touch.place.part == part })
    or any stroke in orders.held { stroke.place.part == part }
}

pub fn Orders.carry_out(self, edit target: Synth) -> Reading {
  // Whatever came before, the bows and breaths are now just those that the page holds.
  claim every stroke: Stroke {
    is_on(target, stroke) == (@held.has(stroke) and @design.part(stroke.place.part) is not none)
  }

  claim if @held.is_empty() { is_let_go(target) }

  // Orders that play nothing can't stop the instrument from dying away.
  claim energy_in(target) <= energy_in(old target)
  claim if is_untouched(old target) and every part: PartId { not plays(self, part) } {
    is_untouched(target)
  }

  // Nor can any orders wake a part that has no chain of joints to one that they play.
  claim every island: Set<Int> {
    if is_left_alone(old target, island)
        and wiring.is_island(@design, island)
        and every part: PartId { not (island.has(part) and plays(self, part)) } {
      is_left_alone(target, island)
    }
  }

  // The page stops asking once it hears that the synth is at rest, so that reading has to be blank.
  claim result.energies.size == max_parts
  claim every part: PartId {
    are_zero(result.energies[part]) == synth.is_still(target, part)
  }

  claim result.is_at_rest == (is_untouched(target) and energy_in(target) == 0)
  claim if result.is_at_rest {
    every part: PartId { are_zero(result.energies[part]) }
  }

  target.obey(:build(@design))
  target.obey(:transpose(@transposition))
  for event in @events { target.obey(event) }
  target.obey(:hold(@held))
  Reading { energies: target.energies(), is_at_rest: target.is_at_rest() }
}
