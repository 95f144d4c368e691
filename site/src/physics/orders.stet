// What the page tells the synth on each tick, and what it hears back.
import ../rules/energies { Energy, are_zero }
import ../rules/instrument { Instrument, Place }
import ../rules/parts { PartId, max_parts }
import ../rules/phrase { Beat }
import ../rules/pitch { Semitones }
import ./faders { are_settled }
import ./hands { Stroke }
import ./player { Event, Playback, Player, is_released, is_spared }
import ./synth { energy_in, is_left_alone, is_let_go, is_on, is_untouched }
import ./wiring

// Each batch says all that the synth should be doing, so the page and the synth can't drift apart.
// The phrase transposes too, so there's a `transposition` only when she has just set one.
pub data Orders {
  design: Instrument,
  transposition: Semitones? = none,
  events: List<Event> = [],
  held: List<Stroke> = [],
  playback: Playback = :stopped,
  is_looped: Bool = false,
  solo: PartId? = none,
}

// - `beat`: how far the phrase has got, if it's playing
// - `landed`: where it has touched since the last reading
pub data Reading {
  energies: List<List<Energy>>,
  is_at_rest: Bool,
  transposition: Semitones,
  beat: Beat?,
  landed: List<Place>,
}

spec fn plays(orders: Orders, part: Int) -> Bool {
  (any event in orders.events { event is :strike(touch) and touch.place.part == part })
    or any stroke in orders.held { stroke.place.part == part }
}

pub fn Orders.carry_out(self, edit target: Player) -> Reading {
  // Whatever came before, the bows and breaths are now just those that she and the phrase hold.
  claim every stroke: Stroke {
    is_on(target.synth, stroke)
      == ((@held.has(stroke) or target.phrase_strokes().has(stroke))
        and @design.part(stroke.place.part) is not none)
  }

  claim if @held.is_empty() { is_released(target) }
  claim if @held.is_empty() and target.phrase is none { is_let_go(target.synth) }

  // A phrase stops when it's told to, and never starts by itself.
  claim target.phrase == match @playback {
    :stopped => none
    :starting(started) => some(started)
    :going_on => old target.phrase
    :going_on_with(changed) => if old target.phrase is none { none } else { some(changed) }
  }

  // The solo is the one that's ordered, and only a change to it starts a fade.
  claim target.synth.faders.solo == @solo
  claim if @solo == old target.synth.faders.solo and are_settled(old target.synth.faders) {
    are_settled(target.synth.faders)
  }

  // Orders that play nothing can't stop the instrument from dying away.
  claim energy_in(target.synth) <= energy_in(old target.synth)
  claim if is_untouched(old target.synth)
      and target.phrase is none
      and every part: PartId { not plays(self, part) } {
    is_untouched(target.synth)
  }

  // Nor can any orders wake a part that has no chain of joints to one that they or the phrase play.
  claim every island: Set<Int> {
    if is_left_alone(old target.synth, island)
        and wiring.is_island(@design, island)
        and player.spares(target.phrase, island)
        and every part: PartId { not (island.has(part) and plays(self, part)) } {
      is_left_alone(target.synth, island) and is_spared(target, island)
    }
  }

  // The page stops asking once it hears that the synth is at rest, so that reading has to be blank.
  claim result.energies.size == max_parts
  claim every part: PartId {
    are_zero(result.energies[part]) == synth.is_still(target.synth, part)
  }

  claim result.is_at_rest
    == (target.phrase is none and is_untouched(target.synth) and energy_in(target.synth) == 0)
  claim if result.is_at_rest {
    every part: PartId { are_zero(result.energies[part]) }
  }

  target.build(@design)
  if @transposition is some(semitones) { target.transpose(semitones) }
  for event in @events {
    invariant synth.design_of(target.synth) == @design
    invariant if is_untouched(old target.synth) and every part: PartId { not plays(self, part) } {
      is_untouched(target.synth)
    }

    // Only a blow on the island could wake it, and these orders have none.
    invariant every island: Set<Int> {
      if is_left_alone(old target.synth, island)
          and wiring.is_island(@design, island)
          and every part: PartId { not (island.has(part) and plays(self, part)) } {
        is_left_alone(target.synth, island)
      }
    }

    target.obey(event)
  }

  target.solo(@solo)
  target.follow(@held, @playback, @is_looped)
  landed = target.take_landed()
  Reading {
    energies: target.synth.energies(),
    is_at_rest: target.is_at_rest(),
    transposition: target.transposition,
    beat: target.beat(),
    landed,
  }
}
