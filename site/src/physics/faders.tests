import random
import ../rules/examples { blow, phrase_of, stroke, touch }
import ../rules/presets { Preset }
import ./measures { peak }
import ./orders { Orders }
import ./player { Event, Player }

// A string that's joined to a gong, and a loose tube.
const bench = Preset.gong_string.build()

// The key H, on String A.
const struck: List<Event> = [:damp, :strike(touch(:mallet, 0))]

// Returns the samples for each ear in turn.
fn run(edit running: Player, orders: Orders, milliseconds: Int) -> ignorable List<F64> {
  var block = List.filled(64 * milliseconds, F32(0.0))
  _ = orders.carry_out(edit running)
  running.fill(edit block)
  block.map(sample => F64(sample))
}

// What a sample was before it was bent to fit the speakers.
fn unbent(sample: F64) -> F64 { sample / (1.0 - sample * sample).sqrt() }

test "a soloed part has its usual side and loudness, even if the blow comes with the solo" {
  var running = Player()
  for (solo, left, right) in [(some(1), 0.06, 0.11), (some(0), 0.42, 0.26), (none, 0.43, 0.30)] {
    sound = run(edit running, Orders { design: bench, events: struck, solo }, 2000)
    expect (peak(sound, 0) - left).abs() < 0.01 and (peak(sound, 1) - right).abs() < 0.01
  }
}

fn blow_with(solo: PartId?) -> List<F64> {
  var running = Player()
  run(edit running, Orders { design: bench, events: struck, solo }, 200)
}

test "the solos add up to the whole sound, and a silent part's solo is exact silence" {
  (whole, string, gong, tube) = (blow_with(none), blow_with(0), blow_with(1), blow_with(2))
  expect tube.all(sample => sample == 0.0)
  for i, sample in whole {
    expect (unbent(string[i]) + unbent(gong[i]) - unbent(sample)).abs() < 1e-6
  }
}

test "the instrument comes to rest as usual, whichever part is heard" {
  orders = Orders { design: bench, solo: each(none, some(0), some(1), some(2)) }
  var running = Player()
  run(edit running, Orders { ..orders, events: struck }, 7300)
  expect not running.is_at_rest()
  run(edit running, orders, 200)
  expect running.is_at_rest()
}

test "under a bow, a switch glides from one sound to the very samples of the other in 10 ms" {
  (from, to) = (each(none, some(0), some(1)), each(none, some(0), some(1), some(2)))
  bowed = Orders { design: bench, held: [touch(:bow, 0)] }
  var before = Player(), after = Player()
  run(edit before, Orders { ..bowed, solo: from }, 500)
  run(edit after, Orders { ..bowed, solo: to }, 500)
  var switched = copy before
  left = run(edit before, Orders { ..bowed, solo: from }, 40)
  reached = run(edit after, Orders { ..bowed, solo: to }, 40)
  heard = run(edit switched, Orders { ..bowed, solo: to }, 40)
  expect heard[64 * 10..] == reached[64 * 10..]

  // Wherever the two sounds differ enough to tell, it has gone about as far as the time has.
  for i in 0..64 * 10 {
    gap = unbent(reached[i]) - unbent(left[i])
    gone = unbent(heard[i]) - unbent(left[i])
    expect (gone - gap * F64(i) / 640.0).abs() <= 0.1 * gap.abs() + 1e-6
  }
}

test "a fade that's turned back goes on from where it was" {
  var moving = Faders(), last = 1.0
  for (solo, steps) in [(some(1), 200), (none, 100), (some(2), 100), (some(0), 320)] {
    moving.aim(solo)
    for _ in 0..steps {
      moving.step()
      expect (moving.pass(0, 1.0) - last).abs() < 0.005
      last = moving.pass(0, 1.0)
    }
  }

  expect [0, 1, 2].map(part => moving.pass(part, 1.0)) == [1.0, 0.0, 0.0]
}

test "no run of solos changes any motion, and after them the samples are as if there'd been none" (
  seed: u32,
) {
  var rng = random.new(seed), plain = Player(), soloed = Player()
  design = [Preset.gong_string, :bell_pipe, :halo, :chain][rng.below(4)].build()
  played = phrase_of([blow(rng.below(3), 0, semitones: 3), stroke(:breath, 1, 2, 12)], 100)
  var orders = Orders { design, playback: :starting(played) }
  for _ in 0..12 {
    (solo, milliseconds) = (PartId.of(rng.below(5) - 1), rng.below(20))
    run(edit plain, orders, milliseconds)
    run(edit soloed, Orders { ..orders, solo }, milliseconds)
    expect soloed.synth.energies() == plain.synth.energies() and soloed.beat() == plain.beat()
    events: List<Event> = [:damp, :damp_part(rng.below(3)), :strike(touch(:mallet, rng.below(3)))]
    orders = Orders {
      design,
      events: events[rng.below(4)..],
      held: if rng.below(2) == 0 { [touch(:bow, rng.below(3))] } else { [] },
      playback: :going_on,
    }
  }

  run(edit plain, orders, 10)
  run(edit soloed, orders, 10)
  expect run(edit soloed, orders, 10) == run(edit plain, orders, 10)
}
