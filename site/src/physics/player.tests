import random
import ../rules/examples { blow, phrase_of, stroke, touch }
import ../rules/phrase { Cue }
import ../rules/presets { Preset }
import ../rules/shapes { Spot }
import ./hands { Exciter, Touch }
import ./orders { Orders }

// A string that's joined to a gong, and a loose tube.
const bench = Preset.gong_string.build()

fn started(played: Phrase, is_looped: Bool = false) -> Player {
  var made = Player()
  _ = Orders { design: bench, playback: :starting(played), is_looped }.carry_out(edit made)
  made
}

fn run(edit running: Player, steps: Int) -> ignorable List<F32> {
  var block = List.filled(2 * steps, F32(0.0))
  running.fill(edit block)
  block
}

fn is_still(running: Player, part: PartId) -> Bool {
  running.synth.energies()[part].all(energy => energy == 0.0)
}

// Up to eight touches in the first 60 beats, so that they often overlap or share a beat.
fn drawn_phrase(edit rng: random.Rng) -> Phrase {
  var cues = List<Cue>()
  for _ in 0..=rng.below(8) {
    (exciter, start) = (Exciter.all[rng.below(3)], rng.below(7) * 10)
    end = if exciter == :mallet { start + 1 } else { start + 10 + rng.below(4) * 10 }
    place = Place { part: rng.below(3), spot: Spot { x: rng.below(1001), y: rng.below(1001) } }
    slides: List<phrase.Slide> =
      List.filled_by(rng.below((end - start + 4) / 6 + 1), i => (start + 3 * i, 90 * i, 400))
    semitones = rng.below(24) - 11
    cues.push(Cue {
      start,
      end,
      touch: Touch { exciter, place, force: rng.below(101) },
      semitones,
      slides,
    })
  }

  phrase_of(cues, 100)
}

// The phrase played by hand on a plain synth, which is told of a stroke only when it changes.
fn by_hand(played: Phrase, passes: Int) -> List<F32> {
  var plain = Synth(), sound = List<F32>(), block = List.filled(320, F32(0.0))
  plain.obey(:build(bench))
  for beat in 0..passes * played.length {
    now = beat % played.length
    if now == 0 { plain.obey(:hold([])) }
    var held = List<Stroke>(), has_changed = false
    for cue in played.cues.value {
      if cue.start == now { plain.obey(:transpose(cue.semitones)) }
      if cue.start == now and cue.touch.exciter == :mallet { plain.obey(:strike(cue.touch)) }
      has_changed =
        has_changed or now == cue.start or now == cue.end or cue.slides.any(it => it.0 == now)
      if cue.touch.exciter == :mallet or now < cue.start or now >= cue.end { continue }
      var moved = cue.touch
      for (at, x, y) in cue.slides {
        if at <= now { moved.place.spot = Spot { x, y } }
      }

      held.push(moved)
    }

    if has_changed { plain.obey(:hold(held)) }
    plain.fill(edit block)
    sound.extend(block)
  }

  sound
}

test "a loop gives the same samples as playing by hand, however the blocks and the orders fall" (
  seed: u32,
) {
  var rng = random.new(seed)
  played = drawn_phrase(edit rng)
  var running = Player(), heard = List<F32>()
  running.transpose(rng.below(12))
  _ = Orders { design: bench, playback: :starting(played), is_looped: true }.carry_out(edit running)
  while heard.size < 64_000 {
    steps = [1, 31, 128, 160, 512, 3200][rng.below(6)]
    heard.append(run(edit running, min(steps, 32_000 - heard.size / 2)))
    for _ in 0..rng.below(3) {
      _ = Orders { design: bench, playback: :going_on, is_looped: true }.carry_out(edit running)
    }
  }

  expect heard == by_hand(played, 2)
}

test "the tenth blow of a loop falls exactly nine lengths after the first" {
  var running = started(phrase_of([blow(0, 0)], 203), is_looped: true), blows = List<Int>()
  for step in 0..10 * 203 * 160 {
    run(edit running, 1)
    if not running.take_landed().is_empty() { blows.push(step) }
  }

  expect blows == List.filled_by(10, pass => pass * 32_480)
  expect is_still(running, 2) and not is_still(running, 1)
}

test "a stroke that's held to the end of a pass starts afresh in the next" {
  played = phrase_of([stroke(:breath, 2, 0, 100)], 100)
  var running = started(played, is_looped: true)
  expect run(edit running, 32_000) == by_hand(played, 2)
}

test "without Loop a phrase ends with its pass, and takes its breath off" {
  var running = started(phrase_of([stroke(:breath, 2, 0, 100)], 100))
  run(edit running, 15_999)
  expect running.beat() == 99
  run(edit running, 1)
  expect running.beat() is none and not running.is_at_rest()
  run(edit running, 48_000)
  expect running.is_at_rest()
}

test "a phrase isn't at rest during a silence" {
  var running = started(phrase_of([blow(2, 90)], 100))
  expect run(edit running, 90 * 160).all(sample => sample == 0.0) and not running.is_at_rest()
  expect run(edit running, 32).any(sample => sample != 0.0)
}

test "stopping takes the phrase's breath off, and leaves hers on" {
  var running = started(phrase_of([stroke(:breath, 2, 0, 6000)], 6000))
  hers = touch(each(Exciter.bow, :breath), each(0, 2))
  _ = Orders { design: bench, held: [hers], playback: :going_on }.carry_out(edit running)
  run(edit running, 3200)
  _ = Orders { design: bench, held: [hers] }.carry_out(edit running)
  expect not is_still(running, 2)
  run(edit running, 48_000)
  expect [is_still(running, 0), is_still(running, 2)]
    == [hers.place.part != 0, hers.place.part != 2]
}

test "damping a phrase that plays on silences it, and its breath comes back" {
  var running = started(phrase_of([blow(0, 0), stroke(:breath, 2, 0, 100)], 100))
  run(edit running, 1000)
  _ = Orders { design: bench, events: [:damp], playback: :going_on }.carry_out(edit running)
  expect is_still(running, 0) and is_still(running, 2)
  run(edit running, 1000)
  expect is_still(running, 0) and not is_still(running, 2)
}

test "the latest touch sets the transposition, whether it's hers or the phrase's" {
  var running = started(phrase_of([blow(0, 0, semitones: 3), blow(0, 50, semitones: -2)], 100))
  var heard = List<Int>()
  for hers in [none, some(5), none, none] {
    run(edit running, 15 * 160)
    orders = Orders { design: bench, transposition: hers, playback: :going_on }
    heard.push(orders.carry_out(edit running).transposition)
  }

  expect heard == [3, 5, 5, -2]
}

test "a changed phrase keeps its place, and doesn't start again once it has ended" {
  var running = started(phrase_of([blow(0, 0), blow(2, 50)], 100))
  changed = Orders { design: bench, playback: :going_on_with(phrase_of([blow(0, 0)], 100)) }
  run(edit running, 40 * 160)
  expect changed.carry_out(edit running).beat == 40
  run(edit running, 60 * 160)
  expect changed.carry_out(edit running).beat is none and is_still(running, 2)
}
