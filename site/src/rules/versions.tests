import ./examples { blow, phrase_of }
import ./presets { Preset }

const played = phrase_of([blow(0, 0), blow(2, 50)], 100)

fn recorded() -> Version { Version(Preset.gong_string.build()).with_recording(played) }

test "a phrase is the same recording until it has lost all of its touches" {
  var design = recorded().design
  for (removed, is_same) in [(2, true), (0, false)] {
    design.remove(removed)
    expect recorded().edited_to(design).shares_recording_with(recorded()) == is_same
  }
}

test "playing the same thing again makes another recording" {
  expect not recorded().with_recording(played).shares_recording_with(recorded())
}

test "another instrument has the same recording just if it has the very same phrase" {
  var opened = Preset.chain.build()
  for (its_own, is_same) in [(played, true), (phrase_of([blow(0, 0)], 100), false)] {
    opened.set_phrase(its_own)
    expect recorded().replaced_by(opened).shares_recording_with(recorded()) == is_same
  }
}
