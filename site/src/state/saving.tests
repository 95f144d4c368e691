import codec
import math
import sha256
import test_tabs { css, open_tab, wait }
import ../helpers { link_to, open_muted, record, saved_sound, solo_part, sounding }
import ../physics/hands { Touch }
import ../physics/measures { in_ear, level_of, peak, sound_in }
import ../rules/examples { made_of, on, phrase_of }
import ../rules/parts { Part }
import ../rules/phrase { Cue }
import ../rules/pitch

with test_tabs

fn seconds(samples: [F64]) -> F64 { F64(samples.size) / 64_000.0 }

test "a blow on the string is saved from its first millisecond to silence, and always alike" {
  set_time_limit(120s)
  tab = open_tab("/")
  tab.set_frame_rate(4)
  expect tab.is_disabled("Save sound")
  record(tab, "h", 1s)
  file = saved_sound(tab)
  samples = sound_in(file)
  expect tab.downloads().map(it => it.name) == ["grafted-instrument.wav"]
  expect samples[..64].any(it => it != 0.0) and samples[samples.size - 64..].all(it => it == 0.0)
  expect 7.3 <= seconds(samples) <= 7.5

  tab.click("Mute")
  expect saved_sound(tab) == file
  tab.press("k")
  wait(100ms)
  expect sounding(tab)[0] and saved_sound(tab) == file
}

test "during a solo the file has just that part, and the page says so" {
  set_time_limit(120s)
  tab = open_tab("/")
  tab.set_frame_rate(4)
  record(tab, "h", 500ms)
  whole = saved_sound(tab)
  warning = "Saved only Gong B, since it was soloed. Hear all to save every part."
  expect not tab.has_text(css("body"), "Saved only")
  solo_part(tab, "Gong B")
  alone = sound_in(saved_sound(tab))
  expect (peak(alone, 0) - 0.06).abs() < 0.01 and (peak(alone, 1) - 0.11).abs() < 0.01
  expect alone.size == sound_in(whole).size and tab.is_visible(warning)
  tab.click("Hear all")
  expect saved_sound(tab) == whole
}

test "the file ends with the phrase or when the tube is at rest, whichever is later" {
  set_time_limit(120s)
  tab = open_tab("/")
  tab.set_frame_rate(4)
  tab.click("Tube C")
  record(tab, "h", 3s)
  samples = sound_in(saved_sound(tab))
  expect 3.0 <= seconds(samples) <= 3.1 and samples[76_800..].all(it => it == 0.0)
  expect peak(samples, 0).to_fixed(2) == "0.19" and peak(samples, 1).to_fixed(2) == "0.11"
  record(tab, "h", 200ms)
  expect 1.1 <= seconds(sound_in(saved_sound(tab))) <= 1.3
}

test "saving shows that it's working, isn't seen on the bench, and has the design as it was" {
  set_time_limit(120s)
  tab = open_muted()
  tab.click("Tube C")
  record(tab, "h", 500ms)
  before = saved_sound(tab)
  tab.click("Damp")
  wait(100ms)
  always(
    () => not sounding(tab).has(true),
    () => {
      tab.click("Save sound")
      expect tab.is_visible("Saving the sound…")
      tab.click("Remove")
      wait(100ms)
    },
  )

  expect not tab.is_visible("Saving the sound…")
  expect tab.downloads().map(it => it.body) == [before, before]
}

// Of the notes from A2 to E♭3, the one whose six lowest overtones are the strongest in the left
// ear, during the 0.3 s from `start`.
fn note_at(samples: [F64], start: F64) -> Text {
  first = (start * 32_000.0).to_int_clamped()
  left = in_ear(samples[2 * first..2 * (first + 9600)], 0)
  note = List.filled_by(7, i => 45 + i).max_by(it => {
    math.sum(List.filled_by(6, i => level_of(left, F64(i + 1) * pitch.hertz(it, 0))))
  })

  pitch.note_name(note else panic("there are seven notes"))
}

test "the phrase keeps its own tool, force and part, and follows the string's pitch" {
  set_time_limit(120s)
  tab = open_muted()
  record(tab, "h k", 400ms)
  file = saved_sound(tab)
  tab.click("Bow")
  tab.type("Force", "10")
  tab.click("Gong B")
  expect saved_sound(tab) == file
  expect [0.0, 0.4].map(start => note_at(sound_in(file), start)) == ["A2", "C3"]

  tab.click("Play")
  wait(100ms)
  expect tab.attribute(css(".mark"), "cx") == "113" and tab.count(css(".shift")) == 0
  wait(400ms)
  expect tab.texts(css(".shift")) == ["all parts 3 semitones up"]

  tab.click("String A")
  tab.type("Pitch", "47")
  raised = sound_in(saved_sound(tab))
  expect [0.0, 0.4].map(start => note_at(raised, start)) == ["B2", "D3"]
}

// A change to this changes how phrases that are already saved sound.
test "a link's transposed breath on a plate is saved as the very same file" {
  set_time_limit(120s)
  breath = Touch { exciter: :breath, place: on(0, 300, y: 400), force: 60 }
  var design = made_of([Part { ..Part(0, :plate), note: 64, ring: 10 }])
  design.set_phrase(
    phrase_of([Cue { start: 0, end: 100, touch: breath, semitones: 5, slides: [] }], 200)
  )
  file = saved_sound(open_tab(link_to(design)))
  expect file.size == 263_724
  expect [0, 1].map(ear => (32_767.0 * peak(sound_in(file), ear)).round()) == [9038.0, 9038.0]
  expect codec.hex(sha256.sha256(file))
    == "c04a27ecc52903c5f53163a9facf908685687608be0fdecdf4f494133ef75597"
}
