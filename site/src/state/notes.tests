import json
import random
import test_tabs { BrowserTab, css, wait }
import ../helpers { add_new, click_at, open_muted, open_preset, open_quiet, shift, sounding }
import ../rules/instrument { Instrument }
import ../rules/pitch

with test_tabs

test "a held key keeps the selected part sounding, until the last key is up" {
  set_time_limit(120s)
  tab = open_muted()
  tab.click(css(".tag", showing: "Tube C"))
  tab.click("Breath")
  tab.key_down("a")
  tab.key_down("g")
  expect tab.texts(css(".keys .down")) == ["A", "G"]
  expect tab.texts(css(".shift")) == ["all parts 2 semitones down"]
  tab.key_up("g")
  wait(2s)
  expect tab.texts(css(".shift")) == ["all parts 9 semitones down"]
  expect sounding(tab) == [false, false, true]
  tab.key_up("a")
  wait(2s)
  expect sounding(tab) == [false, false, false]
}

test "a key on the screen plays too, and touching the bench returns to the written pitch" {
  tab = open_muted()
  if each(true, false) { tab.click("B♭2") } else { tab.press_in("B♭2", "enter") }
  wait(500ms)
  expect sounding(tab) == [true, true, false] and tab.count(css(".keys .down")) == 0
  expect tab.texts(css(".shift")) == ["all parts 1 semitone up"]
  click_at(tab, 180.0, 140.0)
  expect tab.count(css(".shift")) == 0
}

test "the keys play where the part was last touched, even at the string's dead end" {
  tab = open_muted()
  click_at(tab, 50.0, 140.0)
  tab.press("h")
  wait(100ms)
  expect sounding(tab) == [false, false, false]
}

test "the keyboard alone chooses where the keys play" {
  tab = open_muted()
  for (spot, is_heard) in [("0", false), ("250", true)] {
    tab.type("Play at →", spot)
    tab.press("h")
    wait(100ms)
    expect sounding(tab) == [is_heard, is_heard, false]
  }

  // The string runs from 60 to 500.
  expect tab.attribute(css(".keys-spot"), "cx") == "170"
}

// On a Dvorak keyboard, the O of Solo's shortcut is where the note S is.
test "letting go of a key that played no note leaves the pitch alone" {
  tab = open_muted()
  tab.click("Bow")
  tab.key_down("h")
  tab.type("Pitch", "47")
  tab.key_down("ctrl")
  tab.press("s")
  tab.key_up("ctrl")
  expect tab.texts(css(".keys .down")) == ["H"] and tab.texts(css(".shift")) == []
}

fn record_on_halo() -> BrowserTab {
  tab = open_quiet()
  open_preset(tab, "Cello with a halo")
  tab.click("Record")
  tab
}

// Stops the recording, and gives the part and the note of each touch, as Play would sound it.
fn recorded_notes(tab: BrowserTab) -> List<Text> {
  tab.click("Stop")
  design = json.decode<Instrument>(tab.stored(:local, "instrument") else return [])
  played = design.phrase else return []
  played.cues.value.map(cue => {
    part = design.part_under(cue.touch.place)
    "{part.name()} {pitch.note_name(part.note + cue.semitones)}"
  })
}

// A step presses a letter, lets one go, or else clicks a tag.
fn take_steps(tab: BrowserTab, steps: [Str]) {
  for step in steps {
    match step[0] {
      '+' => tab.key_down(step[1..])
      '-' => tab.key_up(step[1..])
      else => tab.click(css(".tag", showing: step))
    }

    wait(100ms)
  }
}

test "a bow goes back to the key that's still down on its own part, whatever is selected" {
  tab = record_on_halo()
  take_steps(tab, ["+a", "+d", "String B", "-d"])
  expect shift(tab) == ""
  expect recorded_notes(tab) == ["String A C3", "String A E3", "String A C3"]
}

test "letting go of the earlier key leaves the note alone, whatever is selected" {
  tab = record_on_halo()
  take_steps(tab, ["+a", "+d", "String B", "-a"])
  expect shift(tab) == "all parts 4 semitones up"
  expect recorded_notes(tab) == ["String A C3", "String A E3"]
}

test "a key that's pressed after another part is selected takes the bow there" {
  tab = record_on_halo()
  take_steps(tab, ["+a", "String B", "+d", "-d"])
  expect shift(tab) == "all parts 7 semitones down"
  expect recorded_notes(tab) == ["String A C3", "String B E3", "String B C3"]
}

// The halo's parts and a new gong, each with its octave and its semitones above that octave's C.
const selectable = [("String A", 3, 0), ("String B", 3, 7), ("Plate D", 4, 0), ("Gong E", 3, 9)]
const playable = [("a", "C", 0), ("d", "E", 4), ("h", "A", 9)]

test "in any order of keys and selections, a stroke sounds the latest key that's down" {
  set_time_limit(180s)
  seed = each(0..4)
  var rng = random.new(seed), down = List<Int>(), heard = List<Text>()
  tab = record_on_halo()
  tab.click(if seed % 2 == 0 { "Bow" } else { "Breath" })
  add_new(tab, "Gong")
  var selected = 3, played = 3
  for _ in 0..30 {
    (key, latest) = (rng.below(3), down.last())
    if rng.below(3) == 0 {
      selected = rng.below(4)
      take_steps(tab, [selectable[selected].0])
    } else if down.has(key) {
      down.retain(other => other != key)
      take_steps(tab, ["-{playable[key].0}"])
    } else {
      down.push(key)
      played = selected
      take_steps(tab, ["+{playable[key].0}"])
    }

    sounded = down.last() else continue
    ((part, octave, own), (_, name, wanted)) = (selectable[played], playable[sounded])
    if sounded != latest { heard.push("{part} {name}{octave}") }
    way = if wanted > own { "up" } else { "down" }
    expect shift(tab)
      == if wanted == own { "" } else { "all parts {(wanted - own).abs()} semitones {way}" }
  }

  expect recorded_notes(tab) == heard
}
