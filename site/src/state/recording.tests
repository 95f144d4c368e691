import codec
import json
import test_tabs { BrowserTab, wait }
import ../helpers {
  add_new, click_at, names, open_preset, open_quiet, phrase_time, point, press_at, record, touches,
}
import ../rules/instrument { Instrument }

with test_tabs

// Each touch of the saved phrase, with its tool, part, spot, force, semitones and slides.
fn saved_touches(tab: BrowserTab) -> List<Text> {
  design = json.decode<Instrument>(tab.stored(:local, "instrument") else return [])
  played = design.phrase else return []
  played.cues.value.map(cue => {
    Touch { exciter, place, force } = copy cue.touch
    slides = cue.slides.map(((beat, x, _)) => ", to {x} at {beat}").join("")
    "{exciter.name} {force} on {place.part} at {place.spot.x}, {cue.semitones}{slides}"
  })
}

test "Record waits for her first touch, and the phrase runs from there to Stop" {
  tab = open_quiet()
  tab.click("Record")
  wait(2s)
  expect tab.is_visible("Waiting for your first touch…")
  tab.press("h")
  wait(1s)
  expect phrase_time(tab) == "1.0 of 30.0 s" and touches(tab) == ["0+1"]
  tab.click("Stop")
  expect phrase_time(tab) == "1.0 s" and saved_touches(tab) == ["mallet 60 on 0 at 120, 0"]
  record(tab, "h", 200ms)
  expect phrase_time(tab) == "0.5 s"
}

test "it takes down each touch's tool, part, spot, slides, force, transposition and time" {
  tab = open_quiet()
  tab.click("Record")
  tab.press("k")
  wait(104ms)
  tab.type("Force", "25")
  tab.click("Bow")
  press_at(tab, 200.0, 440.0)
  wait(96ms)
  point(tab, 290.0, 440.0)
  wait(100ms)
  tab.pointer_up()
  tab.click("Breath")
  tab.key_down("a")
  wait(100ms)
  tab.type("Play at →", "40")
  wait(100ms)
  tab.click("Stop")
  expect touches(tab) == ["0+1", "21+39", "60+40"]
  expect saved_touches(tab) == [
    "mallet 60 on 0 at 120, 3",
    "bow 25 on 2 at 250, 0, to 500 at 40",
    "breath 25 on 2 at 250, -9, to 40 at 80",
  ]
}

test "a bowed key that's let go returns to the one that's still down, in the phrase too" {
  tab = open_quiet()
  tab.click("Bow")
  tab.click("Record")
  for step in ["+h", "+k", "-k", "+j", "-h", "-j"] {
    if step.starts_with("+") { tab.key_down(step[1..]) } else { tab.key_up(step[1..]) }
    wait(100ms)
  }

  tab.click("Stop")
  expect touches(tab) == ["0+20", "20+20", "40+20", "60+40"]
  expect saved_touches(tab) == [0, 3, 0, 2].map(it => "bow 60 on 0 at 120, {it}")
}

test "a stroke from before Record doesn't start the phrase, but is in it once a touch does" {
  tab = open_quiet()
  tab.click("Bow")
  tab.key_down("h")
  tab.click("Record")
  wait(1s)
  tab.click("Mallet")
  click_at(tab, 200.0, 440.0)
  wait(300ms)
  tab.key_up("h")
  wait(300ms)
  tab.click("Stop")
  expect phrase_time(tab) == "0.6 s" and touches(tab) == ["0+60", "0+1"]
}

test "a new phrase replaces the old in one step of Undo, and playing nothing adds no step" {
  tab = open_quiet()
  record(tab, "h", 1s)
  for _ in 0..2 { record(tab, "h k", 1s) }
  tab.click("Record")
  wait(1s)
  tab.click("Stop")
  var shown: List<Text> = [phrase_time(tab)]
  for _ in 0..3 {
    tab.click("Undo")
    shown.push(phrase_time(tab))
  }

  expect shown == ["2.0 s", "2.0 s", "1.0 s", ""] and tab.is_disabled("Undo")
}

type Ending = record | damp | escape | mute | hiding | undo | redo | preset | link | other_tab

test "whatever ends a recording keeps it, and a stroke that's still held ends there" {
  (ending, tab) = (each(Ending.all), open_quiet())
  tab.press_in("Tube C", "up")
  tab.click("Undo")
  tab.click("Bow")
  tab.click("Record")
  tab.key_down("h")
  wait(700ms)
  match ending {
    :record => tab.click("Record")
    :damp => tab.click("Damp")
    :escape => tab.press("escape")
    :mute => tab.click("Mute")
    :hiding => {
      tab.hide()
      tab.show()
    }
    :undo => {
      tab.click("Undo")
      expect touches(tab) == []
      tab.click("Redo")
    }
    :redo => tab.click("Redo")
    :preset => open_preset(tab, "Tug of war")
    :link => tab.visit("/#" + codec.base64_url(`{"parts":[],"joints":[]}`))
    :other_tab => tab.store(:local, "instrument", `{"parts":[],"joints":[]}`)
  }

  wait(1s)
  expect tab.attribute("Record", "aria-pressed") == "false"
  if ending is :preset | :link | :other_tab {
    expect touches(tab) == []
    open_preset(tab, "Put aside 1: string, gong, tube")
  }

  expect phrase_time(tab) == "0.7 s" and touches(tab) == ["0+140"]
}

test "a part that's removed during a recording takes its touches, and the next doesn't get them" {
  tab = open_quiet()
  tab.click("Record")
  tab.press("h")
  wait(100ms)
  click_at(tab, 200.0, 440.0)
  tab.click("Remove")
  add_new(tab, "Plate")
  tab.click("Stop")
  expect names(tab).has("Plate C") and saved_touches(tab) == ["mallet 60 on 0 at 120, 0"]
}
