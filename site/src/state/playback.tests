import codec
import test_tabs { BrowserTab, becomes_true, css, role, wait }
import ../helpers {
  add_new, click_at, names, open_muted, open_preset, open_short_tube, phrase_time, point, press_at,
  record, shares, shift, sounding, touches,
}

with test_tabs

fn is_playing_back(tab: BrowserTab) -> Bool { phrase_time(tab).contains(" of ") }

// Damps whatever rang while it was being recorded, and plays the phrase round and round.
fn start_loop(tab: BrowserTab) {
  for button in ["Damp", "Loop", "Play"] { tab.click(role(:button, button)) }
}

test "Play performs the phrase once, and the bar follows it" {
  set_time_limit(120s)
  tab = open_short_tube()
  expect tab.is_disabled("Play") and tab.is_disabled("Loop")
  record(tab, "h", 1s)
  expect sounding(tab) == [false]
  tab.click("Play")
  wait(100ms)
  expect sounding(tab) == [true] and phrase_time(tab) == "0.1 of 1.0 s"
  wait(700ms)
  expect sounding(tab) == [false] and phrase_time(tab) == "0.8 of 1.0 s"
  wait(250ms)
  expect sounding(tab) == [false] and phrase_time(tab) == "1.0 s"
}

test "Loop doesn't start the phrase, and turning it off lets the pass finish" {
  set_time_limit(120s)
  tab = open_short_tube()
  record(tab, "h", 1s)
  tab.click("Loop")
  wait(100ms)
  expect not is_playing_back(tab)
  tab.click("Play")
  wait(2100ms)
  tab.click("Loop")
  wait(700ms)
  expect phrase_time(tab) == "0.8 of 1.0 s"
  wait(250ms)
  expect not is_playing_back(tab) and sounding(tab) == [false]
}

test "a loop goes on through a new joint and its Undo, and keeps time" {
  set_time_limit(180s)
  tab = open_muted()
  record(tab, "h", 1s)
  start_loop(tab)
  tab.type("Second partner", "Tube C")
  always(() => shares(tab)[2] == "silent", () => wait(9100ms))
  expect phrase_time(tab) == "0.1 of 1.0 s"
  tab.click("Join them there")
  wait(300ms)
  expect sounding(tab) == [true, true, true] and phrase_time(tab) == "0.4 of 1.0 s"
  tab.click("Undo")
  wait(580ms)
  expect sounding(tab) == [false, false, false]
  wait(60ms)
  expect sounding(tab) == [true, true, false]
}

test "the latest touch sets the transposition, and an Undo that plays on leaves it" {
  set_time_limit(120s)
  tab = open_short_tube()
  record(tab, "h k", 400ms)
  tab.press_in("Tube A", "up")
  start_loop(tab)
  wait(100ms)
  expect shift(tab) == ""
  tab.press("j")
  wait(200ms)
  expect shift(tab) == "all parts 2 semitones up"
  wait(200ms)
  tab.click("Undo")
  wait(100ms)
  expect shift(tab) == "all parts 3 semitones up"
  wait(300ms)
  expect shift(tab) == ""
}

test "Mute keeps the transposition" {
  tab = open_short_tube()
  tab.press("k")
  wait(100ms)
  for _ in 0..2 { tab.click(role(:button, "Mute")) }
  wait(100ms)
  expect shift(tab) == "all parts 3 semitones up"
}

// Each mark's distance across the bench.
fn marked(tab: BrowserTab) -> List<Text> {
  List.filled_by(
    tab.count(css(".mark")),
    i => tab.attribute(css(":nth-child({i + 1} of .mark)"), "cx") else "",
  )
}

test "the bench marks where a blow lands, and follows a bow as it slides" {
  set_time_limit(120s)
  tab = open_short_tube()
  tab.click("Record")
  click_at(tab, 200.0, 440.0)
  wait(300ms)
  tab.click("Bow")
  press_at(tab, 290.0, 440.0)
  wait(300ms)
  point(tab, 380.0, 440.0)
  wait(200ms)
  tab.pointer_up()
  wait(200ms)
  tab.click("Stop")
  expect marked(tab) == []
  tab.click("Play")
  for (pause, wanted) in [
    (100ms, "200"),
    (170ms, ""),
    (290ms, "290"),
    (140ms, "380"),
    (200ms, ""),
  ] {
    wait(pause)
    expect marked(tab).join(" ") == wanted
  }
}

test "the keyboard records, loops, plays and stops, and a key that's held down does so once" {
  tab = open_short_tube()
  for key in ["shift+l", "shift+p", "shift+r", "h"] { tab.press(key) }
  wait(600ms)
  tab.press("shift+r")
  expect phrase_time(tab) == "0.6 s" and tab.attribute("Loop", "aria-pressed") == "false"
  tab.press("shift+l")
  tab.key_down("shift")
  tab.key_down("p")
  tab.key_repeat("p")
  for key in ["p", "shift"] { tab.key_up(key) }
  wait(900ms)
  expect phrase_time(tab) == "0.3 of 0.6 s"
  tab.press("shift+p")
  expect not is_playing_back(tab)
}

test "Play during a recording ends it, and plays the new phrase" {
  tab = open_short_tube()
  record(tab, "h", 100ms)
  tab.click("Record")
  tab.press("h")
  wait(800ms)
  tab.click("Play")
  expect phrase_time(tab) == "0.0 of 0.8 s"
}

fn record_breath(tab: BrowserTab, time: Duration) {
  tab.click("Breath")
  tab.click("Record")
  tab.key_down("h")
  wait(time)
  tab.click("Stop")
  tab.key_up("h")
}

test "Stop takes the phrase's breath off, and leaves hers on until she lets go" {
  set_time_limit(120s)
  tab = open_short_tube()
  record_breath(tab, 500ms)
  start_loop(tab)
  press_at(tab, 130.0, 440.0)
  wait(100ms)
  tab.press_in("Stop", "enter")
  wait(600ms)
  expect sounding(tab) == [true] and not is_playing_back(tab)
  tab.pointer_up()
  wait(450ms)
  expect sounding(tab) == [false]
}

table Interruption | stops_it: Bool {
  nothing          | false
  browser_menu     | false
  undo_and_redo    | false
  undo_of_phrase   | true
  stop             | true
  record           | true
  damp             | true
  escape           | true
  mute             | true
  hiding           | true
  preset           | true
  same_link        | true
  other_tab        | true
  removal          | true
}

fn interrupt(tab: BrowserTab, interruption: Interruption) {
  saved = tab.stored(:local, "instrument") else panic("the phrase was saved")
  match interruption {
    :nothing => {}
    :browser_menu => tab.right_click(css("h1"))
    :undo_and_redo => {
      tab.press_in("Tube A", "up")
      for button in ["Undo", "Redo"] { tab.click(role(:button, button)) }
    }
    :stop => tab.click("Stop")
    :record => for _ in 0..2 { tab.click("Record") }
    :damp => tab.click("Damp")
    :escape => tab.press("escape")
    :mute => for _ in 0..2 { tab.click(role(:button, "Mute")) }
    :hiding => {
      tab.hide()
      tab.show()
    }
    :preset => {
      open_preset(tab, "Empty bench")
      tab.click("Undo")
    }
    :same_link => tab.visit("/#" + codec.base64_url(saved))
    :other_tab => tab.store(:local, "instrument", saved.replace(`"x":290`, `"x":300`))
    :undo_of_phrase => for button in ["Undo", "Undo", "Redo"] { tab.click(role(:button, button)) }
    :removal => for button in ["Remove", "Undo"] { tab.click(role(:button, button)) }
  }
}

test "whatever stops a looped breath, it dies away and doesn't start again" {
  set_time_limit(300s)
  tab = open_short_tube()
  record_breath(tab, 500ms)
  tab.click("Loop")
  for interruption in Interruption.all {
    tab.click("Play")
    wait(50ms)
    expect sounding(tab) == [true]
    interrupt(tab, interruption)
    wait(600ms)
    goes_on = not interruption.stops_it
    expect (interruption, is_playing_back(tab), sounding(tab)[0])
      == (interruption, goes_on, goes_on)
    expect (interruption, marked(tab).is_empty()) == (interruption, not goes_on)
  }
}

test "an Undo that brings back another recording stops the loop, however alike they are" {
  tab = open_short_tube()
  for _ in 0..2 { record(tab, "h", 100ms) }
  start_loop(tab)
  tab.click("Undo")
  expect phrase_time(tab) == "0.5 s"
  tab.click("Play")
  tab.click("Redo")
  expect phrase_time(tab) == "0.5 s"
}

test "a loop loses a removed part's blow, gets it back by Undo, and stops with its last part" {
  set_time_limit(120s)
  tab = open_muted()
  tab.click("Record")
  click_at(tab, 180.0, 140.0)
  wait(200ms)
  click_at(tab, 130.0, 440.0)
  tab.click("Stop")
  start_loop(tab)
  wait(100ms)
  tab.click("Remove")
  add_new(tab, "Plate")
  always(() => shares(tab)[2] == "silent", () => wait(1s))
  expect names(tab)[2] == "Plate C" and touches(tab) == ["0+1"]

  // This damps the string, so that its next blow shows.
  for button in ["Undo", "Redo"] { tab.click(role(:button, button)) }
  wait(300ms)
  expect sounding(tab) == [false, false, false]
  wait(400ms)
  expect sounding(tab) == [true, true, false]

  for _ in 0..2 { tab.click("Undo") }
  expect names(tab)[2] == "Tube C" and touches(tab) == ["0+1", "40+1"]
  wait(500ms)
  expect sounding(tab) == [true, true, true]
  for name in ["String A", "Tube C"] {
    expect is_playing_back(tab)
    tab.click(css(".tag", showing: name))
    tab.click("Remove")
  }

  expect tab.is_disabled("Play") and touches(tab) == []
}

// A blown tube has most of the bell clarinet's energy, and soon loses it to the metal.
fn tube_percent(tab: BrowserTab) -> Int {
  shares(tab)[0].replace("%", "").to_int() else panic("the tube has at least 1%")
}

test "recording ends by itself at 30 s, and her breath goes on. Stop and Damp end the phrase's" {
  set_time_limit(600s)
  tab = open_muted()
  tab.set_frame_rate(1)
  open_preset(tab, "Bell clarinet")
  tab.click("Record")
  press_at(tab, 70.0, 290.0)
  wait(29_900ms)
  expect tab.attribute("Record", "aria-pressed") == "true"
  wait(100ms)
  expect phrase_time(tab) == "30.0 s" and touches(tab) == ["0+6000"]
  wait(5s)
  expect tube_percent(tab) > 50
  tab.pointer_up()
  tab.click("Damp")

  tab.click("Play")
  wait(2s)
  tab.click("Stop")
  wait(1s)
  expect tube_percent(tab) < 5 and sounding(tab)[1..] == [true, true]
  expect becomes_true(20s, () => sounding(tab) == [false, false, false])

  start_loop(tab)
  wait(2s)
  tab.click("Damp")
  wait(50ms)
  always(() => sounding(tab) == [false, false, false], () => wait(31s))
}
