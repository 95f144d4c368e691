import codec
import json
import test_tabs { BrowserTab, css, open_blank_tab, open_tab, role, wait }
import ./rules/instrument { Instrument }

// A test's browser never asks the audio thread for sound. Muted, the same synth runs on the page.
pub fn open_muted(browser: Str = "tab") -> BrowserTab {
  tab = open_tab("/", browser: browser)
  tab.set_frame_rate(10)
  tab.click("Mute")
  tab
}

// This is for a test that doesn't listen. The page isn't muted, so no synth runs.
pub fn open_quiet() -> BrowserTab {
  tab = open_tab("/")
  tab.set_frame_rate(1)
  tab
}

// Compares String A and Tube C. The string has every multiple of 110 Hz, and the tube every odd
// multiple of 220 Hz.
pub fn open_string_and_tube() -> BrowserTab {
  tab = open_muted()
  tab.type("Second partner", "Tube C")
  tab
}

// The bench has only a tube, in the same place as on the first bench. It's exactly silent a third
// of a second after it's let go, so a test can soon tell whether a hand is still on it.
pub fn open_short_tube() -> BrowserTab {
  tab = open_blank_tab()
  tube = `{"id":0,"kind":"tube","note":57,"ring":2,"x":290,"y":440}`
  tab.store(:local, "instrument", `{"joints":[],"parts":[` + tube + "]}")
  tab.visit("/")
  tab.set_frame_rate(4)
  tab.click("Mute")
  tab
}

// On the first bench, the string runs from 60 to 500 at a height of 140, and the tube from 110 to
// 470 at 440. The gong's center is at 770, 270, and its radius is 110.
pub fn point(tab: BrowserTab, x: F64, y: F64) {
  scale = pixels_per_unit(tab)
  tab.point_at(css(".surface"), x * scale, y * scale)
}

pub fn finger_down_at(tab: BrowserTab, x: F64, y: F64, finger: Int = 1) {
  scale = pixels_per_unit(tab)
  tab.finger_down(css(".surface"), x * scale, y * scale, finger: finger)
}

fn pixels_per_unit(tab: BrowserTab) -> F64 { tab.bounding_box(css("#bench")).width / 1000.0 }

pub fn press_at(tab: BrowserTab, x: F64, y: F64) {
  point(tab, x, y)
  tab.pointer_down()
}

pub fn click_at(tab: BrowserTab, x: F64, y: F64) {
  press_at(tab, x, y)
  tab.pointer_up()
}

pub fn shares(tab: BrowserTab) -> List<Text> { tab.texts(css(".tag .share")) }

pub fn sounding(tab: BrowserTab) -> List<Bool> { shares(tab).map(share => share != "silent") }

pub fn names(tab: BrowserTab) -> List<Text> { tab.texts(css(".tag b")) }

pub fn readings(tab: BrowserTab) -> List<Text> { tab.texts(css(".inspector .reading")) }

// What the heading of the keys says of the transposition.
pub fn shift(tab: BrowserTab) -> Text { tab.texts(css(".shift")).join("") }

// The two parts in the panel of shared resonances.
pub fn compared(tab: BrowserTab) -> Text {
  label = tab.attribute(css(".spectrum"), "aria-label") else ""
  label.replace("The resonances of ", "").replace("above those of", "and")
}

pub fn add_new(tab: BrowserTab, kind: Str) {
  tab.click("Add a part")
  tab.click(kind)
}

pub fn open_preset(tab: BrowserTab, title: Str) {
  tab.click("Instruments")
  tab.click(title)
}

// What the Instruments menu lists below the presets.
pub fn listed(tab: BrowserTab) -> List<Text> {
  tab.click("Instruments")
  titles = tab.texts(role(:menuitem)).filter(title => title.starts_with("Put aside"))
  tab.press("escape")
  titles
}

pub fn link_to(design: Instrument) -> Text { "/#" + codec.base64_url(json.encode(design)) }

// Copies a link, and gives what's after its #.
pub fn copied_code(tab: BrowserTab) -> Text {
  tab.click("Copy a link")
  (_, some(code)) = (tab.copied() else "").cut('#') else panic("no link was copied")
  code
}

pub fn solo_part(tab: BrowserTab, name: Str) {
  tab.click(css(".tag", showing: name))
  tab.click("Solo")
}

// What the bar says of the phrase's length, and how far it has got.
pub fn phrase_time(tab: BrowserTab) -> Text { tab.texts(css(".transport .time")).join("") }

// The first beat of each touch on the bar, and how many beats it lasts.
pub fn touches(tab: BrowserTab) -> List<Text> {
  List.filled_by(tab.count(css(".touch")), i => {
    touch = css(".touch:nth-of-type({i + 1})")
    "{tab.attribute(touch, "x") else ""}+{tab.attribute(touch, "width") else ""}"
  })
}

// Records these letters, each `gap` after the last, and stops `gap` after them all.
pub fn record(tab: BrowserTab, letters: Str, gap: Duration) {
  tab.click("Record")
  for letter in letters.split(' ') {
    tab.press(letter)
    wait(gap)
  }

  tab.click("Stop")
}

pub fn saved_sound(tab: BrowserTab) -> List<u8> {
  earlier = tab.downloads().size
  tab.click("Save sound")
  wait(20ms)
  tab.downloads()[earlier].body
}
