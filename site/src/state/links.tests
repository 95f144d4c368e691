import codec
import test_tabs { css, open_tab }
import ../helpers {
  add_new, copied_code, names, open_preset, open_quiet, phrase_time, readings, record, touches,
}
import ../rules/presets { Preset }

with test_tabs

test "a link opens the instrument for a friend, without erasing hers" {
  tab = open_tab("/")
  open_preset(tab, "Tug of war")
  code = copied_code(tab)

  friend = open_tab("/", browser: "friend")
  add_new(friend, "Plate")
  friend.visit("/#{code}")
  expect names(friend) == ["String A", "String B"] and friend.address() == "/"
  friend.reload()
  expect names(friend).size == 4
}

test "a damaged link is refused" {
  tab = open_tab("/#eyJwYXJ0")
  expect tab.is_visible("That link is damaged, so it wasn't opened.") and names(tab).size == 3
}

test "a phrase that's too long for a link is left out of it, and the page says so" {
  set_time_limit(120s)
  tab = open_quiet()
  record(tab, List.filled(50, "h").join(" "), 10ms)
  code = copied_code(tab)
  expect tab.is_visible(
    "Copied a link to this instrument, without its phrase, which is too long for one."
  )
  expect touches(tab).size == 50 and link.decode(code) == Preset.gong_string.build()
}

// This was copied from Tug of war, before there were phrases.
const old_code =
  "eyJwYXJ0cyI6W3siaWQiOjAsImtpbmQiOiJzdHJpbmciLCJub3RlIjo1MiwiY2VudHMiOjAsInJpbmciOjEyMCwi"
    + "eCI6MzYwLCJ5IjoxNzB9LHsiaWQiOjEsImtpbmQiOiJzdHJpbmciLCJub3RlIjo1MiwiY2VudHMiOjAsInJpbmci"
    + "OjEyMCwieCI6NjQwLCJ5Ijo0MTB9XSwiam9pbnRzIjpbeyJmcm9tIjp7InBhcnQiOjAsInNwb3QiOnsieCI6ODE4"
    + "LCJ5Ijo1MDB9fSwidG8iOnsicGFydCI6MSwic3BvdCI6eyJ4IjoxODIsInkiOjUwMH19LCJzdGlmZm5lc3MiOjN9"
    + "XX0"

test "an older link opens with no phrase, and one whose phrase is damaged is refused" {
  set_time_limit(120s)
  tab = open_tab("/")
  record(tab, "h", 1s)
  good = tab.stored(:local, "instrument") else panic("the phrase was saved")
  for (right, wrong) in [
    (`"place":{"part":0`, `"place":{"part":3`),
    (`"length":200`, `"length":6001`),
  ] {
    tab.reload()
    tab.visit("/#" + codec.base64_url(good.replace(right, wrong)))
    expect tab.is_visible("That link is damaged, so it wasn't opened.")
    expect names(tab).size == 3 and phrase_time(tab) == "1.0 s" and tab.is_disabled("Undo")
  }

  tab.visit("/#{old_code}")
  expect names(tab) == ["String A", "String B"] and tab.is_disabled("Play")
}

const gong_in_corner = `{"parts":[{"id":0,"kind":"gong","note":57,"ring":110,"x":0,"y":0},`
  + `{"id":1,"kind":"string","note":45,"ring":80,"x":600,"y":400}],`
  + `"joints":[{"from":{"part":0,"spot":{"x":1000,"y":1000}},"to":{"part":1,"spot":{"x":300}}}],`
  + `"phrase":{"length":100,"cues":[{"start":0,"end":1,"semitones":0,"slides":[],"touch":`
  + `{"exciter":"mallet","force":60,"place":{"part":0,"spot":{"x":1000,"y":1000}}}}]}}`

test "an edited link opens with its gong on the bench, and its pin and its blow on the rim" {
  tab = open_tab("/#" + codec.base64_url(gong_in_corner))
  surface = tab.bounding_box(css("#bench"))
  for box in [tab.bounding_box(css(".figure.gong")), tab.bounding_box("Gong A")] {
    expect box.x >= surface.x and box.y >= surface.y
  }

  tab.click("Joint 1")
  expect readings(tab) == ["6 of 12", "85.4%", "85.4%", "30.0%"]
  opened =
    codec.from_base64_exact(copied_code(tab), codec.base64_url_safe) else panic("it's a link")
  expect opened.contains(`"place":{"part":0,"spot":{"x":854,"y":854}}`)
}
