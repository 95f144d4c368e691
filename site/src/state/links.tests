import codec
import test_tabs { BrowserTab, css, open_blank_tab, open_tab, role, wait }
import ../helpers {
  add_new, copied_code, link_to, listed, names, open_muted, open_preset, open_quiet, phrase_time,
  readings, record, saved_sound, sounding, touches,
}
import ../rules/examples { lone_tube }
import ../rules/presets { Preset }

with test_tabs

test "changes, and their undoing, outlast a reload" {
  tab = open_tab("/")
  add_new(tab, "Plate")
  tab.type("Pitch", "60")
  tab.reload()
  tab.click(css(".tag", showing: "Plate D"))
  expect tab.value("Pitch") == "60"
  open_preset(tab, "Empty bench")
  tab.click("Undo")
  tab.reload()
  expect names(tab).size == 4
}

test "a second tab follows the first, and can't undo its work" {
  (first, second) = (open_tab("/"), open_tab("/"))
  add_new(second, "Plate")
  second.click("Joint 1")
  open_preset(first, "Empty bench")
  wait(100ms)
  expect names(second).is_empty() and second.is_disabled("Undo")
}

test "a link opens the instrument for a friend, without erasing hers" {
  tab = open_tab("/")
  open_preset(tab, "Tug of war")
  code = copied_code(tab)

  friend = open_tab("/", browser: "friend")
  add_new(friend, "Plate")
  friend.visit("/#{code}")
  expect names(friend) == ["String A", "String B"] and friend.address() == "/"
  friend.reload()
  expect names(friend).size == 4
}

test "a damaged link is refused" {
  tab = open_tab("/#eyJwYXJ0")
  expect tab.is_visible("That link is damaged, so it wasn't opened.") and names(tab).size == 3
}

// Each part's name and note.
fn bench(tab: BrowserTab) -> List<Text> { tab.texts(css(".tag b, .tag .note")) }

// What's on the bench after a reload, and what the Instruments menu then has beside the presets.
fn all_within_reach(tab: BrowserTab) -> List<List<Text>> {
  tab.reload()
  var found: List<List<Text>> = [bench(tab)]
  for title in listed(tab) {
    open_preset(tab, title)
    found.push(bench(tab))
  }

  found
}

test "her own instrument isn't lost when she tries one from the menu" {
  set_time_limit(120s)
  tab = open_tab("/")
  add_new(tab, "Plate")
  hers = bench(tab)
  open_preset(tab, "Tug of war")
  expect tab.is_visible("The last instrument is put aside, in the Instruments menu.")
  expect all_within_reach(tab).has(hers)
  tab.click("Instruments")

  // The bin beside it has no text.
  expect tab.texts(role(:menuitem))[6..] == ["Put aside 1: string, gong, tube, plate", ""]
}

test "nor when she undoes a friend's link, and redoes it" {
  set_time_limit(120s)
  tab = open_tab("/")
  add_new(tab, "Plate")
  hers = bench(tab)
  tab.visit(link_to(lone_tube(60)))
  tab.click("Undo")
  tab.click("Redo")
  expect names(tab) == ["Tube A"] and all_within_reach(tab).has(hers)
}

type Visit = preset | link | two_links | link_in_new_tab | preset_in_other_tab
type Sequel = nothing | change | undo_and_redo

// Each round makes an instrument of her own out of the last one, and then leaves it.
test "however she leaves her instruments for others, she can get every one back" {
  set_time_limit(300s)
  (sequel, tab) = (each(Sequel.all), open_tab("/"))
  var made = List<List<Text>>()
  for round, visit in Visit.all {
    tab.type("Pitch", "{70 + round}")
    made.push(bench(tab))
    other = leave_for_another(tab, visit)
    match sequel {
      :nothing => {}
      :change => other.type("Rings for", "33")
      :undo_and_redo => for button in ["Undo", "Redo"] { other.click(button) }
    }

    if visit is :link_in_new_tab | :preset_in_other_tab { other.close() }
    wait(100ms)
  }

  found = all_within_reach(tab)
  expect made.filter(hers => not found.has(hers)) == []
}

// Returns the tab that the other instrument is in.
fn leave_for_another(tab: BrowserTab, visit: Visit) -> BrowserTab {
  other = if visit is :link_in_new_tab | :preset_in_other_tab { open_blank_tab() } else { tab }
  match visit {
    :preset => open_preset(other, "Tug of war")
    :link | :link_in_new_tab => other.visit(link_to(lone_tube(60)))
    :two_links => for note in [61, 62] { other.visit(link_to(lone_tube(note))) }
    :preset_in_other_tab => {
      other.visit("/")
      open_preset(other, "Bell clarinet")
    }
  }

  other
}

fn expect_kept(tab: BrowserTab, file: [u8]) {
  wait(100ms)
  expect not sounding(tab).has(true) and phrase_time(tab) == "1.0 s" and touches(tab).size == 10
  expect saved_sound(tab) == file
  tab.click("Play")
  wait(50ms)
  expect sounding(tab)[0]
}

test "a phrase outlasts a reload, a link and being put aside, and sounds only on Play" {
  set_time_limit(180s)
  tab = open_muted()
  record(tab, "a s d f g h j k j h", 100ms)
  (file, code) = (saved_sound(tab), copied_code(tab))
  tab.reload()
  tab.click(role(:button, "Mute"))
  for button in ["Record", "Stop"] { tab.click(button) }
  expect tab.is_disabled("Undo")
  expect_kept(tab, file)

  open_preset(tab, "Tug of war")
  expect tab.is_disabled("Play") and touches(tab) == []
  open_preset(tab, "Put aside 1: string, gong, tube")
  expect_kept(tab, file)
  tab.close()

  friend = open_muted(browser: "friend")
  friend.visit("/#{code}")
  expect_kept(friend, file)
}

test "a phrase that's too long for a link is left out of it, and the page says so" {
  set_time_limit(120s)
  tab = open_quiet()
  record(tab, List.filled(50, "h").join(" "), 10ms)
  code = copied_code(tab)
  expect tab.is_visible(
    "Copied a link to this instrument, without its phrase, which is too long for one."
  )
  expect touches(tab).size == 50 and link.decode(code) == Preset.gong_string.build()
}

// This was copied from Tug of war, before there were phrases.
const old_code =
  "eyJwYXJ0cyI6W3siaWQiOjAsImtpbmQiOiJzdHJpbmciLCJub3RlIjo1MiwiY2VudHMiOjAsInJpbmciOjEyMCwi"
    + "eCI6MzYwLCJ5IjoxNzB9LHsiaWQiOjEsImtpbmQiOiJzdHJpbmciLCJub3RlIjo1MiwiY2VudHMiOjAsInJpbmci"
    + "OjEyMCwieCI6NjQwLCJ5Ijo0MTB9XSwiam9pbnRzIjpbeyJmcm9tIjp7InBhcnQiOjAsInNwb3QiOnsieCI6ODE4"
    + "LCJ5Ijo1MDB9fSwidG8iOnsicGFydCI6MSwic3BvdCI6eyJ4IjoxODIsInkiOjUwMH19LCJzdGlmZm5lc3MiOjN9"
    + "XX0"

test "an older link opens with no phrase, and one whose phrase is damaged is refused" {
  set_time_limit(120s)
  tab = open_tab("/")
  record(tab, "h", 1s)
  good = tab.stored(:local, "instrument") else panic("the phrase was saved")
  for (right, wrong) in [
    (`"place":{"part":0`, `"place":{"part":3`),
    (`"length":200`, `"length":6001`),
  ] {
    tab.reload()
    tab.visit("/#" + codec.base64_url(good.replace(right, wrong)))
    expect tab.is_visible("That link is damaged, so it wasn't opened.")
    expect names(tab).size == 3 and phrase_time(tab) == "1.0 s" and tab.is_disabled("Undo")
  }

  tab.visit("/#{old_code}")
  expect names(tab) == ["String A", "String B"] and tab.is_disabled("Play")
}

const gong_in_corner = `{"parts":[{"id":0,"kind":"gong","note":57,"ring":110,"x":0,"y":0},`
  + `{"id":1,"kind":"string","note":45,"ring":80,"x":600,"y":400}],`
  + `"joints":[{"from":{"part":0,"spot":{"x":1000,"y":1000}},"to":{"part":1,"spot":{"x":300}}}],`
  + `"phrase":{"length":100,"cues":[{"start":0,"end":1,"semitones":0,"slides":[],"touch":`
  + `{"exciter":"mallet","force":60,"place":{"part":0,"spot":{"x":1000,"y":1000}}}}]}}`

test "an edited link opens with its gong on the bench, and its pin and its blow on the rim" {
  tab = open_tab("/#" + codec.base64_url(gong_in_corner))
  surface = tab.bounding_box(css("#bench"))
  for box in [tab.bounding_box(css(".figure.gong")), tab.bounding_box("Gong A")] {
    expect box.x >= surface.x and box.y >= surface.y
  }

  tab.click("Joint 1")
  expect readings(tab) == ["6 of 12", "85.4%", "85.4%", "30.0%"]
  opened =
    codec.from_base64_exact(copied_code(tab), codec.base64_url_safe) else panic("it's a link")
  expect opened.contains(`"place":{"part":0,"spot":{"x":854,"y":854}}`)
}
