import codec
import test_tabs { BrowserTab, css, open_tab, role }
import ../helpers { names, open_preset, phrase_time, readings, record }

with test_tabs

const question = "Your instrument can't be stored"

fn open_quiet() -> BrowserTab {
  tab = open_tab("/")
  tab.set_frame_rate(1)
  tab
}

// What the Instruments menu lists below the presets.
fn listed(tab: BrowserTab) -> List<Text> {
  tab.click("Instruments")
  titles = tab.texts(role(:menuitem)).filter(title => title.starts_with("Put aside"))
  tab.press("escape")
  titles
}

fn says_put_aside(tab: BrowserTab) -> Bool { tab.has_text(css("body"), "is put aside") }

// The first bench, with String A at +7¢ and a phrase of one blow.
fn open_hers_with_storage_full() -> BrowserTab {
  tab = open_quiet()
  tab.type("Fine tuning", "7")
  record(tab, "h", 1s)
  tab.set_storage_full(true)
  tab
}

fn has_hers(tab: BrowserTab) -> Bool {
  names(tab).size == 3 and readings(tab)[1] == "+7¢" and phrase_time(tab) == "1.0 s"
}

type Way = menu | link

// Either way, it has two strings.
fn open_another(tab: BrowserTab, way: Way) {
  string = `{"kind":"string","note":52,"ring":120,"x":360,"y":170,"id":`
  match way {
    :menu => open_preset(tab, "Tug of war")
    :link =>
      tab.visit("/#" + codec.base64_url(`{"joints":[],"parts":[` + "{string}0},{string}1}]}"))
  }
}

test "with the storage full she's asked first, and Keep mine changes nothing" {
  set_time_limit(120s)
  tab = open_hers_with_storage_full()
  open_another(tab, each(Way.all))
  expect tab.is_visible(question) and has_hers(tab)
  tab.click("Keep mine")
  expect has_hers(tab) and listed(tab) == [] and not says_put_aside(tab)
  expect tab.is_disabled("Redo")
  for _ in 0..2 { tab.click("Undo") }
  expect readings(tab)[1] == "0¢" and tab.is_disabled("Undo")
  for _ in 0..2 { tab.click("Redo") }
  tab.reload()
  expect has_hers(tab) and not tab.is_visible(question)
}

test "Open anyway goes ahead without calling hers put aside, and Undo brings it back" {
  set_time_limit(120s)
  tab = open_hers_with_storage_full()
  open_another(tab, each(Way.all))
  tab.click("Open anyway")
  expect names(tab) == ["String A", "String B"] and listed(tab) == [] and not says_put_aside(tab)
  tab.click("Undo")
  expect has_hers(tab)

  // Once there's room, it's put aside as usual.
  tab.set_storage_full(false)
  open_preset(tab, "Tug of war")
  expect says_put_aside(tab) and listed(tab) == ["Put aside 1: string, gong, tube"]
}

test "leaving an unchanged preset never asks, and nor does leaving one that's put aside already" {
  set_time_limit(120s)
  tab = open_quiet()
  tab.type("Fine tuning", "7")
  open_preset(tab, "Bell clarinet")
  tab.set_storage_full(true)
  open_preset(tab, "Put aside 1: string, gong, tube")
  expect readings(tab)[1] == "+7¢"
  open_another(tab, each(Way.all))
  expect names(tab) == ["String A", "String B"] and not tab.is_visible(question)
}
