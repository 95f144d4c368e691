import test_tabs { BrowserTab, css, wait }
import ../helpers {
  click_at, copied_code, link_to, listed, names, open_muted, open_preset, open_quiet, readings,
  sounding, touches,
}
import ../rules/examples { lone_tube, made_of }
import ../rules/parts { Part }

with test_tabs

test "another instrument starts in silence" {
  tab = open_muted()
  click_at(tab, 180.0, 140.0)
  wait(100ms)
  open_preset(tab, "Tug of war")
  wait(100ms)
  expect names(tab) == ["String A", "String B"] and sounding(tab) == [false, false]
}

// The selected part, and the tool in her hand.
fn chosen(tab: BrowserTab) -> List<Text> {
  tab.texts(css(".inspector h2")) + tab.texts(css(".segmented [aria-pressed=true]"))
}

test "a link keeps the selection, the menu selects part A, and only a preset changes the tool" {
  set_time_limit(120s)
  tab = open_quiet()
  for button in ["Bow", "Gong B"] { tab.click(button) }
  tab.visit(link_to(made_of([Part(0, :plate, y: 130), Part(1, :tube, y: 440)])))
  expect chosen(tab) == ["Tube B", "Bow"]
  tab.type("Fine tuning", "7")
  open_preset(tab, "Tug of war")
  expect chosen(tab) == ["String A", "Mallet"]
  for button in ["Breath", "String B"] { tab.click(button) }
  open_preset(tab, "Put aside 1: plate, tube")
  expect chosen(tab) == ["Plate A", "Breath"]
}

test "opening what's on the bench already is a step of Undo from a link, but not from the menu" {
  tab = open_quiet()
  open_preset(tab, "Gong on a guitar string")
  expect tab.is_disabled("Undo")
  tab.visit("/#{copied_code(tab)}")
  expect not tab.is_disabled("Undo") and listed(tab) == []
}

test "a link that she declines leaves the address, and a later one takes over the question" {
  set_time_limit(120s)
  tab = open_quiet()
  tab.type("Fine tuning", "7")
  tab.set_storage_full(true)
  lone_plate = link_to(made_of([Part(0, :plate)]))
  tab.visit(lone_plate)
  tab.press("escape")
  expect names(tab).size == 3 and readings(tab)[1] == "+7¢" and tab.address() == "/"

  tab.visit(lone_plate)
  tab.visit(link_to(lone_tube(57)))
  expect tab.count(css("dialog[open]")) == 1
  tab.click("Open anyway")
  expect names(tab) == ["Tube A"] and tab.count(css("dialog[open]")) == 0
  tab.click("Undo")
  expect names(tab) == ["String A", "Gong B", "Tube C"] and readings(tab)[1] == "+7¢"
}

test "a recording that's under way makes a preset her own, and stays with it" {
  set_time_limit(120s)
  tab = open_quiet()
  tab.set_storage_full(true)
  tab.click("Record")
  tab.press("h")
  open_preset(tab, "Tug of war")
  tab.click("Open anyway")
  expect names(tab) == ["String A", "String B"] and touches(tab) == [] and listed(tab) == []
  tab.click("Undo")
  expect names(tab) == ["String A", "Gong B", "Tube C"] and touches(tab) == ["0+1"]
}
