import test_tabs { BrowserTab, css, role, wait }
import ../helpers { click_at, open_muted, open_preset, point, press_at, sounding }

with test_tabs

fn hint(tab: BrowserTab) -> Text { tab.texts(css(".hint")).join("") }

test "Escape drops a half made spring first, and then damps" {
  tab = open_muted()
  click_at(tab, 180.0, 140.0)
  tab.press("4")
  click_at(tab, 180.0, 140.0)
  expect hint(tab) == "Now choose a spot on another part."
  tab.press("escape")
  wait(50ms)
  expect tab.count(css(".loose")) == 0 and sounding(tab) == [true, true, false]
  tab.press("escape")
  wait(50ms)
  expect sounding(tab) == [false, false, false]
}

test "undoing a joint while its pin is held ends the drag" {
  tab = open_muted()
  tab.click("Join them there")
  press_at(tab, 350.0, 440.0)
  tab.press("ctrl+z")
  point(tab, 300.0, 440.0)
  tab.pointer_up()
  expect tab.count(css(".joint")) == 1 and tab.is_disabled("Undo")
}

test "a preset comes with the tool that its hint talks about" {
  tab = open_muted()
  open_preset(tab, "Bell clarinet")
  expect hint(tab).starts_with("Blow near") and tab.attribute("Breath", "aria-pressed") == "true"
  tab.press("2")
  expect hint(tab).starts_with("Press and hold on a part to bow it.")
}

test "a key that's let go while the help is open doesn't stick" {
  tab = open_muted()
  tab.key_down("a")
  expect tab.count(css(".keys .down")) == 1
  tab.click("Help")
  expect tab.is_visible(role(:dialog))
  tab.key_up("a")
  tab.click("Close")
  expect tab.count(css(".keys .down")) == 0
}
