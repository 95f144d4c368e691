import test_tabs { css, open_tab }
import ../helpers { add_new, names, open_muted, open_preset, readings }

with test_tabs

test "a part is retuned, and each slider is a step to undo" {
  tab = open_muted()
  tab.click("Tube C")
  expect readings(tab) == ["A3 · 220 Hz", "0¢", "0.8 s", "0.0%"]
  tab.type("Pitch", "60")
  tab.type("Fine tuning", "50")
  tab.type("Rings for", "25")
  expect readings(tab) == ["C4 · 269 Hz", "+50¢", "2.5 s", "0.0%"]
  tab.click("Undo")
  tab.click("Undo")
  expect readings(tab) == ["C4 · 262 Hz", "0¢", "0.8 s", "0.0%"]
  tab.click("Redo")
  expect readings(tab) == ["C4 · 269 Hz", "+50¢", "0.8 s", "0.0%"]
}

test "changes, and their undoing, outlast a reload" {
  tab = open_tab("/")
  add_new(tab, "Plate")
  tab.type("Pitch", "60")
  tab.reload()
  tab.click(css(".tag", showing: "Plate D"))
  expect tab.value("Pitch") == "60"
  open_preset(tab, "Empty bench")
  tab.click("Undo")
  tab.reload()
  expect names(tab).size == 4
}
