import test_tabs { BrowserTab, css, wait }
import ../helpers { add_new, click_at, names, open_muted, open_preset, point, sounding }

with test_tabs

test "removing a part takes its joint, and Undo brings both back" {
  tab = open_muted()
  tab.click("Gong B")
  tab.click("Remove")
  expect names(tab) == ["String A", "Tube C"] and tab.count(css(".joint")) == 0
  tab.click("Undo")
  expect names(tab) == ["String A", "Gong B", "Tube C"] and tab.count(css(".joint")) == 1
}

test "a new part is silent, even in place of one that was ringing" {
  tab = open_muted()
  click_at(tab, 820.0, 290.0)
  wait(100ms)
  tab.click("Remove")
  add_new(tab, "Plate")
  wait(100ms)
  expect names(tab) == ["String A", "Tube C", "Plate B"] and sounding(tab) == [true, false, false]
}

test "the bench holds six parts" {
  tab = open_muted()
  open_preset(tab, "Empty bench")
  expect tab.is_visible("The bench is empty. Add a part to begin.")
  for _ in 0..6 { add_new(tab, "Gong") }
  expect names(tab).size == 6 and tab.is_disabled("Add a part")
}

fn tube_place(tab: BrowserTab) -> Text? { tab.attribute(css(".figure.tube"), "transform") }

test "a part is moved by its tag, in one step, or by the arrow keys" {
  tab = open_muted()
  tab.hover("Tube C")
  tab.pointer_down()
  point(tab, 400.0, 300.0)
  point(tab, 5.0, 5.0)
  tab.pointer_up()
  expect tube_place(tab) == "translate(200 42)"
  tab.click("Undo")
  expect tube_place(tab) == "translate(290 440)" and tab.is_disabled("Undo")
  tab.press_in("Tube C", "right")
  tab.press("up")
  expect tube_place(tab) == "translate(310 420)"
}
