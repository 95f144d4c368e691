import test_tabs { BrowserTab, css, wait }
import ../helpers { click_at, finger_down_at, open_muted, point, press_at, readings, sounding }

with test_tabs

fn joint_count(tab: BrowserTab) -> Int { tab.count(css(".joint")) }

fn drag_spring(tab: BrowserTab, to_x: F64, to_y: F64) {
  tab.click("Spring")
  press_at(tab, 200.0, 440.0)
  point(tab, to_x, to_y)
  tab.pointer_up()
}

test "a dragged spring lands where it's put, and carries sound down the chain" {
  tab = open_muted()
  drag_spring(tab, 715.0, 325.0)
  expect readings(tab) == ["6 of 12", "25.0%", "25.0%", "75.0%"]
  click_at(tab, 180.0, 140.0)
  wait(300ms)
  expect sounding(tab) == [true, true, true]
}

test "two clicks make a joint too, and a second click on one part starts over" {
  tab = open_muted()
  tab.click("Spring")
  click_at(tab, 400.0, 140.0)
  click_at(tab, 170.0, 140.0)
  expect joint_count(tab) == 1 and tab.count(css(".loose")) == 1
  click_at(tab, 290.0, 440.0)
  expect joint_count(tab) == 2 and readings(tab) == ["6 of 12", "25.0%", "50.0%"]
}

test "the keyboard alone joins two parts that share no resonance" {
  tab = open_muted()
  tab.press_in("Tube C", "enter")
  tab.type("Fine tuning", "40")
  tab.press("4")
  tab.press_in("String A", "enter")
  tab.press_in("Tube C", "enter")
  expect joint_count(tab) == 2 and readings(tab) == ["6 of 12", "12.0%", "0.0%"]
}

test "a spring that's dropped on nothing, or interrupted, makes no joint" {
  tab = open_muted()
  drag_spring(tab, 560.0, 540.0)
  expect joint_count(tab) == 1 and tab.count(css(".loose")) == 0
  finger_down_at(tab, 200.0, 440.0)
  tab.finger_move(css("#bench"), 770.0, 270.0)
  expect tab.count(css(".loose")) == 1
  tab.cancel_touch()
  expect joint_count(tab) == 1 and tab.count(css(".loose")) == 0
}

test "a half made spring goes with its part" {
  tab = open_muted()
  tab.click("Spring")
  click_at(tab, 170.0, 140.0)
  tab.click("Remove")
  click_at(tab, 290.0, 440.0)
  click_at(tab, 770.0, 270.0)
  expect joint_count(tab) == 1 and tab.value("Tube C →") == "500"
}

test "a pin slides along its own part, in one step" {
  tab = open_muted()
  press_at(tab, 434.0, 140.0)
  point(tab, 390.0, 150.0)
  point(tab, 280.0, 440.0)
  tab.pointer_up()
  expect readings(tab) == ["8 of 12", "50.0%", "4.0%", "42.0%"]
  tab.click("Undo")
  tab.click("Joint 1")
  expect readings(tab)[1] == "85.0%"
}

test "sliders place a joint exactly, and keep it on the gong" {
  tab = open_muted()
  tab.click("Joint 1")
  tab.type("Stiffness", "3")
  tab.type("String A →", "333")
  tab.type("Gong B →", "125")
  tab.type("Gong B ↓", "1000")
  expect readings(tab) == ["3 of 12", "33.3%", "20.0%", "90.0%"]
}

test "nothing crosses a joint that's been cut" {
  tab = open_muted()
  tab.click("Joint 1")
  tab.click("Cut")
  click_at(tab, 180.0, 140.0)
  wait(300ms)
  expect sounding(tab) == [true, false, false]
}

test "a ninth spring can't be picked up" {
  tab = open_muted()
  for _ in 0..7 { drag_spring(tab, 770.0, 270.0) }
  expect joint_count(tab) == 8 and tab.is_disabled("Spring")
}
