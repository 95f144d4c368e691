import test_tabs { css, wait }
import ../helpers { click_at, finger_down_at, open_muted, point, press_at, shares, sounding }

with test_tabs

test "a struck string shakes the gong but not the loose tube, until it's damped" {
  tab = open_muted()
  expect shares(tab) == ["silent", "silent", "silent"]
  click_at(tab, 180.0, 140.0)
  wait(300ms)
  expect sounding(tab) == [true, true, false]
  tab.click("Damp")
  wait(100ms)
  expect sounding(tab) == [false, false, false]
}

test "energy passes the other way too, and a miss plays nothing" {
  tab = open_muted()
  click_at(tab, 300.0, 290.0)
  wait(100ms)
  expect sounding(tab) == [false, false, false]
  click_at(tab, 820.0, 290.0)
  wait(100ms)
  expect sounding(tab) == [true, true, false]
}

test "a bow or a breath lasts while it's held, and then the tube dies away" {
  set_time_limit(120s)
  tab = open_muted()
  tab.click(each("Bow", "Breath"))
  press_at(tab, 130.0, 440.0)
  wait(2s)
  expect shares(tab) == ["silent", "silent", "100%"]
  tab.pointer_up()
  wait(2s)
  expect sounding(tab) == [false, false, false]
}

test "two fingers play at once, and lifting one leaves the other" {
  set_time_limit(120s)
  tab = open_muted()
  tab.click("Bow")
  finger_down_at(tab, 130.0, 440.0, finger: 1)
  finger_down_at(tab, 130.0, 140.0, finger: 2)
  wait(100ms)
  tab.finger_up(finger: 2)
  wait(2s)
  expect sounding(tab) == [true, true, true]
  tab.cancel_touch()
  wait(2s)
  expect sounding(tab) == [true, true, false]
}

test "leaving the tab takes the hand off" {
  set_time_limit(120s)
  tab = open_muted()
  tab.click("Breath")
  press_at(tab, 130.0, 440.0)
  wait(300ms)
  expect sounding(tab) == [false, false, true]
  tab.hide()
  wait(2s)
  tab.show()
  expect sounding(tab) == [false, false, false]
}

test "a breath that slides to the tube's open end stops sounding" {
  set_time_limit(120s)
  tab = open_muted()
  tab.click("Breath")
  press_at(tab, 130.0, 440.0)
  wait(200ms)
  expect sounding(tab) == [false, false, true]
  point(tab, 520.0, 440.0)
  wait(2s)
  expect sounding(tab) == [false, false, false]
}
