import test_tabs { BrowserTab, TestColor, css, wait }
import ../helpers { click_at, open_muted, sounding }

with test_tabs

fn glow_at(tab: BrowserTab, x: F64, y: F64) -> TestColor {
  scale = tab.bounding_box(css("#glow")).width / 1000.0
  tab.color_at(css("#glow"), x * scale, y * scale)
}

test "the joined parts glow in their own colors where they move, and go dark when damped" {
  tab = open_muted()
  click_at(tab, 280.0, 140.0)
  wait(500ms)
  (middle, near_end) = (glow_at(tab, 280.0, 140.0), glow_at(tab, 61.0, 140.0))
  expect middle.a > 200 and middle.b > middle.r and near_end.a < 60
  rim = glow_at(tab, 870.0, 270.0)
  expect rim.a > 120 and rim.r > rim.b
  expect glow_at(tab, 130.0, 440.0).a == 0

  tab.click("Damp")
  wait(300ms)
  expect glow_at(tab, 280.0, 140.0).a == 0
}

test "a gentle blow glows less than a hard one" {
  tab = open_muted()
  var glows = List<Int>()
  for force in ["0", "100"] {
    tab.click("Damp")
    tab.type("Force", force)
    click_at(tab, 115.0, 440.0)
    wait(250ms)
    glows.push(glow_at(tab, 115.0, 440.0).a)
  }

  expect 0 < glows[0] < glows[1] - 40
}

test "the glow and the tag go out when a part dies away by itself" {
  tab = open_muted()
  tab.click("Tube C")
  tab.type("Rings for", "2")
  click_at(tab, 115.0, 440.0)
  wait(120ms)
  expect glow_at(tab, 115.0, 440.0).a > 0 and sounding(tab) == [false, false, true]
  wait(600ms)
  expect glow_at(tab, 115.0, 440.0).a == 0 and sounding(tab) == [false, false, false]
}
