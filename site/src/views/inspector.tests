import test_tabs
import ../helpers { open_quiet, readings }

with test_tabs

test "Play at stays on the gong, and is no step of Undo" {
  tab = open_quiet()
  tab.click("Gong B")
  tab.press_in("Play at →", "end")
  expect readings(tab)[3..] == ["99.0%", "40.2%"] and tab.is_disabled("Undo")
}

test "a part's sliders go from C2, −50¢ and 0.2 s to C6, +50¢ and 12 s" {
  tab = open_quiet()
  tab.click("Gong B")
  for (end, wanted) in [
    ("home", "C2 · 64 Hz, −50¢, 0.2 s"),
    ("end", "C6 · 1077 Hz, +50¢, 12.0 s"),
  ] {
    for slider in ["Pitch", "Fine tuning", "Rings for"] { tab.press_in(slider, end) }
    expect readings(tab)[..3].join(", ") == wanted
  }
}

test "a joint's sliders go from stiffness 1 to 12, and from one end of a string to the other" {
  tab = open_quiet()
  tab.click("Joint 1")
  for (end, wanted) in [("home", "1 of 12, 0.0%"), ("end", "12 of 12, 100.0%")] {
    for slider in ["Stiffness", "String A →"] { tab.press_in(slider, end) }
    expect readings(tab)[..2].join(", ") == wanted
  }
}
