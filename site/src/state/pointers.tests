// Whatever a pointer can do on the bench, the keyboard has to be able to do too.
import test_tabs { BrowserTab, css, wait }
import ../helpers { open_muted, point, press_at, sounding }

with test_tabs

// One of each kind. A new kind doesn't compile until both of the matches below have it.
const examples: List<Gesture> = [
  :stroke(2),
  :carry(2, Point { x: 0.0, y: 0.0 }),
  :pull_spring,
  :slide_pin(0, :from),
]

fn drag(tab: BrowserTab, from: (F64, F64), to: (F64, F64)) {
  press_at(tab, from.0, from.1)
  point(tab, to.0, to.1)
  tab.pointer_up()
}

fn with_pointer(tab: BrowserTab, gesture: Gesture) {
  match gesture {
    // The breath is still held at the end, but has slid to where the tube can't speak.
    :stroke(_) => {
      press_at(tab, 130.0, 440.0)
      expect_heard(tab)
      point(tab, 470.0, 440.0)
    }
    :carry(_, _) => {
      tab.hover("Tube C")
      tab.pointer_down()
      point(tab, 5.0, 595.0)
      tab.pointer_up()
    }
    :pull_spring => {
      tab.click("Spring")
      drag(tab, (200.0, 440.0), (715.0, 325.0))
    }
    :slide_pin(_, _) => drag(tab, (434.0, 140.0), (280.0, 140.0))
  }
}

fn with_keyboard(tab: BrowserTab, gesture: Gesture) {
  match gesture {
    :stroke(_) => {
      tab.key_down("h")
      expect_heard(tab)
      tab.type("Play at →", "1000")
    }
    :carry(_, _) => for _ in 0..5 {
      for arrow in ["left", "down"] { tab.press_in("Tube C", arrow) }
    }
    :pull_spring => {
      tab.press("4")
      for part in ["Tube C", "Gong B"] { tab.press_in(part, "enter") }
      for (slider, level) in [("Tube C →", "250"), ("Gong B →", "250"), ("Gong B ↓", "750")] {
        tab.type(slider, level)
      }
    }
    :slide_pin(_, _) => {
      tab.press_in("Joint 1", "enter")
      tab.type("String A →", "500")
    }
  }
}

fn expect_heard(tab: BrowserTab) {
  wait(100ms)
  expect sounding(tab) == [false, false, true]
}

// The saved design, and which parts are sounding.
fn outcome(
  gesture: Gesture,
  perform: fn(BrowserTab, Gesture),
  browser: Str,
) -> (Text?, List<Bool>) {
  tab = open_muted(browser: browser)
  tab.press("3")
  tab.press_in("Tube C", "enter")
  tab.type("Rings for", "2")
  before = tab.stored(:local, "instrument")
  perform(tab, gesture)
  wait(450ms)
  expect (tab.stored(:local, "instrument") == before) == (gesture is :stroke(_))
  (tab.stored(:local, "instrument"), sounding(tab))
}

test "the keyboard gets the same result as each gesture on the bench" {
  set_time_limit(300s)
  gesture = each(examples)
  expect outcome(gesture, with_pointer, "mouse") == outcome(gesture, with_keyboard, "keyboard")
}
