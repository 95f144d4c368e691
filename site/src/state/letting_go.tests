// Every way of holding a bow or a breath, against every way that the hold can end or be disturbed.
import test_tabs { BrowserTab, css, role, wait }
import ../helpers { finger_down_at, open_short_tube, press_at, sounding }

with test_tabs

type Grip = mouse_on_bench | finger_on_bench | mouse_on_key | finger_on_key | letter

fn take_hold(tab: BrowserTab, grip: Grip) {
  match grip {
    :mouse_on_bench => press_at(tab, 130.0, 440.0)
    :finger_on_bench => finger_down_at(tab, 130.0, 440.0)
    :mouse_on_key => {
      tab.point_at("A3", 15.0, 70.0)
      tab.pointer_down()
    }
    :finger_on_key => tab.finger_down("A3", 15.0, 70.0)
    :letter => tab.key_down("h")
  }
}

fn let_go(tab: BrowserTab, grip: Grip) {
  match grip {
    :mouse_on_bench | :mouse_on_key => tab.pointer_up()
    :finger_on_bench | :finger_on_key => tab.finger_up()
    :letter => tab.key_up("h")
  }
}

fn is_played(tab: BrowserTab) -> Bool {
  wait(450ms)
  sounding(tab).has(true)
}

fn keys_down(tab: BrowserTab) -> Int { tab.count(css(".keys .down")) }

table Disturbance | ends_stroke: Bool {
  nothing         | false
  wandering       | false
  other_tool      | false
  help            | false
  menu            | false
  mute            | false
  undo            | true
  damp            | true
  hiding          | true
}

// These use the keyboard, since the mouse may be busy.
fn disturb(tab: BrowserTab, grip: Grip, disturbance: Disturbance) {
  match disturbance {
    :nothing => {}
    :wandering => match grip {
      :mouse_on_bench | :mouse_on_key => tab.point_at(css("h1"), 5.0, 5.0)
      :finger_on_bench | :finger_on_key => tab.finger_move(css("h1"), 5.0, 5.0)
      :letter => tab.focus("Pitch")
    }
    :other_tool => tab.press("4")
    :help => tab.press_in(role(:button, "Help"), "enter")
    :menu => tab.press_in("Instruments", "enter")
    :mute => for _ in 0..2 { tab.press_in(role(:button, "Mute"), "enter") }
    :undo => {
      tab.press_in("Tube A", "up")
      tab.press("ctrl+z")
    }
    :damp => tab.press("escape")
    :hiding => {
      tab.hide()
      tab.show()
    }
  }
}

test "whatever happens during a stroke, it's over once it's let go" {
  set_time_limit(300s)
  (grip, tab) = (each(Grip.all), open_short_tube())
  for index, disturbance in Disturbance.all {
    tab.press(if index % 2 == 0 { "3" } else { "2" })
    take_hold(tab, grip)
    wait(50ms)
    expect sounding(tab) == [true]
    disturb(tab, grip, disturbance)
    expect (disturbance, is_played(tab)) == (disturbance, not disturbance.ends_stroke)
    let_go(tab, grip)
    expect (disturbance, is_played(tab), keys_down(tab)) == (disturbance, false, 0)
    if disturbance is :help | :menu { tab.press("escape") }
  }
}

test "a touch that the system cancels is let go" {
  set_time_limit(120s)
  tab = open_short_tube()
  tab.click("Bow")
  for grip in [Grip.finger_on_bench, :finger_on_key] {
    take_hold(tab, grip)
    expect is_played(tab)
    tab.cancel_touch()
    expect not is_played(tab) and keys_down(tab) == 0
  }
}

test "Enter on a key plays a short stroke, which ends even if the keys are left" {
  set_time_limit(120s)
  tab = open_short_tube()
  tab.click("Breath")
  tab.press_in("A3", "enter")
  tab.press_in("B3", "enter")
  tab.focus("Pitch")
  expect is_played(tab)
  expect not is_played(tab) and keys_down(tab) == 0
}

test "a mouse, a finger and a letter hold at once, and only the last to go ends the sound" {
  set_time_limit(120s)
  tab = open_short_tube()
  tab.click("Breath")
  for last in 0..3 {
    press_at(tab, 130.0, 440.0)
    tab.finger_down("C3", 10.0, 70.0)
    tab.key_down("h")
    for turn in 1..=3 {
      expect is_played(tab)
      let_go(tab, [Grip.mouse_on_bench, :finger_on_key, :letter][(last + turn) % 3])
    }

    expect not is_played(tab)
  }
}

fn add_tube(tab: BrowserTab) {
  tab.press_in("Add a part", "enter")
  tab.press_in("Tube", "enter")
}

// The keys leave the screen with the last part, so nothing hears that one of them is let go.
test "a stroke on a part that's removed doesn't pass to the next part, held or not" {
  set_time_limit(120s)
  (grip, tab) = (each(Grip.all), open_short_tube())
  tab.click("Breath")
  take_hold(tab, grip)
  expect is_played(tab)
  tab.press_in("Remove", "enter")
  is_let_go_first = each(true, false)
  if is_let_go_first { let_go(tab, grip) }
  add_tube(tab)
  wait(100ms)
  expect sounding(tab) == [false] and keys_down(tab) == 0
}

test "the browser's menu ends a stroke, but doesn't open over the bench or the keys" {
  set_time_limit(120s)
  tab = open_short_tube()
  tab.click("Breath")
  tab.key_down("h")
  tab.right_click(css(".surface"))
  tab.right_click("C4")
  expect is_played(tab)
  tab.right_click(css("h1"))
  expect not is_played(tab) and keys_down(tab) == 0
}

test "a letter doesn't outlast ⌘, which hides its release on a Mac" {
  set_time_limit(120s)
  tab = open_short_tube()
  tab.click("Breath")
  tab.key_down("h")
  tab.key_down("meta")
  expect is_played(tab)
  tab.key_up("meta")
  expect not is_played(tab) and keys_down(tab) == 0
}
