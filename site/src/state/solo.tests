import test_tabs { BrowserTab, css, open_tab, role, wait }
import ../helpers {
  add_new, click_at, copied_code, names, open_muted, open_preset, phrase_time, record, shares,
  solo_part, sounding, touches,
}

with test_tabs

// The part whose tag is marked, or "" if there's none. The rest of the page has to agree with it.
fn soloed(tab: BrowserTab) -> Text {
  marked = tab.texts(css(".tag:has(.solo-mark) b")).join(" and ")
  said = tab.texts(css(".notice [role=status]")).join("")
  expect said == if marked == "" { "" } else { "Only {marked} is heard" }
  expect tab.is_visible("Hear all") == (marked != "")
  marked
}

test "one part is soloed at a time, until Solo is pressed again or Hear all is" {
  tab = open_tab("/")
  expect soloed(tab) == ""
  solo_part(tab, "Gong B")
  expect soloed(tab) == "Gong B" and tab.attribute("Solo", "aria-pressed") == "true"
  expect tab.attribute("Gong B", "aria-description") == "Soloed"
  tab.click("String A")
  tab.press("h")
  click_at(tab, 130.0, 440.0)
  expect soloed(tab) == "Gong B" and tab.attribute("Solo", "aria-pressed") == "false"
  solo_part(tab, "String A")
  expect soloed(tab) == "String A"
  tab.click(each("Solo", "Hear all"))
  expect soloed(tab) == ""
}

test "the glow, the tags, the chart and the advice show the whole instrument, whichever part is heard" {
  set_time_limit(180s)
  shown = ["", "Gong B", "String A"].map(heard => {
    tab = open_muted(browser: "hearing {heard}")
    if heard != "" { solo_part(tab, heard) }
    tab.click("String A")
    tab.press("h")
    var seen = List<Text>()
    for _ in 0..4 {
      wait(300ms)
      expect sounding(tab) == [true, true, false]
      seen.extend(shares(tab))
    }

    scale = tab.bounding_box(css("#glow")).width / 1000.0
    for (x, y) in [(280.0, 140.0), (870.0, 270.0)] {
      glow = tab.color_at(css("#glow"), x * scale, y * scale)
      expect glow.a > 0
      seen.push("{glow.r} {glow.g} {glow.b} {glow.a}")
    }

    seen.push(tab.attribute(css(".stream path:first-of-type"), "d") else panic("it has a band"))
    seen.extend(tab.texts(css(".panel:not(.inspector)")))
    tab.close()
    seen
  })

  expect shown[1] == shown[0] and shown[2] == shown[0]
}

test "a solo and a loop both last through a change and its Undo" {
  set_time_limit(120s)
  tab = open_muted()
  record(tab, "h", 1s)
  for button in ["Loop", "Play"] { tab.click(role(:button, button)) }
  solo_part(tab, "Gong B")
  tab.click("Joint 1")
  tab.type("Stiffness", "3")
  expect soloed(tab) == "Gong B"
  tab.click("Undo")
  tab.click("Joint 1")
  wait(1300ms)
  expect tab.value("Stiffness") == "8" and soloed(tab) == "Gong B"
  expect phrase_time(tab) == "0.3 of 1.0 s" and sounding(tab) == [true, true, false]
  for button in ["Redo", "Damp", "Mute", "Mute"] {
    tab.click(button)
    expect soloed(tab) == "Gong B"
  }
}

test "a solo damps nothing, doesn't stop a recording, and isn't in its phrase" {
  set_time_limit(120s)
  tab = open_muted()
  tab.click("Record")
  tab.press("h")
  for button in ["Solo", "Hear all", "Solo"] {
    tab.click(button)
    wait(200ms)
    expect sounding(tab) == [true, true, false]
  }

  tab.click("Stop")
  expect phrase_time(tab) == "0.6 s" and touches(tab) == ["0+1"]
  tab.click("Hear all")
  tab.click(role(:button, "Play"))
  wait(300ms)
  expect soloed(tab) == ""
}

test "the shortcut solos the part under a held bow, and plays no note" {
  set_time_limit(120s)
  tab = open_muted()
  tab.click("Bow")
  tab.key_down("h")
  for heard in ["String A", ""] {
    tab.key_down("shift")
    tab.key_down("o")
    tab.key_repeat("o")
    expect tab.texts(css(".keys .down")) == ["H"]
    for key in ["o", "shift"] { tab.key_up(key) }
    wait(200ms)
    expect soloed(tab) == heard and sounding(tab) == [true, true, false]
    expect tab.texts(css(".keys .down")) == ["H"] and tab.count(css(".shift")) == 0
  }
}

test "the shortcut is in the help, and does nothing on an empty bench" {
  tab = open_tab("/")
  open_preset(tab, "Empty bench")
  tab.press("shift+o")
  add_new(tab, "String")
  expect soloed(tab) == ""
  tab.click("Help")
  expect tab.is_visible("Solo.") and tab.is_visible("Solo: hear only the selected part")
}

test "removing the part ends its solo, and neither Undo nor a new gong brings it back" {
  tab = open_tab("/")
  solo_part(tab, "Gong B")
  tab.click("Tube C")
  tab.click("Remove")
  expect soloed(tab) == "Gong B"
  tab.click("Gong B")
  tab.click("Remove")
  expect soloed(tab) == ""
  if each(true, false) { tab.click("Undo") } else { add_new(tab, "Gong") }
  expect names(tab) == ["String A", "Gong B"] and soloed(tab) == ""
}

test "Undo keeps a solo just if some part still has that name" {
  (heard, kept) = each(("String A", "String A"), ("String B", ""))
  tab = open_tab("/")
  open_preset(tab, "Tug of war")
  solo_part(tab, heard)
  for button in ["Undo", "Redo"] {
    tab.click(button)
    expect soloed(tab) == kept
  }
}

test "a solo isn't in Undo, a link or a save, and a reload or another instrument ends it" {
  tab = open_tab("/")
  tab.click("Copy a link")
  link = tab.copied() else panic("a link was copied")
  tab.set_clipboard("")
  solo_part(tab, "Gong B")
  tab.click("Copy a link")
  expect tab.is_disabled("Undo") and tab.copied() == link and tab.stored_keys(:local).is_empty()
  tab.reload()
  expect soloed(tab) == ""

  // Tug of war has a String A too.
  solo_part(tab, each("Gong B", "String A"))
  open_preset(tab, "Tug of war")
  expect soloed(tab) == ""
  tab.click("Instruments")
  expect tab.count(role(:menuitem)) == 6
}

test "a link ends a solo, unless it's damaged" {
  tab = open_tab("/")
  code = copied_code(tab)
  solo_part(tab, "Gong B")
  tab.visit("/#eyJwYXJ0")
  expect soloed(tab) == "Gong B"
  tab.visit("/#{code}")
  expect soloed(tab) == ""
}

test "each tab has its own solo, which lasts until the other takes the part away" {
  (first, second) = (open_tab("/"), open_tab("/"))
  solo_part(first, "Gong B")
  add_new(second, "Plate")
  wait(100ms)
  expect soloed(first) == "Gong B" and soloed(second) == ""
  second.click("Gong B")
  for button in ["Remove", "Undo"] {
    second.click(button)
    wait(100ms)
    expect soloed(first) == ""
  }
}
