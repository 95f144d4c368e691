import json
import test_tabs { BrowserTab, css, open_blank_tab, wait }
import ../helpers {
  add_new, open_muted, open_preset, open_string_and_tube, point, press_at, readings, shares,
}
import ../rules/examples { made_of, on }
import ../rules/instrument { Instrument, Joint, Stiffness }
import ../rules/parts { Part }

with test_tabs

const working = "Working out how much passes…"

fn shown(tab: BrowserTab) -> Text { tab.texts(css(".forecast")).join("") }

fn figures(tab: BrowserTab) -> Text {
  wait(200ms)
  shown(tab)
}

test "the advice gives the stiffness and what passes, before the joint is made and after" {
  tab = open_string_and_tube()
  expect figures(tab) == "At stiffness 7, it will pass 26%."
  expect tab.texts(css(".advice"))
    == ["To pass 220 Hz best, join String A (25.0% along) to Tube C (0.0% along)."]
  tab.click("Join them there")
  expect figures(tab) == "Joint 2 passes 26%." and readings(tab)[0] == "7 of 12"
  tab.type("Stiffness", "3")
  expect figures(tab) == "Joint 2 passes under 1%. At stiffness 7, it would reach 20%."
}

test "working it out isn't seen on the bench, and changes nothing" {
  tab = open_string_and_tube()
  always(
    () => shares(tab) == ["silent", "silent", "silent"],
    () => {
      tab.click("660 Hz")
      expect shown(tab) == working and tab.count(css(".suggested")) == 1
      expect figures(tab) == "At stiffness 8, it will pass 45%."
    },
  )

  expect tab.is_disabled("Undo") and tab.is_visible("Nothing has been played yet.")
}

test "the figure is for the pitches that the panel lists, whichever key was played last" {
  tab = open_muted()
  tab.press("k")
  tab.type("Second partner", "Tube C")
  expect figures(tab) == "At stiffness 7, it will pass 26%."
}

fn open_high_tubes(ring: Str) -> BrowserTab {
  tab = open_muted()
  open_preset(tab, "Empty bench")
  for cents in ["45", "30"] {
    add_new(tab, "Tube")
    for (slider, level) in [("Pitch", "59"), ("Fine tuning", cents), ("Rings for", ring)] {
      tab.type(slider, level)
    }
  }

  tab.click("9884 Hz")
  tab
}

test "parts that are out of tune get a warning, until they're tuned" {
  tab = open_high_tubes("120")
  expect figures(tab)
    == "At stiffness 12, it will pass 2%. Little will pass, because they're out of tune."
  tab.click("Tune exactly")
  expect figures(tab) == "At stiffness 10, it will pass 36%."
}

test "a resonance that fades too fast gets a warning, and can still be joined" {
  tab = open_high_tubes("2")
  warning = "Little will pass, because the resonance fades too fast."
  expect figures(tab) == "At stiffness 12, it will pass under 1%. {warning}"
  tab.click("Join them there")
  expect figures(tab) == "Joint 1 passes under 1%. {warning}" and readings(tab)[0] == "12 of 12"
}

type Change = resonance | partners | other_joint | dragged_pin | third_part | undo

// The pause is over after 100 ms, and a test's worker answers 10 ms later.
test "whenever anything changes, the old figure goes at once, and never comes back" {
  set_time_limit(180s)
  (change, delay) = (each(Change.all), each(105ms, 200ms))
  tab = open_muted()
  tab.click("Joint 1")
  tab.type("Stiffness", "7")
  tab.type("Stiffness", "8")
  tab.type("Second partner", "Tube C")
  wait(delay)
  earlier = "At stiffness 7, it will pass 26%."
  expect shown(tab) == if delay < 110ms { working } else { earlier }
  match change {
    :resonance => tab.click("660 Hz")
    :partners => tab.type("First partner", "Gong B")
    :other_joint => tab.type("Stiffness", "1")
    :dragged_pin => {
      press_at(tab, 434.0, 140.0)
      point(tab, 280.0, 140.0)
    }
    :third_part => {
      tab.click(css(".tag", showing: "Gong B"))
      tab.click("Remove")
    }
    :undo => tab.click("Undo")
  }

  expect shown(tab) == working and tab.is_disabled("Join them there")
  always(() => shown(tab) != earlier, () => wait(1s))
  expect shown(tab).starts_with("At stiffness") and not tab.is_disabled("Join them there")
}

// Opens a saved instrument, and gives the advice for one resonance of two of its parts.
fn advice_for(design: Instrument, first: Str, second: Str, hertz: Str) -> Text {
  tab = open_blank_tab()
  tab.store(:local, "instrument", json.encode(design))
  tab.visit("/")
  tab.type("First partner", first)
  tab.type("Second partner", second)
  tab.click(hertz)
  figures(tab)
}

test "fading isn't blamed where the longest rings would pass little more" {
  all = [Part(0, :tube), Part(1, :string), Part(2, :plate)]
  joints = [
    Joint { from: on(1, 600), to: on(2, 600), stiffness: 11 },
    Joint { from: on(0, 400), to: on(2, 300), stiffness: 12 },
  ]
  expect advice_for(made_of(all, joints: joints), "String B", "Tube A", "220 Hz")
    == "At stiffness 12, it will pass 19%. Little will pass."
}

test "nor where every part has the longest ring already" {
  all = [Part(0, :plate), Part(1, :string), Part(2, :plate)].map(it => Part { ..it, ring: 120 })
  joints = [
    Joint { from: on(0, 200), to: on(2, 500), stiffness: 10 },
    Joint { from: on(0, 900), to: on(2, 500), stiffness: 12 },
    Joint { from: on(0, 700), to: on(2, 600), stiffness: 11 },
  ]
  expect advice_for(made_of(all, joints: joints), "String B", "Plate C", "330 Hz")
    == "At stiffness 8, it will pass 19%. Little will pass."
}

test "but it's blamed for two high strings with the shortest ring" {
  string = Part { ..Part(0, :string), note: 84, ring: 2 }
  design = made_of([string, Part { ..string, id: 1 }])
  expect advice_for(design, "String A", "String B", "8372 Hz")
    == "At stiffness 12, it will pass 3%. Little will pass, because the resonance fades too fast."
}
