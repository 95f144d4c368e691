import random
import test_tabs { BoundingBox, BrowserTab, css, open_tab }
import ../helpers { add_new, names, open_preset }
import ../rules/presets { Preset }
import ../rules/shapes { Kind }

with test_tabs

// Where the browser has really drawn each part, each name tag and each joint's number.
fn drawn(tab: BrowserTab) -> List<(Text, BoundingBox)> {
  var found = List<(Text, BoundingBox)>()
  for i, name in names(tab) {
    found.push((name, tab.bounding_box(css(".figure:nth-of-type({i + 1})"))))
    found.push(("{name}'s tag", tab.bounding_box(css(".tag", showing: name))))
  }

  for number in 1..=tab.count(css(".joint")) {
    found.push(("Joint {number}", tab.bounding_box("Joint {number}")))
  }

  found
}

fn is_inside(a: BoundingBox, b: BoundingBox) -> Bool {
  b.x <= a.x <= b.x + b.width - a.width and b.y <= a.y <= b.y + b.height - a.height
}

fn faults(tab: BrowserTab) -> List<Text> {
  (all, bench) = (drawn(tab), tab.bounding_box(css("#bench")))
  var found = List<Text>()
  for i, (name, box) in all {
    if not is_inside(box, bench) { found.push("{name} is off the bench") }
    for (other, other_box) in all[..i] {
      if box.overlaps(other_box) { found.push("{name} overlaps {other}") }
    }
  }

  found
}

fn places(tab: BrowserTab) -> List<Text?> {
  List.filled_by(
    names(tab).size,
    i => tab.attribute(css(".figure:nth-of-type({i + 1})"), "transform"),
  )
}

// A tag is the same size in most windows, so it covers more of a small bench. These have the
// smallest bench of each of the page's layouts, and a usual one.
const windows = [(320, 640), (400, 800), (641, 800), (993, 600), (1280, 800)]

test "the gamelan makes room for a string and a tube, and two Undos put it back" {
  set_time_limit(120s)
  (width, height) = each(windows)
  tab = open_tab("/")
  tab.resize(width, height)
  open_preset(tab, "Scrapyard gamelan")
  began = places(tab)
  for kind in ["String", "Tube"] {
    add_new(tab, kind)
    expect faults(tab) == []
  }

  for _ in 0..2 { tab.click("Undo") }
  expect places(tab) == began
}

test "in any window, a new part covers nothing, and nor does a part that moves for it" {
  set_time_limit(180s)
  (width, height) = each(windows)
  var rng = random.new(width)
  tab = open_tab("/")
  tab.resize(width, height)
  for preset in Preset.all {
    open_preset(tab, preset.title)
    while names(tab).size < 6 {
      before = faults(tab)
      add_new(tab, Kind.all[rng.below(4)].title)
      added = names(tab).last() else panic("a part was added")
      fresh = faults(tab).filter(it => not before.has(it))

      // A joint's number is halfway along its spring, so it can't always be clear of the old parts.
      expect fresh.filter(it => it.contains(added) or not it.starts_with("Joint")) == []
    }
  }
}
