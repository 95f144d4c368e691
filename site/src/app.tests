import test_tabs { BrowserTab, css, open_tab, wait }
import ./helpers { add_new, click_at, open_muted, open_preset, saved_sound, solo_part, sounding }
import ./physics/measures { peak, sound_in }

with test_tabs

test "the page opens with a gong on the end of a string, and a loose tube" {
  tab = open_tab("/")
  expect ["string", "gong", "plate", "tube"].map(kind => tab.count(css(".figure.{kind}")))
    == [1, 1, 0, 1]

  // The string runs from 60 to 500, and the joint is 85% of the way along.
  expect tab.attribute(css(".joint .pin:first-of-type"), "cx") == "434"
}

test "the example in README.md runs as shown" {
  set_time_limit(120s)
  tab = open_muted()
  expect tab.attribute(css(".keys-spot"), "cx") == "113"
  click_at(tab, 113.0, 140.0)
  wait(300ms)
  expect sounding(tab) == [true, true, false]

  tab.type("Second partner", "Tube C")
  wait(300ms)
  expect tab.texts(css(".advice, .forecast")) == [
    "To pass 220 Hz best, join String A (25.0% along) to Tube C (0.0% along).",
    "At stiffness 7, it will pass 26%.",
  ]

  tab.click("Join them there")
  click_at(tab, 113.0, 140.0)
  wait(300ms)
  expect sounding(tab) == [true, true, true]

  // A page test can't listen, so this saves what the last blow would give.
  solo_part(tab, "Tube C")
  tab.click("Record")
  click_at(tab, 113.0, 140.0)
  tab.click("Stop")
  expect peak(sound_in(saved_sound(tab)), 0) > 0.02
}

test "the page fits a phone, and so does each tool" {
  width = each(320, 360)
  tab = open_tab("/")
  tab.resize(width, 740)
  expect not tab.overflows_horizontally(css("html"))
  for tool in ["Mallet", "Bow", "Breath", "Spring"] {
    box = tab.bounding_box(tool)
    expect 0.0 <= box.x <= F64(width) - box.width and not tab.overflows_horizontally(tool)
  }
}

// The figures that are cut off, or would have to be scrolled sideways to.
fn hidden_figures(tab: BrowserTab) -> List<Text> {
  (panel, cells) = (tab.bounding_box(css(".shared")), css(".shared th, .shared td"))
  (boxes, texts) = (tab.bounding_boxes(cells), tab.texts(cells))
  List
    .filled_by(boxes.size, i => i)
    .filter(i => boxes[i].x < panel.x or boxes[i].x + boxes[i].width > panel.x + panel.width)
    .map(i => copy texts[i])
}

test "the Coupled figures can be read in full on the narrowest phone" {
  tab = open_tab("/")
  tab.resize(320, 640)
  expect tab.texts(css(".shared td:last-child")) == ["42%", "15%", "18%", "17%"]
  expect hidden_figures(tab) == [] and not tab.overflows_horizontally(css(".shared"))
}

// Two high tubes have the widest figures, and so many rows that their table scrolls.
test "at any width, nothing in the panels has to be scrolled sideways to" {
  set_time_limit(120s)
  tab = open_tab("/")
  open_preset(tab, "Empty bench")
  for cents in ["45", "30"] {
    add_new(tab, "Tube")
    for (slider, level) in [("Pitch", "59"), ("Fine tuning", cents)] { tab.type(slider, level) }
  }

  expect tab.texts(css(".shared tr:last-child td")) == ["9884 Hz", "20 & 20", "−15¢", "no joint"]
  for width in List.filled_by(13, i => 320 + 10 * i) + [641, 993, 1280] {
    tab.resize(width, 640)
    expect (width, hidden_figures(tab)) == (width, [])
    for box in [".shared", ".resonances", ".inspector"] {
      expect (width, box, tab.overflows_horizontally(css(box))) == (width, box, false)
    }
  }
}

test "the longest transposition covers neither the keys nor their heading, and moves neither" {
  set_time_limit(120s)
  tab = open_tab("/")
  tab.resize(each(320, 360, 380, 641, 993, 1280), 740)
  tab.type("Pitch", "47")
  (title, keys) = (tab.bounding_box(css(".strip .title")), tab.bounding_box(css(".keys")))
  tab.press("a")
  expect tab.texts(css(".shift")) == ["all parts 11 semitones down"]
  expect tab.bounding_boxes(css(".strip .title, .keys")) == [title, keys]
  shift = tab.bounding_box(css(".shift"))
  expect not shift.overlaps(title) and not shift.overlaps(keys)
  expect keys.x <= shift.x <= keys.x + keys.width - shift.width
}

test "the phrase's controls fit a phone, and don't move the keys or each other as it's used" {
  set_time_limit(120s)
  tab = open_tab("/")
  tab.resize(each(320, 360, 641), 740)
  boxes = tab.bounding_boxes(css(".transport button, .bar, .keys"))
  for step in ["shift+r", "a", "shift+r", "shift+p"] {
    tab.press(step)
    expect tab.bounding_boxes(css(".transport button, .bar, .keys")) == boxes
    expect not tab.overflows_horizontally(css(".transport"))
  }
}

test "a solo and its transposed keys can be read in full on the narrowest phone" {
  tab = open_tab("/")
  tab.resize(320, 740)
  solo_part(tab, "Gong B")
  tab.click("String A")
  tab.press("k")
  expect tab.texts(css(".shift")) == ["all parts 3 semitones up"]
  expect not tab.overflows_horizontally(css("html"))
  controls = ".segmented button, .inspector header button, .notice button"
  expect tab.texts(css(controls))
    == ["Hear all", "Mallet", "Bow", "Breath", "Spring", "Solo", "Remove"]
  boxes = tab.bounding_boxes(css("{controls}, .notice p, .strip .title, .shift"))
  for i, box in boxes {
    expect 0.0 <= box.x <= 320.0 - box.width and not boxes[..i].any(other => other.overlaps(box))
  }

  for label in tab.texts(css(controls)) { expect not tab.overflows_horizontally(label) }
}

test "a solo moves nothing, and changes no tag's size" {
  set_time_limit(120s)
  tab = open_tab("/")
  tab.resize(each(320, 480, 720, 800, 993, 1280), 2000)
  fixed = css(".bench, .keys, .tag, .inspector header button")
  boxes = tab.bounding_boxes(fixed)
  tab.click("Solo")
  expect tab.is_visible("Only String A is heard") and tab.bounding_boxes(fixed) == boxes
}

test "random use doesn't break the page" {
  set_time_limit(180s)
  tab = open_tab("/")
  tab.set_frame_rate(4)
  tab.run_random_steps(80)
  expect tab.count(css("#bench")) == 1
}
