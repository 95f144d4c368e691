import test_tabs { BrowserTab, css, wait }
import ../helpers {
  add_new, click_at, compared, open_muted, open_preset, open_string_and_tube, readings,
}

with test_tabs

fn rows(tab: BrowserTab) -> List<Text> { tab.texts(css(".shared tbody tr")) }

fn advice(tab: BrowserTab) -> Text { tab.texts(css(".advice")).join("") }

test "the table lists what a string and a tube share" {
  tab = open_string_and_tube()
  expect rows(tab) == [
    "220 Hz 2 & 1 0¢ no joint",
    "660 Hz 6 & 2 0¢ no joint",
    "1100 Hz 10 & 3 0¢ no joint",
    "1540 Hz 14 & 4 0¢ no joint",
    "1980 Hz 18 & 5 0¢ no joint",
  ]
}

test "the joint is made where the advice says, and couples fully until it's slid to a still point" {
  tab = open_string_and_tube()
  tab.click("660 Hz")
  expect advice(tab) == "To pass 660 Hz best, join String A (8.3% along) to Tube C (0.0% along)."
  wait(1s)
  tab.click("Join them there")
  expect readings(tab)[1..] == ["8.3%", "0.0%"]
  expect rows(tab)[..2] == ["220 Hz 2 & 1 0¢ 50%", "660 Hz 6 & 2 0¢ 100%"]
  expect advice(tab) == "A joint already sits where both parts move the most at 660 Hz."
  tab.type("String A →", "500")
  expect rows(tab)[1] == "660 Hz 6 & 2 0¢ 0%" and tab.is_visible("Join them there")
}

test "sorting the table keeps the chosen resonance, and a row still chooses its own" {
  tab = open_muted()
  tab.click("Coupled")
  expect tab.texts(css(".shared .choice")) == ["660 Hz", "1210 Hz", "1100 Hz", "110 Hz"]
  expect tab.texts(css(".shared td:last-child")) == ["15%", "17%", "18%", "42%"]
  expect tab.is_checked("110 Hz")
  tab.click(css(".shared tbody tr:first-child input"))
  wait(1s)
  expect advice(tab)
    == "To pass 660 Hz best, join String A (91.7% along) to Gong B (0.0% across, 50.0% down)."
  expect tab.texts(css(".forecast")) == ["At stiffness 8, it will pass 77%."]
}

test "the suggested joint is stiff enough to pass its resonance, though the gong bends it" {
  tab = open_string_and_tube()
  wait(1s)
  tab.click("Join them there")
  expect readings(tab) == ["7 of 12", "25.0%", "0.0%"]
}

// The string runs from 60 to 500. At 220 Hz its two halves move in opposite directions.
fn join_to_closed_end(tab: BrowserTab, along_string: F64) {
  tab.click("Spring")
  click_at(tab, 60.0 + 440.0 * along_string, 140.0)
  click_at(tab, 110.0, 440.0)
}

test "the suggested joint pulls with one that's already there, though the other peak is nearer" {
  tab = open_string_and_tube()
  join_to_closed_end(tab, 0.8)
  expect advice(tab) == "To pass 220 Hz best, join String A (75.0% along) to Tube C (0.0% along)."
}

test "two joints that cancel aren't called coupled" {
  tab = open_string_and_tube()
  join_to_closed_end(tab, 0.25)
  join_to_closed_end(tab, 0.75)
  expect rows(tab)[0] == "220 Hz 2 & 1 0¢ 0%" and tab.is_visible("Join them there")
}

// The gong's second resonance has one peak, at its center, and its rim moves the other way.
test "where every peak would pull against a joint that's there, the advice says so" {
  tab = open_muted()
  tab.type("Pitch", "53")
  tab.type("Fine tuning", "-15")
  tab.click("Joint 1")
  expect advice(tab)
    == "To pass 173 Hz best, join String A (50.0% along) to Gong B (50.0% across, 50.0% down). It would pull against the joints that they have, so cut those first."
  wait(1s)
  expect not tab.is_visible(css(".forecast")) and not tab.is_disabled("Join them there")
  tab.click("Cut")
  expect advice(tab).ends_with("50.0% down).")
}

test "a part that's a little out is tuned exactly" {
  tab = open_string_and_tube()
  tab.click(css(".tag", showing: "Tube C"))
  tab.type("Fine tuning", "-12")
  expect rows(tab)[0] == "220 Hz 2 & 1 −12¢ no joint"
  tab.click("Tune exactly")
  expect rows(tab)[0] == "220 Hz 2 & 1 0¢ no joint"
}

test "tuning is offered up to the very top of the range, and not beyond it" {
  tab = open_string_and_tube()
  for (part, note, cents) in [("Tube C", "84", "45"), ("String A", "73", "-45")] {
    tab.click(css(".tag", showing: part))
    tab.type("Pitch", note)
    tab.type("Fine tuning", cents)
  }

  expect rows(tab)[0] == "1080 Hz 2 & 1 −10¢ no joint" and not tab.is_visible("Tune exactly")
  tab.type("Fine tuning", "-50")
  tab.click("Tune exactly")
  expect rows(tab)[0] == "1077 Hz 2 & 1 0¢ no joint"
}

test "parts that share nothing are offered a retuning" {
  tab = open_string_and_tube()
  tab.click(css(".tag", showing: "Tube C"))
  tab.type("Fine tuning", "40")
  expect rows(tab).is_empty() and advice(tab).starts_with("None of their resonances")
  expect tab.is_visible("Or move Tube C's 225 Hz onto String A's 220 Hz.")
  tab.click("Retune")
  expect rows(tab).size == 5
}

test "Retune isn't offered to parts that already share a low resonance" {
  tab = open_muted()
  tab.type("First partner", "Gong B")
  tab.type("Second partner", "Tube C")
  expect tab.is_visible("Or move Tube C's 220 Hz onto Gong B's 208 Hz.")
    and tab.is_visible("Retune")
  open_preset(tab, "Scrapyard gamelan")
  add_new(tab, "String")
  add_new(tab, "Tube")
  expect compared(tab) == "String E and Tube F"
  expect rows(tab).size == 5 and not tab.is_visible("Retune")
}

test "picking the same part twice swaps the partners" {
  tab = open_string_and_tube()
  tab.type("Second partner", "String A")
  expect rows(tab)[0] == "220 Hz 1 & 2 0¢ no joint"
}

test "there's nothing to compare until there are two parts" {
  tab = open_string_and_tube()
  open_preset(tab, "Empty bench")
  add_new(tab, "Plate")
  expect tab.is_visible("It takes two parts to share a resonance.")
  add_new(tab, "Plate")
  expect rows(tab)[0] == "330 Hz 1 & 1 0¢ no joint"
}

test "the longest list isn't cut short" {
  tab = open_muted()
  add_new(tab, "Plate")
  add_new(tab, "Plate")
  expect rows(tab).last()?.contains("20 & 20") == true
}

test "the bench and the spectrum mark the chosen resonance" {
  tab = open_string_and_tube()
  expect tab.attribute(css(".suggested circle:first-of-type"), "cx") == "170"
  expect tab.attribute(css(".suggested circle:last-of-type"), "cx") == "110"
  tab.click("660 Hz")
  expect tab.texts(css(".suggested text")) == ["best for 660 Hz"]
  expect tab.count(css(".spectrum circle")) == 5

  // That's 330 × ln(660 / 55) / ln(10,000 / 55), at the string's sixth bar and the tube's second.
  expect tab.attribute(css(".spectrum .chosen"), "cx") == "157.6"
  expect tab.attribute(css(".bars:first-of-type line:nth-of-type(6)"), "x1") == "157.6"
  expect tab.attribute(css(".bars:last-of-type line:nth-of-type(2)"), "x1") == "157.6"
  wait(1s)
  tab.click("Join them there")
  expect tab.count(css(".suggested")) == 0
}

// The distinct places along a part that have sand, in sixths of its length.
fn sandy_sixths(tab: BrowserTab, position: Int, length: F64) -> List<F64> {
  dots = tab.attribute(css(".sand:nth-of-type({position})"), "d") else ""
  var found = List<F64>()
  for dot in dots.split('M') {
    x = dot.cut(' ').0.to_float() else continue
    sixths = (6.0 * (x / length + 0.5)).round()
    if not found.has(sixths) { found.push(sixths) }
  }

  found.sorted()
}

test "each partner has sand at its own still points" {
  tab = open_string_and_tube()
  expect sandy_sixths(tab, 1, 440.0) == [0.0, 3.0, 6.0] and sandy_sixths(tab, 2, 360.0) == [6.0]
  tab.click("660 Hz")
  expect sandy_sixths(tab, 2, 360.0) == [2.0, 6.0]
}
