import test_tabs { BrowserTab, css, open_blank_tab, open_tab, role, wait }
import ../helpers { add_new, names, open_preset }
import ../rules/presets { Preset }

with test_tabs

test "changes, and their undoing, outlast a reload" {
  tab = open_tab("/")
  add_new(tab, "Plate")
  tab.type("Pitch", "60")
  tab.reload()
  tab.click(css(".tag", showing: "Plate D"))
  expect tab.value("Pitch") == "60"
  open_preset(tab, "Empty bench")
  tab.click("Undo")
  tab.reload()
  expect names(tab).size == 4
}

test "a second tab follows the first, and can't undo its work" {
  (first, second) = (open_tab("/"), open_tab("/"))
  add_new(second, "Plate")
  second.click("Joint 1")
  open_preset(first, "Empty bench")
  wait(100ms)
  expect names(second).is_empty() and second.is_disabled("Undo")
}

test "a link opens the instrument for a friend, without erasing hers" {
  tab = open_tab("/")
  open_preset(tab, "Tug of war")
  tab.click("Copy a link")
  (_, some(code)) = (tab.copied() else "").cut('#') else panic("no link was copied")

  friend = open_tab("/", browser: "friend")
  add_new(friend, "Plate")
  friend.visit("/#{code}")
  expect names(friend) == ["String A", "String B"] and friend.address() == "/"
  friend.reload()
  expect names(friend).size == 4
}

test "a damaged link is refused" {
  tab = open_tab("/#eyJwYXJ0")
  expect tab.is_visible("That link is damaged, so it wasn't opened.") and names(tab).size == 3
}

// Each part's name and note.
fn bench(tab: BrowserTab) -> List<Text> { tab.texts(css(".tag b, .tag .note")) }

// What's on the bench after a reload, and what the Instruments menu then has beside the presets.
fn all_within_reach(tab: BrowserTab) -> List<List<Text>> {
  tab.reload()
  var found: List<List<Text>> = [bench(tab)]
  tab.click("Instruments")
  titles = tab.texts(role(:menuitem)).filter(title => not Preset.all.any(it => it.title == title))
  tab.press("escape")
  for title in titles {
    open_preset(tab, title)
    found.push(bench(tab))
  }

  found
}

test "her own instrument isn't lost when she tries one from the menu" {
  set_time_limit(120s)
  tab = open_tab("/")
  add_new(tab, "Plate")
  hers = bench(tab)
  open_preset(tab, "Tug of war")
  expect tab.is_visible("The last instrument is put aside, in the Instruments menu.")
  expect all_within_reach(tab).has(hers)
  tab.click("Instruments")
  expect tab.texts(role(:menuitem))[6..] == ["Put aside 1: string, gong, tube, plate"]
}

fn link_to_lone_tube(note: Int) -> Text {
  tube = `{"id":0,"kind":"tube","ring":8,"x":290,"y":440,"note":` + "{note}}"
  "/#" + codec.base64_url(`{"joints":[],"parts":[` + tube + "]}")
}

test "nor when she undoes a friend's link, and redoes it" {
  set_time_limit(120s)
  tab = open_tab("/")
  add_new(tab, "Plate")
  hers = bench(tab)
  tab.visit(link_to_lone_tube(60))
  tab.click("Undo")
  tab.click("Redo")
  expect names(tab) == ["Tube A"] and all_within_reach(tab).has(hers)
}

type Visit = preset | link | two_links | link_in_new_tab | preset_in_other_tab
type Sequel = nothing | change | undo_and_redo

// Each round makes an instrument of her own out of the last one, and then leaves it.
test "however she leaves her instruments for others, she can get every one back" {
  set_time_limit(300s)
  (sequel, tab) = (each(Sequel.all), open_tab("/"))
  var made = List<List<Text>>()
  for round, visit in Visit.all {
    tab.type("Pitch", "{70 + round}")
    made.push(bench(tab))
    other = leave_for_another(tab, visit)
    match sequel {
      :nothing => {}
      :change => other.type("Rings for", "33")
      :undo_and_redo => for button in ["Undo", "Redo"] { other.click(button) }
    }

    if visit is :link_in_new_tab | :preset_in_other_tab { other.close() }
    wait(100ms)
  }

  found = all_within_reach(tab)
  expect made.filter(hers => not found.has(hers)) == []
}

// Returns the tab that the other instrument is in.
fn leave_for_another(tab: BrowserTab, visit: Visit) -> BrowserTab {
  other = if visit is :link_in_new_tab | :preset_in_other_tab { open_blank_tab() } else { tab }
  match visit {
    :preset => open_preset(other, "Tug of war")
    :link | :link_in_new_tab => other.visit(link_to_lone_tube(60))
    :two_links => for note in [61, 62] { other.visit(link_to_lone_tube(note)) }
    :preset_in_other_tab => {
      other.visit("/")
      open_preset(other, "Bell clarinet")
    }
  }

  other
}
