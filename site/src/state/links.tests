import test_tabs { css, open_tab, wait }
import ../helpers { add_new, names, open_preset }

with test_tabs

test "changes, and their undoing, outlast a reload" {
  tab = open_tab("/")
  add_new(tab, "Plate")
  tab.type("Pitch", "60")
  tab.reload()
  tab.click(css(".tag", showing: "Plate D"))
  expect tab.value("Pitch") == "60"
  open_preset(tab, "Empty bench")
  tab.click("Undo")
  tab.reload()
  expect names(tab).size == 4
}

test "a second tab follows the first, and can't undo its work" {
  (first, second) = (open_tab("/"), open_tab("/"))
  add_new(second, "Plate")
  second.click("Joint 1")
  open_preset(first, "Empty bench")
  wait(100ms)
  expect names(second).is_empty() and second.is_disabled("Undo")
}

test "a link opens the instrument for a friend, without erasing hers" {
  tab = open_tab("/")
  open_preset(tab, "Tug of war")
  tab.click("Copy a link")
  (_, some(code)) = (tab.copied() else "").cut('#') else panic("no link was copied")

  friend = open_tab("/", browser: "friend")
  add_new(friend, "Plate")
  friend.visit("/#{code}")
  expect names(friend) == ["String A", "String B"] and friend.address() == "/"
  friend.reload()
  expect names(friend).size == 4
}

test "a damaged link is refused" {
  tab = open_tab("/#eyJwYXJ0")
  expect tab.is_visible("That link is damaged, so it wasn't opened.") and names(tab).size == 3
}
