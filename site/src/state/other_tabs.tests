import test_tabs { open_tab, wait }
import ../helpers { add_new, names, open_preset }

with test_tabs

test "a second tab follows the first, and can't undo its work" {
  (first, second) = (open_tab("/"), open_tab("/"))
  add_new(second, "Plate")
  second.click("Joint 1")
  open_preset(first, "Empty bench")
  wait(100ms)
  expect names(second).is_empty() and second.is_disabled("Undo")
}
