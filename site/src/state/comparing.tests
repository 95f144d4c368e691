import test_tabs { open_tab }
import ../helpers { add_new, compared, open_preset }

with test_tabs

test "an instrument opens comparing the parts of its first joint, and a new part the two newest" {
  tab = open_tab("/")
  expect compared(tab) == "String A and Gong B"
  open_preset(tab, "Cello with a halo")
  expect compared(tab) == "String A and String B"
  add_new(tab, "Tube")
  expect compared(tab) == "Plate D and Tube E"
}
