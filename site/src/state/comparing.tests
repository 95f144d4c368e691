import test_tabs { open_tab }
import ../helpers { add_new, compared, link_to, open_preset }
import ../rules/examples { made_of, on }
import ../rules/instrument { Instrument }
import ../rules/parts { Part }

with test_tabs

test "an instrument opens comparing the parts of its first joint, and a new part the two newest" {
  tab = open_tab("/")
  expect compared(tab) == "String A and Gong B"
  open_preset(tab, "Cello with a halo")
  expect compared(tab) == "String A and String B"
  add_new(tab, "Tube")
  expect compared(tab) == "Plate D and Tube E"
}

fn four_strings(joined: [(PartId, PartId)]) -> Instrument {
  made_of(
    List.filled_by(4, id => Part(id, :string, y: 60 + 120 * id)),
    joints: joined.map(((from, to)) => Joint { from: on(from, 300), to: on(to, 300) }),
  )
}

type Opening = link | reload | put_aside

test "however an instrument is opened, what was compared before doesn't matter" {
  set_time_limit(180s)
  (design, expected) = each(
    (four_strings([(2, 0), (0, 1)]), "String C and String A"),
    (four_strings([]), "String C and String D"),
  )

  tab = open_tab("/")
  for opening in Opening.all {
    tab.type("First partner", "String A")
    tab.type("Second partner", if opening == :link { "Gong B" } else { "String B" })
    match opening {
      :link => tab.visit(link_to(design))
      :reload => {
        // A borrowed instrument is saved once it's changed.
        tab.type("Rings for", "33")
        tab.reload()
      }
      :put_aside => {
        open_preset(tab, "Tug of war")
        tab.type("First partner", "String B")
        open_preset(tab, "Put aside 1: string, string, string, string")
      }
    }

    expect compared(tab) == expected
  }
}
