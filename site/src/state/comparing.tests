import codec
import json
import test_tabs { open_tab }
import ../helpers { add_new, compared, open_preset }
import ../rules/instrument { Instrument, Place }
import ../rules/parts { Part }
import ../rules/shapes { Spot }

with test_tabs

test "an instrument opens comparing the parts of its first joint, and a new part the two newest" {
  tab = open_tab("/")
  expect compared(tab) == "String A and Gong B"
  open_preset(tab, "Cello with a halo")
  expect compared(tab) == "String A and String B"
  add_new(tab, "Tube")
  expect compared(tab) == "Plate D and Tube E"
}

fn four_strings(joined: [(PartId, PartId)]) -> Instrument {
  var design = Instrument()
  for id in 0..4 { design.put(Part(id, :string, y: 60 + 120 * id)) }
  for (from, to) in joined {
    spot = Spot { x: 300 }
    _ = design.join(Joint { from: Place { part: from, spot }, to: Place { part: to, spot } })
  }

  design
}

type Opening = link | reload | put_aside

test "however an instrument is opened, what was compared before doesn't matter" {
  set_time_limit(180s)
  (design, expected) = each(
    (four_strings([(2, 0), (0, 1)]), "String C and String A"),
    (four_strings([]), "String C and String D"),
  )

  tab = open_tab("/")
  for opening in Opening.all {
    tab.type("First partner", "String A")
    tab.type("Second partner", if opening == :link { "Gong B" } else { "String B" })
    match opening {
      :link => tab.visit("/#" + codec.base64_url(json.encode(design)))
      :reload => {
        // A borrowed instrument is saved once it's changed.
        tab.type("Rings for", "33")
        tab.reload()
      }
      :put_aside => {
        open_preset(tab, "Tug of war")
        tab.type("First partner", "String B")
        open_preset(tab, "Put aside 1: string, string, string, string")
      }
    }

    expect compared(tab) == expected
  }
}
