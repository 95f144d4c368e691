// The settings of whatever is selected.
import icons { Icon }
import ../rules/parts { Part }
import ../rules/pitch
import ../state/workshop { adjust_part }
import ./controls { PartName, Slider }

pub view Inspector() {
  <section class="panel inspector" aria-label="Settings" tabindex="-1">
    if workshop.selected_part is some(part) {
      <PartSettings part={part} key={part.id}/>
    } else {
      <p class="muted">"The bench is empty. Add a part to begin."</p>
    }
  </section>
}

view PartSettings(part: Part) {
  <header class="row">
    <h2><PartName part={part}/></h2>
    <button class="ghost small end" on.click={workshop.remove_part(part.id)}><Icon name={icons.trash_2}/>"Remove"</button>
  </header>
  <Slider label="Pitch" level={part.note} least={pitch.lowest_note} most={pitch.highest_note}
    reading="{pitch.note_name(part.note)} · {part.hertz(0).to_fixed(0)} Hz"
    on.slide={adjust_part(Part { ..part, note: value })}/>
  <Slider label="Fine tuning" level={part.cents} least={-50} most={50} reading={pitch.signed_cents(part.cents)}
    on.slide={adjust_part(Part { ..part, cents: value })}/>
  <Slider label="Rings for" level={part.ring} least={2} most={120} reading="{part.ring / 10}.{part.ring % 10} s"
    on.slide={adjust_part(Part { ..part, ring: value })}/>
}
