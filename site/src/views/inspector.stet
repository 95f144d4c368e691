// The settings of whatever is selected.
import icons { Icon }
import ../rules/instrument { End, Joint, Place }
import ../rules/layout
import ../rules/parts { Part }
import ../rules/pitch
import ../rules/shapes { Spot }
import ../state/editing { adjust_part }
import ../state/notes
import ../state/selection
import ../state/solo
import ../state/workshop
import ./controls { PartName, Slider }

pub view Inspector() {
  <section class="panel inspector" aria-label="Settings" tabindex="-1">
    if selection.joint is some(index) {
      <JointSettings index={index} joint={workshop.design.joints[index]} key={index}/>
    } else if selection.part is some(part) {
      <PartSettings part={part} key={part.id}/>
    } else {
      <p class="muted">"The bench is empty. Add a part to begin."</p>
    }
  </section>
}

view PartSettings(part: Part) {
  <header class="row">
    <h2><PartName part={part}/></h2>
    <button class="ghost small end" aria-pressed={solo.id == part.id} on.click={solo.toggle(part)}>
      <Icon name={icons.headphones}/>"Solo"
    </button>
    <button class="ghost small" on.click={editing.remove_part(part.id)}>
      <Icon name={icons.trash_2}/>"Remove"
    </button>
  </header>
  <Slider
    label="Pitch"
    level={part.note}
    least={pitch.lowest_note}
    most={pitch.highest_note}
    reading="{pitch.note_name(part.note)} · {part.hertz(0).to_fixed(0)} Hz"
    on.slide={adjust_part(Part { ..part, note: value })}
  />
  <Slider
    label="Fine tuning"
    level={part.cents}
    least={-pitch.most_cents}
    most={pitch.most_cents}
    reading={pitch.signed_cents(part.cents)}
    on.slide={adjust_part(Part { ..part, cents: value })}
  />
  <Slider
    label="Rings for"
    level={part.ring}
    least={parts.shortest_ring}
    most={parts.longest_ring}
    reading="{part.ring / 10}.{part.ring % 10} s"
    on.slide={adjust_part(Part { ..part, ring: value })}
  />
  <SpotSliders
    label="Play at"
    part={part}
    spot={notes.place_on(part).spot}
    on.slide={notes.move_to(Place { part: part.id, spot: value })}
  />
}

view JointSettings(index: Size, joint: Joint) {
  <header class="row">
    <h2>"Joint {index + 1}"</h2>
    <button class="ghost small end" on.click={editing.cut(index)}>
      <Icon name={icons.scissors}/>"Cut"
    </button>
  </header>
  <Slider
    label="Stiffness"
    level={joint.stiffness}
    least={instrument.softest}
    most={instrument.stiffest}
    reading="{joint.stiffness} of {instrument.stiffest}"
    on.slide={workshop.adjust(it => it.set_stiffness(index, value))}
  />
  for end in End.all {
    <EndSettings index={index} end={end} place={joint.end(end)}/>
  }
}

view EndSettings(index: Size, end: End, place: Place) {
  part = workshop.design.part_under(place)

  <SpotSliders
    label={part.name()}
    part={part}
    spot={place.spot}
    on.slide={workshop.adjust(it => it.slide(index, end, value))}
  />
}

view SpotSliders(label: Str, part: Part, spot: Spot, on.slide: Spot) {
  Spot { x, y } = spot

  <Slider
    label="{label} →"
    level={x}
    least={shapes.near_edge}
    most={shapes.far_edge}
    reading="{x / 10}.{x % 10}%"
    on.slide={on.slide(layout.kept_on(part, Spot { x: value, y }))}
  />
  if part.kind.is_flat {
    <Slider
      label="{label} ↓"
      level={y}
      least={shapes.near_edge}
      most={shapes.far_edge}
      reading="{y / 10}.{y % 10}%"
      on.slide={on.slide(layout.kept_on(part, Spot { x, y: value }))}
    />
  }
}
