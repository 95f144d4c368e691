// The bench, where the instrument is built and played.
import ../rules/layout
import ../rules/parts { bench_height, bench_width }
import ../state/notes
import ../state/playback
import ../state/pointers
import ../state/workshop
import ./figures { Figure, Materials }
import ./glow { Glow }
import ./springs { LooseSpring, Spring }
import ./suggestion { Suggestion }
import ./tags { JointTag, PartTag }

pub view Bench() {
  <div class="bench" on.contextmenu={pointers.refuse_menu(event)}>
    <svg viewBox="0 0 {bench_width} {bench_height}" aria-hidden="true">
      <Materials/>
      for part in workshop.design.parts { <Figure part={part}/> }
    </svg>
    <Glow/>
    <svg
      id="bench"
      viewBox="0 0 {bench_width} {bench_height}"
      role="img"
      aria-label="The instrument"
      on.pointerdown={pointers.press(event)}
      on.pointermove={pointers.hover(event)}
      on.pointerleave={pointers.leave()}
      class.over-pin={pointers.is_over_pin}
      class.over-part={pointers.aim is not none}
      on.pointerup={pointers.lift(event)}
      on.pointercancel={pointers.cancel(event)}
    >
      <Suggestion/>
      for i, joint in workshop.design.joints key i {
        <Spring joint={joint} is_selected={workshop.selected_joint == i}/>
      }
      <LooseSpring/>
      <KeysSpot/>
      <Marks/>
      <Aim/>
    </svg>
    for i, joint in workshop.design.joints key i { <JointTag index={i} joint={joint}/> }
    for part in workshop.design.parts { <PartTag part={part}/> }
  </div>
}

// A small ring where the keys would play.
view KeysSpot() {
  part = workshop.selected_part else return
  point = layout.point_of(part, notes.place_on(part).spot)

  <circle class="keys-spot" cx={point.x.round()} cy={point.y.round()} r="7"/>
}

// Where the phrase is touching the instrument.
view Marks() {
  for i, place in playback.marks key i {
    point = layout.point_at(workshop.design, place)
    <circle class="mark" cx={point.x.round()} cy={point.y.round()} r="13"/>
  }
}

// A ring round the exact spot that a press would touch.
view Aim() {
  point = layout.point_at(workshop.design, pointers.aim else return)

  <circle class="aim" cx={point.x} cy={point.y} r="11"/>
}
