// The bench, where the instrument is built and played.
import ../rules/layout
import ../rules/parts { Part, bench_height, bench_width }
import ../state/notes
import ../state/playback
import ../state/pointers { part_reach }
import ../state/selection
import ../state/workshop
import ./figures { Figure, Materials }
import ./glow { Glow }
import ./springs { LooseSpring, Spring }
import ./suggestion { Suggestion }
import ./tags { JointTag, PartTag }

pub view Bench() {
  <div class="bench" on.contextmenu={pointers.refuse_menu(event)}>
    <svg viewBox="0 0 {bench_width} {bench_height}" aria-hidden="true">
      <Materials/>
      for part in workshop.design.parts { <Figure part={part}/> }
    </svg>
    <Glow/>
    <div
      class="surface"
      on.pointerdown={pointers.press(event)}
      on.pointermove={pointers.hover(event)}
      on.pointerleave={pointers.leave()}
      class.over-pin={pointers.is_over_pin}
      class.over-part={pointers.aim is not none}
      on.pointerup={pointers.lift(event)}
      on.pointercancel={pointers.cancel(event)}
    >
      <svg
        id="bench"
        viewBox="0 0 {bench_width} {bench_height}"
        role="img"
        aria-label="The instrument"
      >
        <Suggestion/>
        for i, joint in workshop.design.joints key i {
          <Spring joint={joint} is_selected={selection.joint == i}/>
        }
        <LooseSpring/>
        <KeysSpot/>
        <Marks/>
        <Aim/>
      </svg>
      for part in workshop.design.parts { <Reach part={part}/> }
    </div>
    for i, joint in workshop.design.joints key i { <JointTag index={i} joint={joint}/> }
    for part in workshop.design.parts { <PartTag part={part}/> }
  </div>
}

// This covers just the points where a press would touch the part or one of its pins, so a finger
// scrolls the page from anywhere else. Chromium ignores `touch-action` on the shapes in an <svg>.
view Reach(part: Part) {
  (width, height) = layout.extent(part.kind)
  across = width + 2.0 * part_reach
  down = (if part.kind.is_flat { height } else { 0.0 }) + 2.0 * part_reach

  <div
    class="reach"
    style.left="{in_percent(F64(part.x))}cqw"
    style.top="{in_percent(F64(part.y))}cqw"
    style.width="{in_percent(across)}cqw"
    style.height="{in_percent(down)}cqw"
    style.border-radius="{in_percent(if part.kind == :gong { across / 2.0 } else { part_reach })}cqw"
  ></div>
}

// Of the bench's width.
fn in_percent(length: F64) -> F64 { 100.0 * length / F64(bench_width) }

// A small ring where the keys would play.
view KeysSpot() {
  part = selection.part else return
  point = layout.point_of(part, notes.place_on(part).spot)

  <circle class="keys-spot" cx={point.x.round()} cy={point.y.round()} r="7"/>
}

// Where the phrase is touching the instrument.
view Marks() {
  for i, place in playback.marks key i {
    point = layout.point_at(workshop.design, place)
    <circle class="mark" cx={point.x.round()} cy={point.y.round()} r="13"/>
  }
}

// A ring round the exact spot that a press would touch.
view Aim() {
  point = layout.point_at(workshop.design, pointers.aim else return)

  <circle class="aim" cx={point.x} cy={point.y} r="11"/>
}
