// The bench, where the instrument is built and played.
import ../rules/parts { bench_height, bench_width }
import ../state/pointers
import ../state/workshop
import ./figures { Figure, Materials }
import ./glow { Glow }
import ./springs { Spring }
import ./tags { PartTag }

pub view Bench() {
  <div class="bench">
    <svg viewBox="0 0 {bench_width} {bench_height}" aria-hidden="true">
      <Materials/>
      for part in workshop.design.parts { <Figure part={part}/> }
    </svg>
    <Glow/>
    <svg
      id="bench"
      viewBox="0 0 {bench_width} {bench_height}"
      role="img"
      aria-label="The instrument"
      on.pointerdown={pointers.press(event)}
      on.pointermove={pointers.move(event)}
      on.pointerup={pointers.lift(event)}
      on.pointercancel={pointers.lift(event)}
    >
      for i, joint in workshop.design.joints key i { <Spring joint={joint} class="joint"/> }
    </svg>
    for part in workshop.design.parts { <PartTag part={part}/> }
  </div>
}
