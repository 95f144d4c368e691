// The bench, where the instrument is built and played.
import ../rules/parts { bench_height, bench_width }
import ../state/workshop
import ./figures { Figure, Materials }
import ./springs { Spring }

pub view Bench() {
  <div class="bench">
    <svg viewBox="0 0 {bench_width} {bench_height}" aria-hidden="true">
      <Materials/>
      for part in workshop.design.parts { <Figure part={part}/> }
    </svg>
    <svg
      id="bench"
      viewBox="0 0 {bench_width} {bench_height}"
      role="img"
      aria-label="The instrument"
    >
      for i, joint in workshop.design.joints key i { <Spring joint={joint} class="joint"/> }
    </svg>
  </div>
}
