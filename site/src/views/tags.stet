// The name tag under each part, with its share of the energy.
import ../drawing/colors { color_of }
import ../rules/layout
import ../rules/parts { Part, bench_height, bench_width }
import ../rules/pitch
import ../state/engine

pub view PartTag(part: Part) {
  live share = engine.levels.describe(part.id)

  color = color_of(part.id)
  bottom = F64(part.y) + layout.extent(part.kind).1 / 2.0 + 11.0

  <button
    class="plain tag"
    aria-label={part.name()}
    style.left="{100.0 * F64(part.x) / F64(bench_width)}%"
    style.top="{100.0 * bottom / F64(bench_height)}%"
    style.color="rgb({color.red} {color.green} {color.blue})"
  >
    <b>{part.name()}</b>
    <span class="note">{pitch.note_name(part.note)}</span>
    <span class="share">{@share}</span>
  </button>
}
