// The tags on the bench. A part's shows its share of the energy, and is its handle.
import icons { Icon }
import page
import ../drawing/colors { color_of }
import ../rules/instrument { Joint }
import ../rules/layout
import ../rules/parts { Part, bench_height, bench_width }
import ../rules/pitch
import ../rules/room { TagSize, largest_tag }
import ../state/engine
import ../state/joining
import ../state/notes
import ../state/pointers
import ../state/selection
import ../state/solo
import ../state/workshop

// The room that any part's tag needs in this window. Another's name and note may be a fifth longer
// than the one that's measured.
pub fn size() -> TagSize {
  (some(bench), some(tag)) =
    (page.rect("#bench"), page.rect(".tag:not(.round)")) else return largest_tag
  scale = F64(bench_width) / bench.width
  TagSize {
    width: (1.2 * tag.width * scale).ceil().to_int_clamped(0, largest_tag.width),
    height: (tag.height * scale).ceil().to_int_clamped(0, largest_tag.height),
  }
}

fn nudge(part: Part, right: Int, down: Int) {
  moved = layout.moved_to(part, layout.Point { x: F64(part.x + right), y: F64(part.y + down) })
  workshop.change(it => it.put(moved))
}

// A pointer carries a part by its tag, and the keyboard fixes a spring to it there.
fn choose(part: Part, is_by_keyboard: Bool) {
  selection.select_part(part.id)
  if is_by_keyboard and joining.is_on { joining.press(notes.place_on(part)) }
}

pub view PartTag(part: Part) {
  live share = engine.levels.describe(part.id)
  live is_soloed = solo.id == part.id

  <button
    class="plain tag"
    class.soloed={@is_soloed}
    aria-label={part.name()}
    aria-description={if @is_soloed { "Soloed" } else { none }}
    aria-pressed={selection.part?.id == part.id}
    on.click={choose(part, event.click_count == 0)}
    on.pointerdown={pointers.pick_up(event, part)}
    on.pointermove={pointers.move(event)}
    on.pointerup={pointers.lift(event)}
    on.pointercancel={pointers.cancel(event)}
    on.keydown.left.prevent={nudge(part, -20, 0)}
    on.keydown.right.prevent={nudge(part, 20, 0)}
    on.keydown.up.prevent={nudge(part, 0, -20)}
    on.keydown.down.prevent={nudge(part, 0, 20)}
    style.left="{100.0 * F64(part.x) / F64(bench_width)}%"
    style.top="{100.0 * F64(layout.tag_top(part)) / F64(bench_height)}%"
    style.color="{color_of(part.id)}"
  >
    <b>{part.name()}</b>
    <span class="note">{pitch.note_name(part.note)}</span>
    <span class="share">{@share}</span>
    if @is_soloed {
      <span class="solo-mark"><Icon name={icons.headphones} class="phones"/></span>
    }
  </button>
}

pub view JointTag(index: Size, joint: Joint) {
  middle = layout.middle_of(workshop.design, joint)

  <button
    class="plain tag round"
    aria-label="Joint {index + 1}"
    aria-pressed={selection.joint == index}
    style.left="{100.0 * middle.x / F64(bench_width)}%"
    style.top="{100.0 * middle.y / F64(bench_height)}%"
    on.click={selection.select_joint(index)}
  >
    {index + 1}
  </button>
}
