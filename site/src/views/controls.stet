// Small pieces that several panels use.
import ../drawing/colors { color_of }
import ../rules/parts { Part }
import ../state/workshop

// A slider that changes the design. Its whole travel is one step to undo.
pub view Slider(label: Str, level: Int, least: Int, most: Int, reading: Str, on.slide: Int) {
  <label class="slider">
    <span>{label}</span>
    <input
      type="range"
      aria-label={label}
      aria-valuetext={reading}
      min={least}
      max={most}
      value={level}
      on.input={on.slide(value)}
      on.change={workshop.settle()}
      on.blur={workshop.settle()}
    />
    <span class="reading">{reading}</span>
  </label>
}

pub view PartName(part: Part) {
  <b style.color="{color_of(part.id)}">{part.name()}</b>
}
