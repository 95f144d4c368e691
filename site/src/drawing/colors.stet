// Each part has a color of its own, for its glow, its tag and its place in the charts.
import colors { Color, rgb }
import ../rules/parts { PartId }

// A view can write one straight into a style, as in `style.color="{color_of(part)}"`.
pub table color_of(part: PartId) -> Color {
  0    => rgb(94, 214, 255)
  1    => rgb(255, 176, 66)
  2    => rgb(132, 232, 150)
  3    => rgb(255, 128, 170)
  4    => rgb(184, 156, 255)
  else => rgb(238, 230, 110)
}

// A part's color for a canvas, where an `alpha` of 0 can't be seen and 1 is opaque.
pub fn tint_of(part: PartId, alpha: F64) -> Text {
  color = color_of(part)
  "rgb({color.red()} {color.green()} {color.blue()} / {alpha.to_fixed(3)})"
}

expect tint_of(1, 0.25) == "rgb(255 176 66 / 0.250)"
