// Each part has a color of its own, for its glow, its tag and its place in the charts.
import colors
import ../rules/parts { PartId, max_parts }

pub table color_of(part: PartId) -> Literal {
  0    => "rgb(94 214 255)"
  1    => "rgb(255 176 66)"
  2    => "rgb(132 232 150)"
  3    => "rgb(255 128 170)"
  4    => "rgb(184 156 255)"
  else => "rgb(238 230 110)"
}

// The red, green and blue of each part's color, by its id.
pub const channels: List<[u8; 3]> = List.filled_by(max_parts, part => {
  color = colors.parse(color_of(part)) else panic("the table has CSS colors")
  [color.red(), color.green(), color.blue()]
})

// A part's color as CSS, where an `alpha` of 0 can't be seen and 1 is opaque.
pub fn tint_of(part: PartId, alpha: F64) -> Text {
  [red, green, blue] = channels[part]
  "rgb({red} {green} {blue} / {alpha.to_fixed(3)})"
}

expect tint_of(1, 0.25) == "rgb(255 176 66 / 0.250)"
